// The grower's own plan, in which each sowing has its own date.
import ../state/plan
import ./planner { DemandSlider }
import ./sowings_table { SowingsTable }

pub view GardenPlan(on.browse) {
  <div class="garden" tabindex="-1">
    if plan.sowings.is_empty() {
      <div class="empty">
        <p>
          "Your plan is empty. Pick a variety in the catalog, drag the sowing date to suit it, and press “Add to my plan”."
        </p>
        <button class="primary" on.click={on.browse()}>"Go to the catalog"</button>
      </div>
    } else {
      <section class="planner" aria-label="The whole plan">
        <DemandSlider lead="Each should ripen in at least"/>
      </section>
      <section class="garden-sowings">
        <h2>"Sowings"</h2>
        <SowingsTable/>
      </section>
    }
  </div>
}
