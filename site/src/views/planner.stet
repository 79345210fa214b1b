// The two things that a grower sets, which are the sowing date and how sure she wants to be.
import ../rules/reliability { Demand }
import ../state/choices
import ../state/plan
import ./drawing { Layer, skyline }
import ./scrubber { Scrubber }

pub view Planner() {
  <section class="planner" aria-label="Sowing date and reliability">
    <SowingCalendar/>
    <DemandSlider lead="Keep what ripened in at least"/>
  </section>
}

view SowingCalendar() {
  live frosts = plan.past.frosts_by_day()
  live total = plan.verdicts.size
  live kept = plan.kept.size

  <div class="sowing">
    <div class="sowing-top">
      <h2 class="headline">
        "Sown on {plan.calendar.long_date(choices.sown)}, "
        <strong>"{@kept} of {@total}"</strong>
        if @kept == 1 { " ripens in time" } else { " ripen in time" }
      </h2>
      <ul class="legend">
        <li><i class="swatch frost"></i>"Frosty nights"</li>
        <li><i class="swatch leaf"></i>"Varieties that ripen"</li>
      </ul>
    </div>
    <Scrubber label="Sowing date">
      <Layer height={plan.counted}>
        <path class="frost-hills" d={skyline(@frosts, plan.counted)}/>
      </Layer>
      <Layer height={@total}>
        <path class="green-hill" d={skyline(plan.kept_by_day, @total)}/>
      </Layer>
    </Scrubber>
  </div>
}

pub view DemandSlider(lead: Str) {
  fn demand(ripe: Int) {
    choices.set_demand(Demand { ripe: u16(ripe.clamp(1, plan.counted)), out_of: u16(plan.counted) })
  }

  <div class="demand">
    <p class="demand-text">
      "{lead} "
      <strong>"{plan.needed} of {plan.counted.with_noun("season", "seasons")}"</strong>
    </p>
    <input
      type="range"
      aria-label="Seasons that must ripen"
      min="1"
      max={plan.counted}
      disabled={plan.counted <= 1}
      value={plan.needed}
      on.input={demand(value)}
    />
    <div class="demand-ends" aria-hidden="true">
      <span>"A gamble"</span><span>"Every year"</span>
    </div>
  </div>
}
