// A seed catalog that's filtered by how many past seasons would have ripened each variety.
import site
import widgets/toasts
import ./state/plan
import ./views/catalog_table { CatalogTable }
import ./views/masthead { Masthead }
import ./views/method { Method }
import ./views/planner { Planner }
import ./views/variety_panel { VarietyPanel }

const config = site.Config { base: "./" }

view Page() {
  <main class="page">
    <Masthead/>
    <Planner/>
    <div class="shelves">
      <CatalogTable/>
      <aside class="beside" aria-label="The picked variety">
        <VarietyPanel verdict={plan.picked}/>
      </aside>
    </div>
    <Method/>
  </main>
  <toasts.ToastList/>
}
