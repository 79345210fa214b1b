// A seed catalog that's filtered by how many past seasons would have ripened each variety.
import site
import widgets/toasts
import ./views/catalog_table { CatalogTable }
import ./views/masthead { Masthead }
import ./views/planner { Planner }

const config = site.Config { base: "./" }

view Page() {
  <main class="page">
    <Masthead/>
    <Planner/>
    <CatalogTable/>
  </main>
  <toasts.ToastList/>
}
