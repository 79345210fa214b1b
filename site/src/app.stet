// A seed catalog that's filtered by how many past seasons would have ripened each variety.
import site
import widgets/dialog
import widgets/toasts
import ./state/choices
import ./state/plan
import ./views/catalog_table { CatalogTable }
import ./views/masthead { Masthead }
import ./views/method { Method }
import ./views/planner { Planner }
import ./views/variety_panel { VarietyPanel }

const config = site.Config { base: "./" }

// A grower's data is sent nowhere, not even to the page's own site.
claim never uses network

// Below this width, style.css has no room for the panel beside the catalog.
const narrow_screen = "(max-width: 72rem)"

// The list rules out the other ways that data could leave, such as a cookie or the page's address.
view Page() uses Storage, Files, Window, Intl {
  var is_sheet_open = false

  fn pick(id: Str) {
    choices.pick(id)
    @is_sheet_open = Window.matches_media(narrow_screen)
  }

  <main class="page">
    <Masthead/>
    <Planner/>
    <div class="shelves">
      <CatalogTable on.pick={pick(value)}/>
      <aside class="beside" aria-label="The picked variety">
        <VarietyPanel verdict={plan.picked}/>
      </aside>
    </div>
    <Method/>
  </main>
  if @is_sheet_open {
    <dialog.Sheet
      side={:bottom}
      class="panel-sheet"
      aria-label={plan.picked.variety.name}
      on.close={@is_sheet_open = false}
    >
      <VarietyPanel verdict={plan.picked} on.remove={@is_sheet_open = false}/>
      <button on.click={@is_sheet_open = false}>"Back to the catalog"</button>
    </dialog.Sheet>
  }
  <toasts.ToastList/>
}
