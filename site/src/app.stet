// A seed catalog that's filtered by how many past seasons would have ripened each variety.
import site
import widgets/dialog
import widgets/tabs
import widgets/toasts
import ./state/choices
import ./state/derived
import ./views/catalog_table { CatalogTable }
import ./views/controls { CatalogControls }
import ./views/masthead { Masthead }
import ./views/method { Method }
import ./views/plan_screen { PlanScreen }
import ./views/variety_panel { VarietyPanel }

const config = site.Config { base: "./" }

// A grower's data is sent nowhere, not even to the page's own site.
claim never uses network

// Below this width, style.css has no room for the panel beside the catalog.
const narrow_screen = "(max-width: 72rem)"

type Screen = catalog | plan

// The list rules out the other ways that data could leave, such as a cookie or the page's address.
view Page() uses Storage, Files, Window, Intl {
  var screen = Screen.catalog
  var is_sheet_open = false

  fn pick(id: Str) {
    choices.pick(id)
    @is_sheet_open = Window.matches_media(narrow_screen)
  }

  // The button that led here is out of sight now, so the tabs take the focus.
  fn go_to(wanted: Screen) {
    @screen = wanted
    @is_sheet_open = false
    Window.scroll_to("top-of-page")
    Window.focus_match(".screens [aria-selected=true]", 0)
  }

  <main class="page" id="top-of-page">
    <Masthead/>
    <tabs.Tabs
      id="screens"
      class="screens"
      aria-label="Catalog or plan"
      items={Screen.all}
      selected={@screen}
      on.select={@screen = value}
    >
      view label(tab) {
        if tab == :catalog { "Catalog" } else { "My plan ({derived.sowings.size})" }
      }
    </tabs.Tabs>
    <tabs.Panel id="screens" class="screen">
      if @screen == :catalog {
        <CatalogControls/>
      } else {
        <PlanScreen on.browse={go_to(:catalog)}/>
      }
      // This is only hidden, so that her shelf and her search are still there when she comes back.
      <div class="shelves" hidden={@screen != :catalog}>
        <CatalogTable on.pick={pick(value)}/>
        <aside class="beside" aria-label="The picked variety">
          <VarietyPanel verdict={derived.picked} on.see_plan={go_to(:plan)}/>
        </aside>
      </div>
    </tabs.Panel>
    <Method/>
  </main>
  if @is_sheet_open {
    <dialog.Sheet
      side={:bottom}
      class="panel-sheet"
      aria-label={derived.picked.variety.name}
      on.close={@is_sheet_open = false}
    >
      <VarietyPanel
        verdict={derived.picked}
        on.remove={@is_sheet_open = false}
        on.see_plan={go_to(:plan)}
      />
      <button on.click={@is_sheet_open = false}>"Back to the catalog"</button>
    </dialog.Sheet>
  }
  <toasts.ToastList/>
}
