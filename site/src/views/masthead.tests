import test_tabs { BrowserTab, css, open_tab }
import ../driver { is_in_sight, use_weather }
import ../farm { farm_rows }
import ../weather/made_up { Place }

with test_tabs

// The options of a list that's closed don't count.
fn says_made_up(tab: BrowserTab) -> Bool {
  tab.texts(css(".masthead p")).any(it => it.contains("made up"))
}

test "from the first visit, at any width and on both screens, each made-up place is called so in sight, and the farm isn't" {
  set_time_limit(120s)
  width = each(320, 360, 390, 768, 1280)
  tab = open_tab("/")
  tab.resize(width, 700)
  expect says_made_up(tab)
  use_weather(tab, farm_rows(), file: "farm.csv")
  expect not says_made_up(tab)
  for place in Place.all {
    tab.type("Weather", "{place.label} (made up)")
    for screen in ["My plan (0)", "Catalog"] {
      tab.click(screen)
      expect says_made_up(tab)
      expect is_in_sight(tab, css(".masthead p", showing: "made up"), width, 700)
    }
  }

  tab.click("Use my own")
  tab.click("Forget my temperatures")
  expect says_made_up(tab)
  tab.click("Undo")
  tab.type("Weather", "farm.csv")
  expect not says_made_up(tab)
}
