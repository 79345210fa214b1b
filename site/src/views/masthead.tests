import test_tabs { BrowserTab, css, open_tab }
import ../farm { open_farm, show_plan }

with test_tabs

// The options of a list that's closed don't count.
fn says_made_up(tab: BrowserTab) -> Bool {
  tab.texts(css(".masthead p")).any(it => it.contains("made up"))
}

test "on a phone, a first visit says that the valley is made up" {
  tab = open_tab("/")
  tab.resize(390, 800)
  expect says_made_up(tab)
}
