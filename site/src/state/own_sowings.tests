import test_tabs { BrowserTab, css, open_tab }
import ../driver {
  add_sowing, add_variety, open_farm, plan_headline, show_catalog, show_plan, sowings_shown,
}

with test_tabs

const both: List<Text> = ["Mine, Sow 1 Jun, 4 of 4", "Mine, Sow 15 Jun, 4 of 4"]

fn open_with_her_bean() -> BrowserTab {
  tab = open_farm()
  add_variety(tab, "Mine", "Bean", "50")
  add_sowing(tab, "Mine", "1 Jun")
  add_sowing(tab, "Mine", "15 Jun")
  tab
}

fn remove_variety(tab: BrowserTab) {
  show_catalog(tab)
  tab.click("Remove this variety")
  show_plan(tab)
}

test "a double click removes one sowing, and Undo brings it back beside any that are new" {
  tab = open_with_her_bean()
  tab.double_click("Remove Mine on 1 Jun")
  expect sowings_shown(tab) == both[1..]
  expect tab.is_visible("Removed Mine on 1\u{a0}Jun from your plan.")
  add_sowing(open_tab("/"), "Provider", "15 Jun")
  tab.click("Undo")
  expect sowings_shown(tab) == both + ["Provider, Sow 15 Jun, 4 of 4"]
}

test "Undo doesn't give a variety the same date twice" {
  tab = open_with_her_bean()
  tab.click("Remove Mine on 15 Jun")
  add_sowing(tab, "Mine", "15 Jun")
  tab.click("Undo")
  expect sowings_shown(tab) == both
  expect tab.is_visible("The sowing of Mine that you've put on that date since was kept.")
}

test "removing her variety removes its sowings and says so, and Undo brings back both" {
  tab = open_with_her_bean()
  remove_variety(tab)
  expect tab.is_visible("Removed Mine and its 2 sowings.")
  expect tab.is_visible("My plan (0)") and plan_headline(tab) == ""
  expect not tab.is_visible("Download my plan")
  tab.click("Undo")
  expect tab.is_visible("Download my plan")
  expect sowings_shown(tab) == both
  expect plan_headline(tab) == "Everything ripened in 4 of 4 seasons"
}

test "a variety's sowings go for good, and the others stay" {
  tab = open_with_her_bean()
  add_sowing(tab, "Provider", "15 Jun")
  show_catalog(tab)
  tab.click("Mine")
  remove_variety(tab)
  add_variety(tab, "Mine", "Bean", "50")
  show_plan(tab)
  expect sowings_shown(tab) == ["Provider, Sow 15 Jun, 4 of 4"]
}

test "if she has added the variety again, Undo gives that one the sowings" {
  tab = open_with_her_bean()
  remove_variety(tab)
  add_variety(tab, "MINE", "Bean", "50")
  tab.click("Undo")
  show_plan(tab)
  expect sowings_shown(tab) == both.map(line => line.replace("Mine", "MINE"))
}

test "a sowing doesn't come back without its variety" {
  tab = open_with_her_bean()
  tab.click("Remove Mine on 1 Jun")
  other = open_tab("/")
  remove_variety(other)
  expect other.is_visible("Removed Mine and its 1 sowing.")
  tab.click("Undo")
  expect tab.is_visible("Mine has been removed since, so its sowing can't come back.")
  other.click("Undo")
  expect sowings_shown(tab) == both[1..]
}

test "the keys keep their place in the plan when its last sowing is removed" {
  tab = open_tab("/")
  tab.click("Add to my plan")
  show_plan(tab)
  tab.press_in("Remove Moskvich on 24 May", "enter")
  expect tab.is_focused(css(".plan"))
}

test "a sowing whose variety can't be read is kept, and shows again once she adds the variety" {
  tab = open_with_her_bean()
  tab.store(:local, "varieties", "damaged")
  tab.reload()
  expect tab.is_visible("My plan (0)")
  add_variety(tab, "Mine", "Bean", "50")
  show_plan(tab)
  expect sowings_shown(tab) == both
}

test "a name that a spreadsheet would run as a formula is plain text in the plan's download" {
  tab = open_tab("/")
  add_variety(tab, "=1+1", "Bean", "50")
  tab.click("Add to my plan")
  show_plan(tab)
  tab.click("Download my plan")
  expect tab.downloads()[0].text().lines()[1].starts_with(`"Bean","'=1+1",`)
}
