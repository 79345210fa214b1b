import test_tabs { BrowserTab, css, open_tab }
import ../driver { add_sowing, open_farm, show_catalog, show_plan, sowings_shown }

with test_tabs

fn two_beans() -> BrowserTab {
  tab = open_farm()
  add_sowing(tab, "Provider", "1 Jun")
  add_sowing(tab, "Provider", "24 May")
  tab
}

fn save_date(tab: BrowserTab, day: Str, month: Str) {
  tab.type("Day", day)
  tab.type("Month", month)
  tab.click("Save")
}

test "the keys change a sowing's date and keep their place, and the catalog's date stays" {
  tab = two_beans()
  tab.press_in("Change Provider on 24 May", "enter")
  expect tab.texts(css(".window-hint"))
    == ["Its window is 1 Apr – 11 Apr, 1 Jun – 22 Jul and 11 Sep – 12 Sep."]
  for key in ["up", "tab", "down", "tab", "tab", "enter"] { tab.press(key) }
  expect sowings_shown(tab) == ["Provider, Sow 1 Jun, 4 of 4", "Provider, Sow 23 Jun, 4 of 4"]
  expect tab.is_focused("Change Provider on 23 Jun")
  show_catalog(tab)
  expect tab.attribute("Sowing date", "aria-valuetext") == "24 May"
}

test "a date that's taken or that no year has is refused, and the plan stays as it was" {
  tab = two_beans()
  before = sowings_shown(tab)
  tab.click("Change Provider on 24 May")
  save_date(tab, "1", "June")
  expect tab.texts(css("dialog .alert"))
    == ["Provider is already in your plan on 1 Jun, and can't have the same date twice."]
  save_date(tab, "31", "June")
  expect tab.texts(css("dialog .alert")) == ["There's no 31 June."]
  tab.click("Cancel")
  expect sowings_shown(tab) == before
  tab.click("Change Provider on 24 May")
  save_date(tab, "29", "February")
  expect sowings_shown(tab)[0] == "Provider, Sow 29 Feb, 0 of 4, Too risky"
}

test "a sowing that another tab has removed isn't brought back by a change" {
  (one, other) = (two_beans(), open_tab("/"))
  one.click("Change Provider on 24 May")
  show_plan(other)
  other.click("Remove Provider on 24 May")
  save_date(one, "2", "June")
  expect one.is_visible("This sowing has been moved or removed since you opened it.")
  expect sowings_shown(other) == ["Provider, Sow 1 Jun, 4 of 4"]
}

const weeks_field = "Weeks indoors, from 1 to 12"

fn starts(tab: BrowserTab) -> List<Text> { tab.texts(css(".sowings .indoors")) }

test "her own weeks move just that sowing's start, and add no warmth" {
  tab = open_farm()
  add_sowing(tab, "Golden Acre", "1 Apr")
  add_sowing(tab, "Golden Acre", "29 Feb")
  expect starts(tab) == ["Start indoors 25 Jan", "Start indoors 25 Feb"]
  tab.click("Change Golden Acre on 1 Apr")
  expect tab.value(weeks_field) == "5"
  tab.type(weeks_field, "4")
  tab.click("Save")
  expect starts(tab) == ["Start indoors 25 Jan", "Start indoors 4 Mar"]
  expect sowings_shown(tab)[1] == "Golden Acre, Set out 1 Apr, 4 of 4"
  expect tab.texts(css(".sowings .harvest-text"))[1] == "Ripe 21 May"
}

test "only 1 to 12 weeks are taken, and they last through a move, an Undo and a reload" {
  tab = open_farm()
  add_sowing(tab, "Moskvich", "24 May")
  tab.click("Change Moskvich on 24 May")
  for weeks in ["0", "13", "2.5", ""] {
    tab.type(weeks_field, weeks)
    tab.click("Save")
    expect tab.texts(css("dialog .alert")) == ["Give a whole number of weeks from 1 to 12."]
    expect starts(tab) == ["Start indoors 12 Apr"]
  }

  (weeks, start) = each(("1", "25 May"), ("12", "9 Mar"))
  tab.type(weeks_field, weeks)
  tab.click("Save")
  tab.click("Move to 1 Jun: Moskvich on 24 May")
  tab.click("Remove Moskvich on 1 Jun")
  tab.click("Undo")
  tab.reload()
  show_plan(tab)
  expect starts(tab) == ["Start indoors {start}"]
}

test "a crop that's sown outdoors has no weeks to change" {
  tab = two_beans()
  tab.click("Change Provider on 1 Jun")
  expect not tab.is_visible(weeks_field) and starts(tab).is_empty()
}
