import test_tabs { BrowserTab, css, open_tab }
import ../driver { add_sowing, open_farm, plan_headline, show_catalog, sowings_shown, use_weather }
import ../farm { rows }

with test_tabs

fn offers(tab: BrowserTab) -> List<Text> { tab.texts(css(".sowings .offer")) }

test "each sowing that's too risky is offered its nearest safe date, and can be moved there" {
  tab = open_farm()
  add_sowing(tab, "Provider", "24 May")
  add_sowing(tab, "Provider", "1 Aug")
  tab.type("Seasons that must ripen", "3")
  expect offers(tab).is_empty()
  tab.type("Seasons that must ripen", "4")
  expect offers(tab) == ["Move to 1 Jun", "Move to 22 Jul"]
  tab.double_click("Move to 1 Jun: Provider on 24 May")
  expect offers(tab) == ["Move to 22 Jul"]
  tab.press_in("Move to 22 Jul: Provider on 1 Aug", "enter")
  expect tab.is_focused("Change Provider on 22 Jul")
  expect sowings_shown(tab) == ["Provider, Sow 1 Jun, 4 of 4", "Provider, Sow 22 Jul, 4 of 4"]
  expect plan_headline(tab) == "Everything ripened in 4 of 4 seasons"
  show_catalog(tab)
  expect tab.attribute("Sowing date", "aria-valuetext") == "1 August"
}

test "a date that the variety already has isn't offered" {
  tab = open_farm()
  add_sowing(tab, "Provider", "1 Jun")
  add_sowing(tab, "Provider", "24 May")
  expect offers(tab) == ["Move to 2 Jun"]
}

test "the earlier of two dates as near is offered, and a sowing with none says so" {
  tab = open_farm()
  add_sowing(tab, "Northern Pickling", "5 May")
  add_sowing(tab, "Habanero", "1 Jun")
  expect sowings_shown(tab) == [
    "Northern Pickling, Sow 5 May, 3 of 4, Too risky",
    "Habanero, Set out 1 Jun, 3 of 4, Too risky",
  ]

  expect offers(tab) == ["Move to 8 Apr", "No date is sure enough."]
  expect tab.texts(css(".sowings .indoors")) == ["Start indoors 6 Apr"]
}

// Provider needs all of the 50 days from 1 June to 20 July.
test "a sowing whose whole window is taken says so" {
  tab = open_tab("/")
  use_weather(tab, rows(2025, 2025, date => {
    if date.month == 6 or (date.month == 7 and date.day <= 20) { "15,25" } else { "-10,0" }
  }))

  add_sowing(tab, "Provider", "24 May")
  expect offers(tab) == ["Move to 1 Jun"]
  add_sowing(tab, "Provider", "1 Jun")
  expect offers(tab) == ["Every date that's sure enough is already in your plan."]
}
