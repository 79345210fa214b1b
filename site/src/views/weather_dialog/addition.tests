import test_tabs { css, role }
import ../../driver {
  add_button, add_sowing, add_weather, coverage, move_date, offer_weather, open_farm, paste_field,
  plan_headline, promised, provider, replace_button, sowings_shown, warns_of, weather_shown,
  years_shown,
}
import ../../farm { farm_coverage, farm_rows, frosty_row, mild_row, plain_day, plain_year, rows }

with test_tabs

test "a year is added only when she says so, and is saved under the record's name" {
  tab = open_farm()
  saved = tab.stored(:local, "weather")
  offer_weather(tab, plain_year(2026), file: "new.csv")
  expect tab.is_visible("The readings are for 1 January 2026 to 31 December 2026.")
  expect promised(tab) == "Adding these makes 5 seasons, with 2023 left out."
  expect tab.texts(css(".replacement p")) == ["On their own: 1 season counted."]
  tab.click("Close")
  expect coverage(tab) == farm_coverage and tab.stored(:local, "weather") == saved
  add_weather(tab, plain_year(2026), file: "new.csv")
  expect provider(tab) == "Ripe in 4 of 5 seasons." and weather_shown(tab) == "farm.csv"
  tab.reload()
  expect provider(tab) == "Ripe in 4 of 5 seasons." and weather_shown(tab) == "farm.csv"
}

test "the one day that a year lacks can be added in either scale, but can't replace the farm" {
  (scale, row) = each(("°C", "2023-12-25,-10,0"), ("°F", "2023-12-25,14,32"))
  tab = open_farm()
  tab.click(scale)
  offer_weather(tab, row)
  expect tab.is_visible("The readings are for 25 December 2023.")
  expect tab.value("Scale of the readings") == if scale == "°C" { "celsius" } else { "fahrenheit" }
  expect promised(tab) == "Adding these makes 5 seasons, with no year left out."
  expect tab.is_disabled(replace_button)
  tab.click(add_button)
  expect coverage(tab) == "5 seasons counted." and provider(tab) == "Ripe in 4 of 5 seasons."
  expect years_shown(tab)[2] == "2023 Ripe 12 Jul"
  expect tab.stored(:local, "weather")?.contains(`"2023-12-25":{"low":-900,"high":0}`) == true
  tab.click("Use my own")
  expect tab.value(paste_field) == ""
}

test "a year that comes in two halves is counted once it's whole" {
  tab = open_farm()
  lines = plain_year(2026).replace("2026-09-10,15,25", "2026-09-10,-1,21").lines()
  add_weather(tab, lines[1..182].join("\n"), file: "new.csv")
  expect coverage(tab) == "4 seasons counted. 2023 and 2026 left out for missing readings."
  add_weather(tab, lines[182..].join("\n"), file: "new.csv")
  expect coverage(tab) == "5 seasons counted. 2023 left out for missing readings."
  move_date(tab, 69)
  expect tab.attribute("Sowing date", "aria-valuetext") == "1 August"
  expect provider(tab) == "Ripe in 3 of 5 seasons."
  expect years_shown(tab).filter(it => it.contains("Frost"))
    == ["2022 Frost 10 Sep, 80%", "2026 Frost 10 Sep, 80%"]
}

test "an earlier year with its own columns and scale comes first, and the page keeps its scale" {
  tab = open_farm()
  text = rows(2020, 2020, date => match (date.month, date.day) {
    (5, 31) => "70,30"
    (4..=10, _) => "77,59"
    else => "32,14"
  })

  add_weather(tab, text.replace("date,low,high", "date,high °F,low °F"), file: "new.csv")
  expect tab.attribute("°C", "aria-pressed") == "true"
  expect provider(tab) == "Ripe in 3 of 5 seasons."
    and years_shown(tab)[0] == "2020 Frost 31 May, 14%"
}

test "adding from a made-up place shows her record, and the plan and the demand follow" {
  tab = open_farm()
  add_sowing(tab, "Provider", "24 May")
  add_sowing(tab, "Provider", "1 Aug")
  tab.type("Seasons that must ripen", "3")
  tab.type("Weather", "A cool valley (made up)")
  add_weather(tab, plain_year(2026), file: "new.csv")
  expect weather_shown(tab) == "farm.csv"
  expect tab.texts(css(".demand-text strong")) == ["4 of 5 seasons"]
  expect sowings_shown(tab) == ["Provider, Sow 24 May, 4 of 5", "Provider, Sow 1 Aug, 4 of 5"]
  expect plan_headline(tab) == "Everything ripened in 3 of 5 seasons"
}

test "rows with no usable reading can't be added, and nothing can without a record" {
  tab = open_farm()
  offer_weather(tab, "2026-01-01,,")
  expect tab.is_disabled(add_button) and tab.is_disabled(replace_button)
  expect tab.has_text(role(:alert), "No row has a usable reading")
  tab.click("Forget my temperatures")
  offer_weather(tab, plain_year(2026), file: "new.csv")
  expect tab.texts(css(".preview button")) == ["Use these temperatures"]
  expect tab.is_enabled("Use these temperatures")
}

test "a year that she has already is still counted once" {
  tab = open_farm()
  offer_weather(tab, rows(2025, 2026, plain_day), file: "new.csv")
  expect tab.count(role(:alert)) == 0
  tab.click(add_button)
  expect provider(tab) == "Ripe in 4 of 5 seasons." and years_shown(tab).size == 6
}

test "a mild year can't hide her frost: she's warned, and the day has no reading until Undo" {
  tab = open_farm()
  saved = tab.stored(:local, "weather")
  offer_weather(tab, plain_year(2021), file: "new.csv")
  expect promised(tab) == "Adding these makes 3 seasons, with 2021 and 2023 left out."
  expect tab.texts(role(:alert)) == [
    "These disagree with “farm.csv” on 31 May 2021. That day would have no reading until corrected.",
  ]

  tab.click(add_button)
  expect provider(tab) == "Ripe in 3 of 3 seasons." and years_shown(tab)[0] == "2021 1 day missing"
  tab.click("Undo")
  expect tab.stored(:local, "weather") == saved
}

test "every year that would be left out is named, even one that loses all of its readings" {
  tab = open_farm()
  offer_weather(
    tab,
    rows(2025, 2025, _ => "1,2") + "\n2019-03-01,1,2\n2027-03-01,1,2",
    file: "new.csv",
  )
  expect promised(tab) == "Adding these makes 3 seasons, with 2019, 2023, 2025 and 2027 left out."
  expect tab.has_text(role(:alert), "on 365 days from 1 January 2025 to 31 December 2025.")
}

test "another garden's years can replace hers, but can't be added to leave no season" {
  tab = open_farm()
  offer_weather(tab, rows(2021, 2025, _ => "1,2"), file: "new.csv")
  expect tab.is_visible("There would be nothing to count, so these can't be added.")
  expect tab.is_disabled(add_button) and tab.is_enabled(replace_button)
}

test "a disputed day stays without a reading, whichever row she adds next" {
  tab = open_farm()
  for row in [mild_row, mild_row, frosty_row] {
    offer_weather(tab, row)
    expect warns_of(tab, "31 May 2021")
    tab.click(add_button)
    expect provider(tab) == "Ripe in 3 of 3 seasons."
    expect coverage(tab) == "3 seasons counted. 2021 and 2023 left out for missing readings."
    tab.reload()
  }
}

test "a frost on a half-filled line of her first file can be completed, but not hidden" {
  (row, is_disputed, count) = each(
    ("2025-05-31,15,25", true, "Ripe in 2 of 3 seasons."),
    ("2025-05-31,-1,21", false, "Ripe in 2 of 4 seasons."),
  )

  tab = open_farm(farm_rows().replace("2025-05-31,15,25", "2025-05-31,-1,"))
  expect provider(tab) == "Ripe in 2 of 3 seasons."
  tab.reload()
  offer_weather(tab, row)
  expect warns_of(tab, "31 May 2025") == is_disputed
  tab.click(add_button)
  expect provider(tab) == count
}
