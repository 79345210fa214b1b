import test_tabs { css, open_tab }
import ../../driver { coverage, offer_weather }
import ../../farm { rows }

with test_tabs

test "a southern garden gets a calendar that starts in July" {
  tab = open_tab("/")
  offer_weather(
    tab,
    rows(2023, 2025, date => if 4 <= date.month <= 9 { "-3,9" } else { "12,24" }),
    file: "hobart.csv",
  )

  expect tab.is_visible("January is warmer than July, so each season runs from July to June.")
  tab.click("Use these temperatures")
  expect coverage(tab) == "2 seasons counted. 2022–23 and 2025–26 left out for missing readings."
  expect tab.texts(css(".controls .month-names span"))[..2] == ["Jul", "Aug"]
  expect tab.attribute("Sowing date", "aria-valuetext") == "22 November"
}

test "summers alone can't be used, and the gaps are spelled out" {
  tab = open_tab("/")
  offer_weather(
    tab,
    rows(2021, 2025, date => if date.month == 1 { "," } else { "5,15" }),
    file: "summers.csv",
  )

  expect tab.is_visible("No year has a reading for every day, so there's nothing to count.")
  expect tab.is_disabled("Use these temperatures")
  expect tab.is_visible("2021 lacks 31 days, starting with 1 Jan.")
  expect tab.is_visible("There are 2 more years with gaps.")
  expect tab.is_visible("There are 152 more lines that were skipped.")
}

test "many years that are left out are given as a number" {
  tab = open_tab("/")
  offer_weather(tab, rows(2021, 2025, date => if date.year < 2025 and date.day_of_year() == 9 {
    ","
  } else {
    "5,15"
  }))

  expect tab.texts(css(".preview [role=status]"))
    == ["1 season counted. 4 years left out for missing readings."]
}

// In Celsius this ripens the whole catalog, and in Fahrenheit it kills it all.
test "the scale that she picks is the one that her readings are kept in" {
  tab = open_tab("/")
  offer_weather(tab, rows(2025, 2025, _ => "15,25"))
  tab.type("Scale of the readings", "Read as °F")
  tab.click("Use these temperatures")
  expect tab.texts(css(".headline strong")) == ["0 of 36"]
}
