import test_tabs { BrowserTab, css, open_tab }
import ../driver { move_date, open_farm, use_weather }
import ../farm { rows }

with test_tabs

fn headline(tab: BrowserTab) -> Text { tab.texts(css(".headline")).join("") }

// The 12 hardy varieties shrug off the farm's frosts of −1 °C, and all have the warmth they need.
test "one late frost rules out every tender variety for a grower who wants every year" {
  tab = open_farm()
  expect headline(tab) == "Sown on 24 May, 12 of 36 ripen in time"

  // In 2022 there are 1,090 degree-days before the frost, which Habanero and Moon and Stars miss.
  tab.type("Seasons that must ripen", "3")
  expect tab.texts(css(".demand-text strong")) == ["3 of 4 seasons"]
  expect headline(tab) == "Sown on 24 May, 34 of 36 ripen in time"
}

// From 1 June, 2022 has 1,010 degree-days, which is also too few for Silver Queen (1,012) and
// Waltham Butternut (1,050).
test "waiting until the day after the frost brings most of them back" {
  tab = open_farm()
  move_date(tab, 7)
  expect headline(tab) == "Sown on 31 May, 12 of 36 ripen in time"
  move_date(tab, 1)
  expect headline(tab) == "Sown on 1 June, 32 of 36 ripen in time"
}

test "the calendar draws the frosts of the counted seasons, and the number kept on each day" {
  tab = open_farm()
  expect tab.attribute(css(".controls .frost-hills"), "d")
    == "M0 4H0V0H91V4H151V3H152V4H253V3H254V4H305V0H366V4Z"

  expect tab.attribute(css(".controls svg:has(.frost-hills)"), "viewBox") == "0 0 366 4"
  expect tab.attribute(css(".controls svg:has(.green-hill)"), "viewBox") == "0 0 366 36"
  expect (tab.attribute(css(".controls .month-lines"), "d") else "").starts_with(
    "M31 0V1M60 0V1M91 0V1"
  )

  // Of 36, there are 32 on day 152, which is 1 June.
  hill = tab.attribute(css(".controls .green-hill"), "d") else ""
  expect hill.starts_with("M0 36H91V") and hill.contains("H152V4H")
}

test "the demand runs from one season to all of those that are counted" {
  tab = open_farm()
  expect ["min", "max"].map(end => tab.attribute("Seasons that must ripen", end) else "")
    == ["1", "4"]

  // Three of the farm's four is 13.5 of the valley's 18.
  tab.type("Seasons that must ripen", "3")
  tab.type("Weather", "A cool valley (made up)")
  expect tab.texts(css(".demand-text strong")) == ["14 of 18 seasons"]
}

// The 222 days from 24 May give 599 degree-days above 4 °C, and only Sugar Ann needs so few.
test "with one season there's no demand to set, and one variety is spoken of as one" {
  tab = open_tab("/")
  use_weather(tab, rows(2025, 2025, _ => "5,8.4"))
  expect tab.is_disabled("Seasons that must ripen")
  expect headline(tab) == "Sown on 24 May, 1 of 36 ripens in time"
}
