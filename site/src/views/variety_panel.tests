import test_tabs { BrowserTab, css, in_row, open_tab }
import ../driver { open_farm, use_weather, years_shown }
import ../farm { rows }

with test_tabs

fn open_risky(name: Str) -> BrowserTab {
  tab = open_farm()
  tab.click("Too risky (24)")
  tab.click(name)
  tab
}

fn drawn(tab: BrowserTab, selector: Str) -> Text {
  tab.attribute(css(".panel {selector}"), "d") else ""
}

fn pips(tab: BrowserTab, name: Str) -> List<Text> {
  ["ripe", "late_frost", "early_frost", "too_cool"].map(fate => {
    tab.attribute(in_row(name, css(".pips [data-fate={fate}]")), "d") else ""
  })
}

// Habanero needs 1,200 degree-days. It has 70 by the May frost and 1,090 by the September one, and
// the cool June costs it 15 days.
test "the panel says how each year ended" {
  tab = open_risky("Habanero")
  expect tab.texts(css(".panel h2")) == ["Habanero"]
    and tab.texts(css(".panel .badge")) == ["Too risky"]
  expect tab.texts(css(".tally"))
    == ["Ripe in 2 of 4 seasons. Lost 1 to a late frost and 1 to an early frost."]
  expect years_shown(tab) == [
    "2021 Frost 31 May, 5%",
    "2022 Frost 10 Sep, 90%",
    "2023 1 day missing",
    "2024 Ripe 5 Oct",
    "2025 Ripe 20 Sep",
  ]

  expect tab.texts(css(".facts dd")) == [
    "1,200 degree-days above 10 °C, and dies at 0 °C",
    "No date is sure enough. The best is 1 Apr, with 3 of 4.",
    "20 Sep – 5 Oct, and typically 5 Oct",
  ]
}

// The last sowing that has 120 days before November is on 4 July.
test "the best date can be taken, and the panel stays on its variety as that changes shelf" {
  tab = open_risky("Habanero")
  tab.click("1 Apr")
  tab.type("Seasons that must ripen", "3")
  expect tab.texts(css(".panel h2")) == ["Habanero"]
  expect tab.texts(css(".panel .badge")) == ["Ripens in time"]
  expect tab.texts(css(".facts dd"))[1] == "1 Apr – 13 May and 1 Jun – 4 Jul"
}

test "Fahrenheit changes the figures and not the verdict" {
  tab = open_risky("Habanero")
  years = years_shown(tab)
  tab.click("°F")
  expect tab.texts(css(".facts dd"))[0] == "2,160 degree-days above 50 °F, and dies at 32 °F"
  expect years_shown(tab) == years
}

// Provider gathers 2% of its total each day, from day 144 until the frost on day 151.
test "the chart draws each year's own frosts and warmth" {
  tab = open_risky("Provider")
  expect drawn(tab, "[data-year='2021'] .wedge")
    == "M144 100L145 98L146 96L147 94L148 92L149 90L150 88L151 86V100Z"
  expect drawn(tab, "[data-year='2021'] .dots") == "M151.5 50h0"
  expect drawn(tab, "[data-year='2025'] .wedge").ends_with("L193 2L194 0V100Z")
  expect drawn(tab, "[data-year='2024'] .killing-nights") == "M0 100H0V0H91V100H305V0H366V100Z"
  expect drawn(tab, "[data-year='2022'] .killing-nights").contains("H253V0H254V100")
  expect drawn(tab, "[data-year='2023'] .gaps") == "M0 100H359V0H360V100H366V100Z"
  expect tab.count(css(".wedge[data-fate=ripe]")) == 3
  expect tab.count(css("[data-year='2023'] .wedge")) == 0
}

test "each year is colored by how it ended, in the panel and in the variety's row" {
  tab = open_risky("Habanero")
  fates = [("2021", 1, "late_frost"), ("2022", 2, "early_frost"), ("2024", 4, "ripe")]
  for (year, position, fate) in fates {
    expect tab.attribute(css(".panel [data-year='{year}'] .dots"), "data-fate") == fate
    expect tab.attribute(css(".year-labels li:nth-child({position})"), "data-fate") == fate
  }

  expect tab.attribute(css(".panel .left-out"), "data-year") == "2023"
  expect tab.attribute(in_row("Habanero", css(".pips")), "viewBox") == "0 0 16 1"
  expect pips(tab, "Habanero") == ["M8 0h3v1h-3ZM12 0h3v1h-3Z", "M0 0h3v1h-3Z", "M4 0h3v1h-3Z", ""]
}

// The frost of −1 °C on 31 May 2021 does a pea no harm.
test "a hardy variety is shown with its own killing nights" {
  tab = open_farm()
  tab.click("Sugar Ann")
  expect tab.texts(css(".panel header small")) == ["Pea, sown outdoors"]
  expect tab.texts(css(".facts dd"))[0] == "572 degree-days above 4 °C, and dies at −5 °C"
  expect drawn(tab, "[data-year='2021'] .killing-nights") == "M0 100H0V0H91V100H305V0H366V100Z"
}

test "the odds are drawn for every sowing date, against the demand" {
  tab = open_risky("Provider")
  expect drawn(tab, ".all-days") == "M0 4H91V0H102V1H152V0H204V1H254V0H256V4H366V4Z"
  expect drawn(tab, ".odds .window") == "M0 4H91V0H102V4H152V0H204V4H254V0H256V4H366V4Z"
  expect tab.texts(css(".facts dd"))[1] == "1 Apr – 11 Apr, 1 Jun – 22 Jul and 11 Sep – 12 Sep"
  tab.type("Seasons that must ripen", "3")
  expect drawn(tab, ".demanded") == "M0 1H366"
  expect drawn(tab, ".odds .window") == drawn(tab, ".all-days")
  expect tab.attribute(css(".odds svg"), "viewBox") == "0 0 366 4"
}

test "the panel's own date moves the calendar's" {
  tab = open_risky("Provider")
  tab.press_in("Sowing date for Provider", "pageup")
  expect tab.attribute("Sowing date", "aria-valuetext") == "31 May"
}

// One degree-day a day, for the 222 days from 24 May, out of the 682 that Moskvich needs.
test "a place with no frost can still be too cool" {
  tab = open_tab("/")
  use_weather(tab, rows(2025, 2025, _ => "9,13"), file: "island.csv")
  expect tab.texts(css(".tally")) == ["Ripe in 0 of 1 season. Lost 1 to want of warmth."]
  expect years_shown(tab) == ["2025 Too cool, 32%"]
  expect tab.texts(css(".facts dd"))[1..]
    == ["No date would have ripened it.", "None from this sowing date"]
  expect tab.texts(css(".panel header small")) == ["Tomato, set out as young plants"]
  tab.click(css("[role=tab]", showing: "Too risky"))
  expect pips(tab, "Moskvich") == ["", "", "", "M0 0h3v1h-3Z"]
}
