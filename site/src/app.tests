import test_tabs { BrowserTab, css, open_tab, role, wait }
import ./driver {
  add_variety, coverage, drop_file, is_in_sight, jobs_shown, offer_weather, promised, provider,
  use_weather, valley_coverage,
}
import ./farm { farm_rows, mild_row, plain_year, rows }

with test_tabs

test "the first visit shows the made-up valley, with its two broken years left out" {
  tab = open_tab("/")
  expect tab.texts(css(".headline")) == ["Sown on 24 May, 22 of 36 ripen in time"]
  expect tab.texts(css(".demand-text strong")) == ["15 of 18 seasons"]
  expect tab.is_visible("18 seasons counted. 2012 and 2019 left out for missing readings.")
  expect tab.has_text(css(".method"), "Heat past 30 °C adds nothing.")
}

// The test above has its first step.
test "the example in README.md goes as it says" {
  tab = open_tab("/")
  expect tab.is_visible("Too risky (14)")
  tab.click("Moskvich")
  expect tab.texts(css(".tally")) == ["Ripe in 15 of 18 seasons. Lost 3 to an early frost."]
  for button in ["Add to my plan", "See my plan"] { tab.click(button) }
  expect jobs_shown(tab)[0] == "12 Apr: Start Moskvich indoors"
  for button in ["Use my own", "Download an example"] { tab.click(button) }
  drop_file(tab, "made-up-temperatures.csv", tab.downloads()[0].text())
  tab.click("Use these temperatures")
  expect coverage(tab) == valley_coverage
  offer_weather(tab, "date,low,high\n2019-09-14,6,18\n2019-09-15,5,17\n2019-09-16,7,19")
  expect promised(tab) == "Adding these makes 19 seasons, with 2012 left out."
  tab.click("Add these to “made-up-temperatures.csv”")
  expect coverage(tab) == "19 seasons counted. 2012 left out for missing readings."
}

test "the choices are still there after a reload" {
  tab = open_tab("/")
  tab.type("Weather", "A warm river plain (made up)")
  tab.type("Seasons that must ripen", "9")
  tab.press_in("Sowing date", "pageup")
  before = tab.screen()
  tab.reload()
  expect tab.screen() == before
  expect tab.value("Weather") == "plain" and tab.value("Seasons that must ripen") == "9"
  expect tab.attribute("Sowing date", "aria-valuetext") == "31 May"
}

test "on a phone the page fits, and a variety opens in a sheet" {
  tab = open_tab("/")
  tab.click("Sungold")
  expect not tab.is_visible(role(:dialog))
  tab.resize(360, 740)
  expect not tab.overflows_horizontally(css("html"))
  tab.click("Stupice")
  expect tab.texts(css("dialog h2")) == ["Stupice"]
  expect not tab.overflows_horizontally(css("dialog"))
  tab.click("Back to the catalog")
  expect not tab.is_visible(role(:dialog))
}

test "a century of weather is counted, and outlasts a reload" {
  set_time_limit(120s)
  tab = open_tab("/")

  // Every tenth year has a frost in June, which kills all but the 12 hardy varieties.
  century = rows(1926, 2025, date => {
    if date.year % 10 == 0 and date.month == 6 { "-1,21" } else { "15,25" }
  })

  use_weather(tab, century, file: "century.csv")
  tab.reload()
  expect tab.value("Seasons that must ripen") == "80"
  expect tab.texts(css(".tally")) == ["Ripe in 90 of 100 seasons. Lost 10 to a late frost."]
  tab.type("Seasons that must ripen", "91")
  expect tab.texts(css(".headline strong")) == ["12 of 36"]
}

test "saved data that's damaged or empty doesn't break the page" {
  tab = open_tab("/")
  tab.store(:local, "choices", `{"sown":9000}`)
  tab.reload()
  expect tab.attribute("Sowing date", "aria-valuetext") == "24 May"
  tab.store(:local, "choices", `{"prefers_own_weather":true,"picked_id":"gone"}`)
  tab.store(:local, "weather", `{"weather":{"name":"Nothing","readings":{}}}`)
  tab.reload()
  expect tab.texts(css(".headline strong")) == ["0 of 36"]
  expect tab.texts(css(".tally")) == ["Ripe in 0 of 0 seasons."]
}

test "random use never makes the page panic" {
  set_time_limit(120s)
  open_tab("/").run_random_steps(80)
}

const page_html: Str = embed "../index.html"
const main_styles: [u8] = embed "../style.css"
const other_styles = embed "../styles/"

// The compiler doesn't look at these when it checks that nothing is sent.
test "no script, style sheet or error report could carry a grower's data away" {
  expect config.report_errors_to == "" and config.permissions.is_empty()
  expect not page_html.lower_ascii().contains("<script")
  expect not main_styles.contains("url(")
  for (_, styles) in other_styles { expect not styles.contains("url(") }
}

// Every toast is wholly in sight, and nothing in the page or an open dialog is cut off at the side.
fn expect_all_to_fit(tab: BrowserTab, width: Int) {
  wait(1s)
  expect not tab.overflows_horizontally(css("html"))
  if tab.is_visible(role(:dialog)) { expect not tab.overflows_horizontally(css("dialog")) }
  parts = css(":is(.masthead, dialog) :is(h3, p, li, button, select), .toast, .toast *")
  for box in tab.bounding_boxes(parts) { expect 0.0 <= box.x and box.x + box.width <= F64(width) }

  if tab.is_visible("Undo") { expect is_in_sight(tab, "Undo", width, 640) }
}

test "whatever she has called a file, a column or a variety, everything can be read and pressed" {
  set_time_limit(120s)
  width = each(320, 1280)
  name = each("W".repeat(251) + ".csv", "my farm ".repeat(31) + ".csv")
  tab = open_tab("/")
  use_weather(tab, farm_rows(), file: name)
  tab.resize(width, 640)
  for button in ["Add these to “{name}”", "Correct that day"] {
    offer_weather(tab, "date,Low Temp {name},High Temp {name}\n2021-05-31,15,25", file: name)
    expect_all_to_fit(tab, width)
    tab.click(button)
    expect_all_to_fit(tab, width)
    tab.click("Undo")
  }

  add_variety(tab, name[..39], "Tomato", "60")
  expect_all_to_fit(tab, width)
  if not tab.is_visible("Remove this variety") {
    tab.click(css(".varieties .name", showing: name[..39]))
  }

  tab.click("Remove this variety")
  expect tab.is_visible("Undo")
  expect_all_to_fit(tab, width)
}

const long_name = "open-meteo-46.50N9.84E1720m_daily_temperatures_2021_2025.csv"

test "with a long name, Undo is on the screen and the warning can be read in full" {
  set_time_limit(120s)
  width = each(360, 1280)
  tab = open_tab("/")
  use_weather(tab, farm_rows(), file: long_name)
  tab.resize(width, 800)
  offer_weather(tab, plain_year(2026), file: "new.csv")
  tab.click("Add these to “{long_name}”")
  wait(1s)
  expect is_in_sight(tab, "Undo", width, 800)
  tab.click("Undo")
  offer_weather(tab, mild_row)
  expect not tab.overflows_horizontally(css("dialog"))
    and not tab.overflows_horizontally(role(:alert))
  tab.click("Close")
  tab.resize(1280, 800)
  expect provider(tab) == "Ripe in 3 of 4 seasons."
}
