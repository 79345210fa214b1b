import test_tabs { css, open_blank_tab, open_tab, role, wait }
import ../driver {
  add_button, add_weather, coverage, drop_file, offer_weather, open_farm, paste_field, promised,
  provider, replace_button, show_plan, sowings_shown, use_weather, valley_coverage, warns_of,
  years_shown,
}
import ../farm { farm_coverage, farm_rows, frosty_row, mild_row, plain_year, rows }

with test_tabs

test "her own temperatures outlast a reload, and a look at the made-up ones" {
  tab = open_farm()
  tab.reload()
  expect coverage(tab) == farm_coverage
  expect tab.texts(css(".demand-text strong")) == ["4 of 4 seasons"]
  tab.type("Weather", "A cool valley (made up)")
  expect coverage(tab) == valley_coverage
  expect tab.value("Seasons that must ripen") == "15"
  tab.type("Weather", "farm.csv")
  expect coverage(tab) == farm_coverage
}

test "forgetting goes back to the valley in every tab, and can be undone" {
  tab = open_farm()
  other = open_tab("/")
  tab.click("Use my own")
  tab.click("Forget my temperatures")
  expect coverage(tab) == valley_coverage and coverage(other) == valley_coverage
  expect tab.value("Weather") == "valley"
  tab.click("Undo")
  expect coverage(tab) == farm_coverage and coverage(other) == farm_coverage
}

test "replacing her temperatures can be undone" {
  tab = open_farm()
  offer_weather(tab, rows(2026, 2026, _ => "5,15"))
  tab.click("Use these in place of “farm.csv”")
  expect coverage(tab) == "1 season counted."
  tab.click("Undo")
  expect coverage(tab) == farm_coverage
}

test "Undo gives back exactly the record that she had" {
  tab = open_farm()
  saved = tab.stored(:local, "weather")
  add_weather(tab, plain_year(2026), file: "new.csv")
  tab.click("Undo")
  expect provider(tab) == "Ripe in 3 of 4 seasons." and coverage(tab) == farm_coverage
  expect tab.stored(:local, "weather") == saved
  tab.reload()
  expect provider(tab) == "Ripe in 3 of 4 seasons." and coverage(tab) == farm_coverage
}

test "a dispute comes back with a record that was forgotten, and goes with one that's replaced" {
  tab = open_farm()
  add_weather(tab, mild_row)
  wait(11s)
  for button in ["Use my own", "Forget my temperatures", "Undo"] { tab.click(button) }
  offer_weather(tab, frosty_row)
  expect warns_of(tab, "31 May 2021")
  drop_file(tab, "farm.csv", farm_rows())
  tab.click(replace_button)
  expect provider(tab) == "Ripe in 3 of 4 seasons."
  tab.click("Use my own")
  expect tab.value(paste_field) == frosty_row
  expect tab.is_enabled(add_button) and tab.count(role(:alert)) == 0
}

test "a late Undo doesn't overwrite temperatures that were given since" {
  tab = open_farm()
  tab.click("Use my own")
  tab.click("Forget my temperatures")
  use_weather(tab, rows(2025, 2025, _ => "5,15"), file: "new.csv")
  tab.click("Undo")
  expect coverage(tab) == "1 season counted."
  expect tab.is_visible("The temperatures that you've given since were kept.")
}

test "an Undo doesn't overwrite what another tab has given since" {
  (one, other) = (open_farm(), open_tab("/"))
  offer_weather(other, rows(2024, 2025, _ => "5,15"), file: "two.csv")
  offer_weather(one, rows(2025, 2025, _ => "5,15"), file: "one.csv")
  for tab in [one, other] { tab.click(css(".replacement button")) }
  one.click("Undo")
  expect coverage(one) == "2 seasons counted." and coverage(other) == "2 seasons counted."
}

test "two tabs that add at once keep both years, and the first one's Undo loses neither" {
  (one, other) = (open_farm(), open_tab("/"))
  offer_weather(one, plain_year(2026), file: "new.csv")
  offer_weather(other, plain_year(2020), file: "new.csv")
  one.click(add_button)
  expect promised(other) == "Adding these makes 6 seasons, with 2023 left out."
  other.click(add_button)
  one.click("Undo")
  expect one.is_visible("The temperatures that you've given since were kept.")
  expect provider(one) == "Ripe in 5 of 6 seasons."
  other.click("Undo")
  expect provider(one) == "Ripe in 4 of 5 seasons." and years_shown(one)[5].starts_with("2026")
}

test "adding doesn't overwrite a change that this tab hasn't heard of yet" {
  tab = open_farm()
  offer_weather(tab, "2023-12-25,-10,0")
  changed = tab.stored(:local, "weather")?.replace("farm.csv", "field.csv")
  tab.store(:local, "weather", changed, is_heard: false)
  tab.click(add_button)
  expect tab.is_visible("Nothing was added, since another tab has just changed your temperatures.")
  expect tab.stored(:local, "weather") == changed
  tab.click("Add these to “field.csv”")
  expect coverage(tab) == "5 seasons counted."
}

test "temperatures that can't be saved are still used for this visit" {
  tab = open_tab("/")
  tab.set_storage_full(true)
  use_weather(tab, farm_rows(), file: "farm.csv")
  expect coverage(tab) == farm_coverage
  tab.press_in("Sowing date", "right")
  expect tab.attribute("Sowing date", "aria-valuetext") == "25 May"
  expect coverage(tab) == farm_coverage
}

test "readings that can't be saved are still added for this visit" {
  tab = open_farm()
  tab.set_storage_full(true)
  add_weather(tab, plain_year(2026), file: "new.csv")
  add_weather(tab, "2023-12-25,-10,0", file: "new.csv")
  expect coverage(tab) == "6 seasons counted."
}

// The readings of these rows, as the page saves them. It counts in steps of 1/90 °C.
fn saved_readings(text: Str) -> Text {
  entries = text.lines()[1..].filter_map(line => {
    [date, low, high] = line.split(',').list() else return none
    "\"{date}\":\{\"low\":{90 * try low.to_int()},\"high\":{90 * try high.to_int()}}"
  })

  "\"readings\":\{{entries.join(",")}}"
}

test "a record that was saved with nothing but its readings opens, and can be added to" {
  readings = saved_readings(plain_year(2025))
  tab = open_tab("/")
  tab.store(:local, "choices", `{"prefers_own_weather":true}`)
  tab.store(:local, "weather", `{"weather":{"name":"farm.csv",` + readings + "}}")
  tab.reload()
  expect provider(tab) == "Ripe in 1 of 1 season."
  add_weather(tab, plain_year(2026), file: "new.csv")
  expect provider(tab) == "Ripe in 2 of 2 seasons."
}

// This is the text that the page saved on 9 January 2027.
test "a saved dispute, variety and plan open, and are still saved in the same way" {
  readings = saved_readings(farm_rows().replace("{frosty_row}\n", ""))
  unsettled = `{"2021-05-31":{"lows":{"least":-90,"most":1350},"highs":{"least":1890,"most":2250}}}`
  saved = `{"weather":{"name":"farm.csv",` + readings + `,"unsettled":` + unsettled + "}}"
  choices = `{"sown":144,"demand":{"ripe":4,"out_of":5},"scale":"celsius","place":"valley","prefers_own_weather":true,"picked_id":"bean/Mine"}`
  varieties = `{"varieties":[{"name":"Mine","crop":"bean","packet_days":50,"total":90000}]}`
  sowings = `{"all":[{"variety_id":"bean/Mine","date":{"month":5,"day":24}}]}`

  tab = open_blank_tab()
  tab.store(:local, "weather", saved)
  tab.store(:local, "choices", choices)
  tab.store(:local, "varieties", varieties)
  tab.store(:local, "sowings", sowings)
  tab.visit("/")
  expect tab.texts(css(".headline")) == ["Sown on 24 May, 35 of 37 ripen in time"]
  show_plan(tab)
  expect sowings_shown(tab) == ["Mine, Sow 24 May, 3 of 3"]
  offer_weather(tab, frosty_row)
  expect warns_of(tab, "31 May 2021")
  expect tab.has_text(
    css(".correction"),
    "you had lows between −1 °C and 15 °C, and highs between 21 °C and 25 °C.",
  )

  tab.click(add_button)
  expect tab.is_visible("Undo") and tab.stored(:local, "weather") == saved
}
