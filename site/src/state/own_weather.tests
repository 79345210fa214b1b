// Adding readings to the farm of 2021 to 2025, through the page.
import test_tabs { BrowserTab, css, open_blank_tab, open_tab, role, wait }
import ../driver {
  add_button, add_sowing, add_weather, coverage, drop_file, is_in_sight, move_date, offer_weather,
  open_farm, paste_field, plan_headline, provider, replace_button, show_plan, sowings_shown,
  use_weather, years_shown,
}
import ../farm {
  farm_coverage, farm_rows, gapped_farm_rows, plain_day, plain_year, rows, southern_rows,
}

with test_tabs

fn promised(tab: BrowserTab) -> Text { tab.texts(css(".addition [role=status]")).join("") }

fn shown_weather(tab: BrowserTab) -> Text {
  tab.texts(css(".source option[value='{tab.value("Weather")}']")).join("")
}

test "a year is added only when she says so, and is saved under the record's name" {
  tab = open_farm()
  saved = tab.stored(:local, "weather")
  offer_weather(tab, plain_year(2026), file: "new.csv")
  expect tab.is_visible("The readings are for 1 January 2026 to 31 December 2026.")
  expect promised(tab) == "Adding these makes 5 seasons, with 2023 left out."
  expect tab.texts(css(".replacement p")) == ["On their own: 1 season counted."]
  tab.click("Close")
  expect coverage(tab) == farm_coverage and tab.stored(:local, "weather") == saved
  add_weather(tab, plain_year(2026), file: "new.csv")
  expect provider(tab) == "Ripe in 4 of 5 seasons." and shown_weather(tab) == "farm.csv"
  tab.reload()
  expect provider(tab) == "Ripe in 4 of 5 seasons." and shown_weather(tab) == "farm.csv"
}

test "Undo gives back exactly the record that she had" {
  tab = open_farm()
  saved = tab.stored(:local, "weather")
  add_weather(tab, plain_year(2026), file: "new.csv")
  tab.click("Undo")
  expect provider(tab) == "Ripe in 3 of 4 seasons." and coverage(tab) == farm_coverage
  expect tab.stored(:local, "weather") == saved
  tab.reload()
  expect provider(tab) == "Ripe in 3 of 4 seasons." and coverage(tab) == farm_coverage
}

test "the one day that a year lacks can be added in either scale, but can't replace the farm" {
  (scale, row) = each(("°C", "2023-12-25,-10,0"), ("°F", "2023-12-25,14,32"))
  tab = open_farm()
  tab.click(scale)
  offer_weather(tab, row)
  expect tab.is_visible("The readings are for 25 December 2023.")
  expect tab.value("Scale of the readings") == if scale == "°C" { "celsius" } else { "fahrenheit" }
  expect promised(tab) == "Adding these makes 5 seasons, with no year left out."
  expect tab.is_disabled(replace_button)
  tab.click(add_button)
  expect coverage(tab) == "5 seasons counted." and provider(tab) == "Ripe in 4 of 5 seasons."
  expect years_shown(tab)[2] == "2023 Ripe 12 Jul"
  expect tab.stored(:local, "weather")?.contains(`"2023-12-25":{"low":-900,"high":0}`) == true
  tab.click("Use my own")
  expect tab.value(paste_field) == ""
}

test "she's told how a date that could be either way was read" {
  tab = open_farm()
  offer_weather(tab, "5/6/2026,15,25")
  expect tab.is_visible("The readings are for 5 June 2026.")
  expect tab.has_text(css(".preview"), "The dates were read with the day first.")
  tab.type(paste_field, "2026-05-06,15,25")
  expect tab.is_visible("The readings are for 6 May 2026.")
  expect not tab.has_text(css(".preview"), "The dates were read with the day first.")
}

test "she can overrule the page's scale for the rows, and the page keeps it" {
  tab = open_farm()
  tab.click("°F")
  offer_weather(tab, "2023-12-25,-10,0")
  tab.type("Scale of the readings", "Read as °C")
  tab.click(add_button)
  expect tab.stored(:local, "weather")?.contains(`"2023-12-25":{"low":-900,"high":0}`) == true
  expect tab.attribute("°F", "aria-pressed") == "true"
}

test "a year that comes in two halves is counted once it's whole" {
  tab = open_farm()
  lines = plain_year(2026).replace("2026-09-10,15,25", "2026-09-10,-1,21").lines()
  add_weather(tab, lines[1..182].join("\n"), file: "new.csv")
  expect coverage(tab) == "4 seasons counted. 2023 and 2026 left out for missing readings."
  add_weather(tab, lines[182..].join("\n"), file: "new.csv")
  expect coverage(tab) == "5 seasons counted. 2023 left out for missing readings."
  move_date(tab, 69)
  expect tab.attribute("Sowing date", "aria-valuetext") == "1 August"
  expect provider(tab) == "Ripe in 3 of 5 seasons."
  expect years_shown(tab).filter(it => it.contains("Frost"))
    == ["2022 Frost 10 Sep, 80%", "2026 Frost 10 Sep, 80%"]
}

test "an earlier year with its own columns and scale comes first, and the page keeps its scale" {
  tab = open_farm()
  text = rows(2020, 2020, date => match (date.month, date.day) {
    (5, 31) => "70,30"
    (4..=10, _) => "77,59"
    else => "32,14"
  })

  add_weather(tab, text.replace("date,low,high", "date,high °F,low °F"), file: "new.csv")
  expect tab.attribute("°C", "aria-pressed") == "true"
  expect provider(tab) == "Ripe in 3 of 5 seasons."
    and years_shown(tab)[0] == "2020 Frost 31 May, 14%"
}

test "adding from a made-up place shows her record, and the plan and the demand follow" {
  tab = open_farm()
  add_sowing(tab, "Provider", "24 May")
  add_sowing(tab, "Provider", "1 Aug")
  tab.type("Seasons that must ripen", "3")
  tab.type("Weather", "A cool valley (made up)")
  add_weather(tab, plain_year(2026), file: "new.csv")
  expect shown_weather(tab) == "farm.csv"
  expect tab.texts(css(".demand-text strong")) == ["4 of 5 seasons"]
  expect sowings_shown(tab) == ["Provider, Sow 24 May, 4 of 5", "Provider, Sow 1 Aug, 4 of 5"]
  expect plan_headline(tab) == "Everything ripened in 3 of 5 seasons"
}

test "rows with no usable reading can't be added, and nothing can without a record" {
  tab = open_farm()
  offer_weather(tab, "2026-01-01,,")
  expect tab.is_disabled(add_button) and tab.is_disabled(replace_button)
  expect tab.has_text(role(:alert), "No row has a usable reading")
  tab.click("Forget my temperatures")
  offer_weather(tab, plain_year(2026), file: "new.csv")
  expect tab.texts(css(".preview button")) == ["Use these temperatures"]
  expect tab.is_enabled("Use these temperatures")
}

test "a year that she has already is still counted once" {
  tab = open_farm()
  offer_weather(tab, rows(2025, 2026, plain_day), file: "new.csv")
  expect tab.count(role(:alert)) == 0
  tab.click(add_button)
  expect provider(tab) == "Ripe in 4 of 5 seasons." and years_shown(tab).size == 6
}

test "a mild year can't hide her frost: she's warned, and the day has no reading until Undo" {
  tab = open_farm()
  saved = tab.stored(:local, "weather")
  offer_weather(tab, plain_year(2021), file: "new.csv")
  expect promised(tab) == "Adding these makes 3 seasons, with 2021 and 2023 left out."
  expect tab.texts(role(:alert)) == [
    "These disagree with “farm.csv” on 31 May 2021. That day would have no reading until corrected.",
  ]

  tab.click(add_button)
  expect provider(tab) == "Ripe in 3 of 3 seasons." and years_shown(tab)[0] == "2021 1 day missing"
  tab.click("Undo")
  expect tab.stored(:local, "weather") == saved
}

test "every year that would be left out is named, even one that loses all of its readings" {
  tab = open_farm()
  offer_weather(
    tab,
    rows(2025, 2025, _ => "1,2") + "\n2019-03-01,1,2\n2027-03-01,1,2",
    file: "new.csv",
  )
  expect promised(tab) == "Adding these makes 3 seasons, with 2019, 2023, 2025 and 2027 left out."
  expect tab.has_text(role(:alert), "on 365 days from 1 January 2025 to 31 December 2025.")
}

test "another garden's years can replace hers, but can't be added to leave no season" {
  tab = open_farm()
  offer_weather(tab, rows(2021, 2025, _ => "1,2"), file: "new.csv")
  expect tab.is_visible("There would be nothing to count, so these can't be added.")
  expect tab.is_disabled(add_button) and tab.is_enabled(replace_button)
}

test "two tabs that add at once keep both years, and the first one's Undo loses neither" {
  (one, other) = (open_farm(), open_tab("/"))
  offer_weather(one, plain_year(2026), file: "new.csv")
  offer_weather(other, plain_year(2020), file: "new.csv")
  one.click(add_button)
  expect promised(other) == "Adding these makes 6 seasons, with 2023 left out."
  other.click(add_button)
  one.click("Undo")
  expect one.is_visible("The temperatures that you've given since were kept.")
  expect provider(one) == "Ripe in 5 of 6 seasons."
  other.click("Undo")
  expect provider(one) == "Ripe in 4 of 5 seasons." and years_shown(one)[5].starts_with("2026")
}

test "adding doesn't overwrite a change that this tab hasn't heard of yet" {
  tab = open_farm()
  offer_weather(tab, "2023-12-25,-10,0")
  changed = tab.stored(:local, "weather")?.replace("farm.csv", "field.csv")
  tab.store(:local, "weather", changed, is_heard: false)
  tab.click(add_button)
  expect tab.is_visible("Nothing was added, since another tab has just changed your temperatures.")
  expect tab.stored(:local, "weather") == changed
  tab.click("Add these to “field.csv”")
  expect coverage(tab) == "5 seasons counted."
}

test "readings that can't be saved are still added for this visit" {
  tab = open_farm()
  tab.set_storage_full(true)
  add_weather(tab, plain_year(2026), file: "new.csv")
  add_weather(tab, "2023-12-25,-10,0", file: "new.csv")
  expect coverage(tab) == "6 seasons counted."
}

const mild_row = "2021-05-31,15,25"
const frosty_row = "2021-05-31,-1,21"

fn warns_of(tab: BrowserTab, date: Str) -> Bool {
  tab.texts(role(:alert)).any(it => it.starts_with("These disagree with “farm.csv” on {date}."))
}

test "a disputed day stays without a reading, whichever row she adds next" {
  tab = open_farm()
  for row in [mild_row, mild_row, frosty_row] {
    offer_weather(tab, row)
    expect warns_of(tab, "31 May 2021")
    tab.click(add_button)
    expect provider(tab) == "Ripe in 3 of 3 seasons."
    expect coverage(tab) == "3 seasons counted. 2021 and 2023 left out for missing readings."
    tab.reload()
  }
}

test "a frost on a half-filled line of her first file can be completed, but not hidden" {
  (row, is_disputed, count) = each(
    ("2025-05-31,15,25", true, "Ripe in 2 of 3 seasons."),
    ("2025-05-31,-1,21", false, "Ripe in 2 of 4 seasons."),
  )

  tab = open_farm(farm_rows().replace("2025-05-31,15,25", "2025-05-31,-1,"))
  expect provider(tab) == "Ripe in 2 of 3 seasons."
  tab.reload()
  offer_weather(tab, row)
  expect warns_of(tab, "31 May 2025") == is_disputed
  tab.click(add_button)
  expect provider(tab) == count
}

test "a record that was saved with nothing but its readings opens, and can be added to" {
  readings = saved_readings(plain_year(2025))
  tab = open_tab("/")
  tab.store(:local, "choices", `{"prefers_own_weather":true}`)
  tab.store(:local, "weather", `{"weather":{"name":"farm.csv",` + readings + "}}")
  tab.reload()
  expect provider(tab) == "Ripe in 1 of 1 season."
  add_weather(tab, plain_year(2026), file: "new.csv")
  expect provider(tab) == "Ripe in 2 of 2 seasons."
}

fn corrections(tab: BrowserTab) -> List<Text> { tab.texts(css(".correction li")) }

test "correcting settles a dispute, and Undo brings the dispute back" {
  tab = open_farm()
  add_weather(tab, mild_row, file: "new.csv")
  wait(11s)
  saved = tab.stored(:local, "weather")
  offer_weather(tab, frosty_row)
  expect corrections(tab) == [
    "On 31 May 2021 you had lows between −1 °C and 15 °C, and highs between 21 °C and 25 °C. These give −1 °C to 21 °C.",
  ]

  expect tab.has_text(css(".correction"), "That makes 4 seasons, with 2023 left out.")
  tab.click("Correct that day")
  expect provider(tab) == "Ripe in 3 of 4 seasons."
  tab.click("Undo")
  expect provider(tab) == "Ripe in 3 of 3 seasons." and tab.stored(:local, "weather") == saved
  offer_weather(tab, mild_row)
  expect warns_of(tab, "31 May 2021")
}

test "she's shown her frost before she corrects it away, and the correction lasts" {
  tab = open_farm()
  offer_weather(tab, mild_row)
  expect corrections(tab) == ["On 31 May 2021 you had −1 °C to 21 °C. These give 15 °C to 25 °C."]
  expect tab.texts(css(".preview .primary")) == [add_button]
  tab.click("Correct that day")
  expect provider(tab) == "Ripe in 4 of 4 seasons." and years_shown(tab)[0] == "2021 Ripe 12 Jul"
  tab.reload()
  expect provider(tab) == "Ripe in 4 of 4 seasons." and years_shown(tab)[0] == "2021 Ripe 12 Jul"
  offer_weather(tab, mild_row)
  expect tab.count(role(:alert)) == 0 and tab.count(css(".correction")) == 0
}

test "correcting adds the other rows, and half a row corrects nothing" {
  tab = open_farm()
  offer_weather(tab, "2025-06-15,-2,20\n2021-05-31,15,\n2023-12-25,-10,0")
  expect corrections(tab) == [
    "On 15 June 2025 you had 15 °C to 25 °C. These give −2 °C to 20 °C.",
    "These have no reading to correct 31 May 2021 with.",
  ]

  tab.click("Correct that day")
  expect provider(tab) == "Ripe in 3 of 4 seasons."
    and years_shown(tab)[4] == "2025 Frost 15 Jun, 44%"
  expect coverage(tab) == "4 seasons counted. 2021 left out for missing readings."
  offer_weather(tab, mild_row)
  expect warns_of(tab, "31 May 2021")
}

test "her only season can be corrected, though the same rows can't be added" {
  tab = open_farm(plain_year(2025) + "\n2024-12-31,-1,")
  tab.click("°F")
  offer_weather(tab, rows(2025, 2025, _ => "41,59") + "\n2024-12-31,41,59", file: "new.csv")
  expect tab.is_disabled(add_button)
  expect corrections(tab) == [
    "On 31 December 2024 you had a low of 30.2 °F, and no high. These give 41 °F to 59 °F.",
    "On 1 January 2025 you had 14 °F to 32 °F. These give 41 °F to 59 °F.",
    "On 2 January 2025 you had 14 °F to 32 °F. These give 41 °F to 59 °F.",
    "There are 363 more days to correct.",
  ]

  tab.click("Correct those 366 days")
  expect coverage(tab) == "1 season counted. 2024 left out for missing readings."
}

test "a correction can't leave her with no season" {
  tab = open_farm(plain_year(2025))
  offer_weather(tab, "2025-06-15,-2,20\n2025-06-16,-2,")
  expect tab.has_text(css(".correction"), "That makes 0 seasons, with 2025 left out.")
  expect tab.is_disabled("Correct that day")
}

test "the scale that she chose stays with her rows, and goes once they're used" {
  tab = open_farm(gapped_farm_rows())
  offer_weather(tab, "2026-05-31,30,48")
  tab.type("Scale of the readings", "Read as °F")
  tab.press_in(paste_field, "enter")
  expect tab.is_visible("The readings run from 30 °F to 48 °F.")
  tab.click("Close")
  tab.click("Use my own")
  expect tab.is_visible("The readings run from 30 °F to 48 °F.")
  tab.click(add_button)
  expect provider(tab) == "Ripe in 3 of 5 seasons."
  offer_weather(tab, "2023-12-25,-10,0")
  expect tab.value("Scale of the readings") == "celsius"
  tab.click(add_button)
  expect provider(tab) == "Ripe in 4 of 6 seasons."
}

test "a frost in °F is found under each spelling of the header" {
  header =
    each("date,low ℉,high ℉", "Date,Min TemperatureF,Max TemperatureF", "Date,MinTempF,MaxTempF")
  tab = open_farm(gapped_farm_rows())
  add_weather(tab, "{header}\n2026-05-31,30,48", file: "new.csv")
  expect provider(tab) == "Ripe in 3 of 5 seasons."
}

test "a header in ℃ is read in °C, though the page shows °F" {
  tab = open_farm(gapped_farm_rows())
  tab.click("°F")
  offer_weather(tab, "date,low ℃,high ℃\n2026-05-31,-1,12")
  expect tab.is_visible("The readings run from −1 °C to 12 °C.")
}

test "a low and a high in different scales are refused, and she's told why" {
  tab = open_farm()
  offer_weather(tab, "Date,Low °F,High °F,Low °C\n2026-10-01,41,55,5")
  expect tab.count(css(".preview")) == 0
  expect tab.has_text(role(:alert), "The header gives both °C and °F")
}

test "the outdoor columns are added, and not the greenhouse's" {
  text = each(
    "Date,Outdoor Low,Outdoor High,Greenhouse Min Temp,Greenhouse Max Temp\n2026-05-31,-1,12,8,20",
    "Date,Greenhouse Min Temp,Greenhouse Max Temp,Outdoor Low,Outdoor High\n2026-05-31,8,20,-1,12",
  )

  tab = open_farm(gapped_farm_rows())
  offer_weather(tab, text, file: "new.csv")
  expect tab.is_visible("The lows are from “Outdoor Low”, and the highs from “Outdoor High”.")
  tab.click(add_button)
  expect provider(tab) == "Ripe in 3 of 5 seasons."
}

test "a bad date on the first line is skipped and named, and the good row is added" {
  tab = open_farm(gapped_farm_rows())
  offer_weather(tab, "2026-02-29,0,1\n2026-05-31,-1,12")
  expect tab.is_visible("Line 1 has no date that can be read.")
  tab.click(add_button)
  expect provider(tab) == "Ripe in 3 of 5 seasons."
}

const long_name = "open-meteo-46.50N9.84E1720m_daily_temperatures_2021_2025.csv"

test "with a long name, Undo is on the screen and the warning can be read in full" {
  set_time_limit(120s)
  width = each(360, 1280)
  tab = open_tab("/")
  use_weather(tab, farm_rows(), file: long_name)
  tab.resize(width, 800)
  offer_weather(tab, plain_year(2026), file: "new.csv")
  tab.click("Add these to “{long_name}”")
  wait(1s)
  expect is_in_sight(tab, "Undo", width, 800)
  tab.click("Undo")
  offer_weather(tab, mild_row)
  expect not tab.overflows_horizontally(css("dialog"))
    and not tab.overflows_horizontally(role(:alert))
  tab.click("Close")
  tab.resize(1280, 800)
  expect provider(tab) == "Ripe in 3 of 4 seasons."
}

test "two rows at odds on one date are warned of and correct nothing, and the rest are added" {
  tab = open_farm()
  offer_weather(tab, "2021-05-31,-2,20\n2021-05-31,15,25\n2023-12-25,-10,0")
  expect tab.is_visible("Line 2 gives a second, different reading for its date.")
  expect warns_of(tab, "31 May 2021") and tab.count(css(".correction")) == 0
  tab.click(add_button)
  expect provider(tab) == "Ripe in 4 of 4 seasons."
  expect coverage(tab) == "4 seasons counted. 2021 left out for missing readings."
}

test "a day whose low and high were swapped is shown as she gave it, and can be corrected" {
  tab = open_farm(farm_rows().replace("2025-05-31,15,25", "2025-05-31,21,-1"))
  expect provider(tab) == "Ripe in 2 of 3 seasons."
  offer_weather(tab, "2025-05-31,-1,21")
  expect warns_of(tab, "31 May 2025")
  expect corrections(tab)
    == ["On 31 May 2025 you had a low of 21 °C, and a high of −1 °C. These give −1 °C to 21 °C."]

  tab.click("Correct that day")
  expect provider(tab) == "Ripe in 2 of 4 seasons."
}

test "a dispute comes back with a record that was forgotten, and goes with one that's replaced" {
  tab = open_farm()
  add_weather(tab, mild_row)
  wait(11s)
  for button in ["Use my own", "Forget my temperatures", "Undo"] { tab.click(button) }
  offer_weather(tab, frosty_row)
  expect warns_of(tab, "31 May 2021")
  drop_file(tab, "farm.csv", farm_rows())
  tab.click(replace_button)
  expect provider(tab) == "Ripe in 3 of 4 seasons."
  tab.click("Use my own")
  expect tab.value(paste_field) == frosty_row
  expect tab.is_enabled(add_button) and tab.count(role(:alert)) == 0
}

test "in the south, adding and correcting name the seasons from July to June" {
  tab = open_farm(southern_rows())
  offer_weather(tab, "2022-01-15,-1,21")
  expect promised(tab) == "Adding these makes 1 season, with 2021–22 left out."
  expect tab.has_text(css(".correction"), "That makes 2 seasons, with no year left out.")
}

test "a row above the header is named, and isn't added" {
  tab = open_farm()
  offer_weather(tab, "2023-12-25,-10,0,cold\ndate,low,high,note\n2026-01-01,-10,0,")
  expect tab.is_visible("Line 1 is above the header.")
  tab.click(add_button)
  expect provider(tab) == "Ripe in 3 of 4 seasons."
  expect coverage(tab) == "4 seasons counted. 2023 and 2026 left out for missing readings."
}

test "four skipped lines are each named, and of five just the first three" {
  (count, last) = each(
    (4, "Line 5 has no date that can be read."),
    (5, "There are 2 more lines that were skipped."),
  )

  tab = open_farm()
  offer_weather(tab, "2023-12-25,-10,0" + "\n2026-02-30,0,1".repeat(count))
  expect tab.texts(css(".preview > .remarks li"))[2..]
    == [2, 3, 4].map(line => "Line {line} has no date that can be read.") + [last]
  tab.click(add_button)
  expect provider(tab) == "Ripe in 4 of 5 seasons."
}

// The readings of these rows, as the page saves them. It counts in steps of 1/90 °C.
fn saved_readings(text: Str) -> Text {
  entries = text.lines()[1..].filter_map(line => {
    [date, low, high] = line.split(',').list() else return none
    "\"{date}\":\{\"low\":{90 * try low.to_int()},\"high\":{90 * try high.to_int()}}"
  })

  "\"readings\":\{{entries.join(",")}}"
}

// This is the text that the page saved on 9 January 2027.
test "a saved dispute, variety and plan open, and are still saved in the same way" {
  readings = saved_readings(farm_rows().replace("{frosty_row}\n", ""))
  unsettled = `{"2021-05-31":{"lows":{"least":-90,"most":1350},"highs":{"least":1890,"most":2250}}}`
  saved = `{"weather":{"name":"farm.csv",` + readings + `,"unsettled":` + unsettled + "}}"
  choices = `{"sown":144,"demand":{"ripe":4,"out_of":5},"scale":"celsius","place":"valley","prefers_own_weather":true,"picked_id":"bean/Mine"}`
  varieties = `{"varieties":[{"name":"Mine","crop":"bean","packet_days":50,"total":90000}]}`
  sowings = `{"all":[{"variety_id":"bean/Mine","date":{"month":5,"day":24}}]}`

  tab = open_blank_tab()
  tab.store(:local, "weather", saved)
  tab.store(:local, "choices", choices)
  tab.store(:local, "varieties", varieties)
  tab.store(:local, "sowings", sowings)
  tab.visit("/")
  expect tab.texts(css(".headline")) == ["Sown on 24 May, 35 of 37 ripen in time"]
  show_plan(tab)
  expect sowings_shown(tab) == ["Mine, Sow 24 May, 3 of 3"]
  offer_weather(tab, frosty_row)
  expect warns_of(tab, "31 May 2021")
  expect tab.has_text(
    css(".correction"),
    "you had lows between −1 °C and 15 °C, and highs between 21 °C and 25 °C.",
  )

  tab.click(add_button)
  expect tab.is_visible("Undo") and tab.stored(:local, "weather") == saved
}
