import test_tabs { css, open_tab, role }
import ../driver {
  click_beside_dialog, coverage, drop_file, offer_weather, open_farm, paste_field, use_weather,
}
import ../farm { farm_coverage, farm_rows, rows }
import ../rules/units

with test_tabs

const valley_coverage = "18 seasons counted. 2012 and 2019 left out for missing readings."

test "a file is described before it's used, and closing the dialog changes nothing" {
  tab = open_tab("/")
  offer_weather(tab, farm_rows(), file: "farm.csv")
  expect tab.texts(css(".preview [role=status]")) == [farm_coverage]
  expect tab.texts(css(".remarks li")) == [
    "The lows are from “low”, and the highs from “high”.",
    "The readings run from −10 °C to 25 °C.",
    "2023 lacks 25 Dec.",
    "Line 1090 lacks a believable low or high.",
  ]

  tab.click("Close")
  expect coverage(tab) == valley_coverage
}

test "her own temperatures outlast a reload, and a look at the made-up ones" {
  tab = open_farm()
  tab.reload()
  expect coverage(tab) == farm_coverage
  expect tab.texts(css(".demand-text strong")) == ["4 of 4 seasons"]
  tab.type("Weather", "A cool valley (made up)")
  expect coverage(tab) == valley_coverage
  expect tab.value("Seasons that must ripen") == "15"
  tab.type("Weather", "farm.csv")
  expect coverage(tab) == farm_coverage
}

test "Fahrenheit is noticed, and the guess can be overruled" {
  tab = open_tab("/")
  offer_weather(tab, rows(2025, 2025, _ => "41,59"))
  expect tab.is_visible("The readings run from 41 °F to 59 °F.")
  tab.type("Scale of the readings", "Read as °C")
  expect tab.is_visible("The readings run from 41 °C to 59 °C.")
  tab.type("Scale of the readings", "Read as °F")
  tab.click("Use these temperatures")
  expect coverage(tab) == "1 season counted."
  expect tab.attribute("°F", "aria-pressed") == "true"
}

test "she's told when her choice overrules a header that she has added since" {
  remark = "The header says °F, but you chose to read these as °C."
  tab = open_tab("/")
  offer_weather(tab, "2026-05-31,41,59")
  tab.type("Scale of the readings", "Read as °C")
  tab.type(paste_field, "date,low ℉,high ℉\n2026-05-31,41,59")
  expect tab.is_visible(remark)
  tab.type("Scale of the readings", "Read as °F")
  expect not tab.is_visible(remark)
}

test "a southern garden gets a calendar that starts in July" {
  tab = open_tab("/")
  offer_weather(
    tab,
    rows(2023, 2025, date => if 4 <= date.month <= 9 { "-3,9" } else { "12,24" }),
    file: "hobart.csv",
  )

  expect tab.is_visible("January is warmer than July, so each season runs from July to June.")
  tab.click("Use these temperatures")
  expect coverage(tab) == "2 seasons counted. 2022–23 and 2025–26 left out for missing readings."
  expect tab.texts(css(".controls .month-names span"))[..2] == ["Jul", "Aug"]
  expect tab.attribute("Sowing date", "aria-valuetext") == "22 November"
}

test "summers alone can't be used, and the gaps are spelled out" {
  tab = open_tab("/")
  offer_weather(
    tab,
    rows(2021, 2025, date => if date.month == 1 { "," } else { "5,15" }),
    file: "summers.csv",
  )

  expect tab.is_visible("No year has a reading for every day, so there's nothing to count.")
  expect tab.is_disabled("Use these temperatures")
  expect tab.is_visible("2021 lacks 31 days, starting with 1 Jan.")
  expect tab.is_visible("There are 2 more years with gaps.")
  expect tab.is_visible("There are 152 more lines that were skipped.")
}

test "a wrong file takes the place of a good one, so the good one can't be used by mistake" {
  tab = open_tab("/")
  offer_weather(tab, farm_rows(), file: "farm.csv")
  expect tab.is_visible("Use these temperatures")
  drop_file(tab, "recipes.csv", "dish,serves\nsoup,4")
  expect tab.has_text(role(:alert), "No columns of lows and highs were found.")
  expect not tab.is_visible("Use these temperatures")
  tab.drop_files(css(".drop-zone"), ["farm.csv", "recipes.csv"])
  expect tab.is_visible("Put all the years in one file, and choose just that one.")
}

test "the example that's offered can be read back" {
  tab = open_tab("/")
  tab.click("Use my own")
  tab.click("Download an example")
  drop_file(tab, "example.csv", tab.downloads()[0].text())
  expect tab.texts(css(".preview [role=status]")) == [valley_coverage]
}

test "forgetting goes back to the valley in every tab, and can be undone" {
  tab = open_farm()
  other = open_tab("/")
  tab.click("Use my own")
  tab.click("Forget my temperatures")
  expect coverage(tab) == valley_coverage and coverage(other) == valley_coverage
  expect tab.value("Weather") == "valley"
  tab.click("Undo")
  expect coverage(tab) == farm_coverage and coverage(other) == farm_coverage
}

test "replacing her temperatures can be undone" {
  tab = open_farm()
  offer_weather(tab, rows(2026, 2026, _ => "5,15"))
  tab.click("Use these in place of “farm.csv”")
  expect coverage(tab) == "1 season counted."
  tab.click("Undo")
  expect coverage(tab) == farm_coverage
}

test "a late Undo doesn't overwrite temperatures that were given since" {
  tab = open_farm()
  tab.click("Use my own")
  tab.click("Forget my temperatures")
  use_weather(tab, rows(2025, 2025, _ => "5,15"), file: "new.csv")
  tab.click("Undo")
  expect coverage(tab) == "1 season counted."
  expect tab.is_visible("The temperatures that you've given since were kept.")
}

test "an Undo doesn't overwrite what another tab has given since" {
  (one, other) = (open_farm(), open_tab("/"))
  offer_weather(other, rows(2024, 2025, _ => "5,15"), file: "two.csv")
  offer_weather(one, rows(2025, 2025, _ => "5,15"), file: "one.csv")
  for tab in [one, other] { tab.click(css(".replacement button")) }
  one.click("Undo")
  expect coverage(one) == "2 seasons counted." and coverage(other) == "2 seasons counted."
}

test "temperatures that can't be saved are still used for this visit" {
  tab = open_tab("/")
  tab.set_storage_full(true)
  use_weather(tab, farm_rows(), file: "farm.csv")
  expect coverage(tab) == farm_coverage
  tab.press_in("Sowing date", "right")
  expect tab.attribute("Sowing date", "aria-valuetext") == "25 May"
  expect coverage(tab) == farm_coverage
}

// In Celsius this ripens the whole catalog, and in Fahrenheit it kills it all.
test "the scale that she picks is the one that her readings are kept in" {
  tab = open_tab("/")
  offer_weather(tab, rows(2025, 2025, _ => "15,25"))
  tab.type("Scale of the readings", "Read as °F")
  tab.click("Use these temperatures")
  expect tab.texts(css(".headline strong")) == ["0 of 36"]
}

test "clearing what was pasted takes its preview away" {
  tab = open_tab("/")
  offer_weather(tab, rows(2025, 2025, _ => "15,25"))
  expect tab.is_visible("Use these temperatures")
  tab.type(paste_field, " ")
  expect not tab.is_visible("Use these temperatures")
}

test "many years that are left out are given as a number" {
  tab = open_tab("/")
  offer_weather(tab, rows(2021, 2025, date => if date.year < 2025 and date.day_of_year() == 9 {
    ","
  } else {
    "5,15"
  }))

  expect tab.texts(css(".preview [role=status]"))
    == ["1 season counted. 4 years left out for missing readings."]
}

test "the example is in her own scale" {
  tab = open_tab("/")
  tab.click("°F")
  tab.click("Use my own")
  tab.click("Download an example")
  expect tab.downloads()[0].text().lines()[0].ends_with("date,low °F,high °F")
}

test "a file that's too large isn't read" {
  tab = open_tab("/")
  tab.click("Use my own")
  tab.add_file("huge.csv", "text/csv", List.filled(30_000_001, u8('1')))
  tab.type(css("input[type=file]"), "huge.csv")
  expect tab.is_visible("That file is over 30 MB, which is too large.")
}

test "a home station's indoor columns aren't taken for the garden's" {
  header = "Date,Low Inside Temp,High Inside Temp,Low Temp,High Temp"
  tab = open_tab("/")
  use_weather(tab, rows(2025, 2025, _ => "18,22,-9,3").replace("date,low,high", header))
  expect tab.texts(css(".headline strong")) == ["0 of 36"]
}

test "a stray click beside the dialog doesn't lose the rows that she typed" {
  tab = open_tab("/")
  tab.click("Use my own")
  tab.type(paste_field, "2025-05-01,3,12")
  click_beside_dialog(tab)
  tab.click("Use my own")
  expect tab.value(paste_field) == "2025-05-01,3,12"
}

type Detour = escape | close | stray_click | good_file | wrong_file

test "rows that she typed are kept until she uses them, whatever she does in between" {
  typed = rows(2025, 2025, _ => "15,25")
  tab = open_tab("/")
  offer_weather(tab, typed)
  for detour in [each(Detour.all), Detour.close] {
    match detour {
      :escape => tab.press("escape")
      :close => tab.click("Close")
      :stray_click => click_beside_dialog(tab)
      :good_file => {
        drop_file(tab, "farm.csv", farm_rows())
        tab.click("Use these temperatures")
      }
      :wrong_file => drop_file(tab, "recipes.csv", "dish,serves\nsoup,4")
    }

    if not tab.is_visible(role(:dialog)) { tab.click("Use my own") }
    expect tab.value(paste_field) == typed
  }

  tab.click(css(".preview button", showing: "Use these"))
  expect coverage(tab) == "1 season counted."
  tab.click("Use my own")
  expect tab.value(paste_field) == ""
}

type Step =
  | choose(units.Scale)
  | edit_rows
  | spoil_rows
  | reopen
  | try_file(units.Scale)
  | empty_box
  | use_rows

const all_steps: List<Step> = [
  :choose(:celsius), :choose(:fahrenheit), :edit_rows, :spoil_rows, :reopen, :try_file(:celsius),
  :try_file(:fahrenheit), :empty_box, :use_rows,
]

test "her rows are read in the scale that she last chose for them, whichever two steps follow" {
  set_time_limit(120s)
  row = "2026-05-31,30,48"
  tab = open_farm(rows(2025, 2025, _ => "15,25"))
  offer_weather(tab, row)
  var expected = units.Scale.celsius
  first = each(all_steps)
  for step in all_steps.flat_map(second => [Step.choose(:fahrenheit), first, second]) {
    match step {
      :choose(scale) => {
        tab.type("Scale of the readings", "Read as {scale.symbol}")
        expected = scale
      }
      :edit_rows => tab.type(paste_field, "{row}\n")
      :spoil_rows => for text in ["2026-", row] { tab.type(paste_field, text) }
      :reopen => for button in ["Close", "Use my own"] { tab.click(button) }
      :try_file(scale) => {
        drop_file(tab, "other.csv", "2026-06-01,31,49")
        expect tab.is_visible("The readings run from 31 °C to 49 °C.")
        tab.type("Scale of the readings", "Read as {scale.symbol}")
        tab.type(paste_field, "{row}\n\n")
      }
      :empty_box => {
        for text in ["", row] { tab.type(paste_field, text) }
        expected = :celsius
      }
      :use_rows => {
        for button in ["Add these to “farm.csv”", "Use my own"] { tab.click(button) }
        tab.paste(paste_field, row)
        expected = :celsius
      }
    }

    expect tab.is_visible("The readings run from 30 {expected.symbol} to 48 {expected.symbol}.")
  }
}
