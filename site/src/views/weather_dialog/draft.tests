import test_tabs { css, open_tab, role }
import ../../driver {
  add_button, click_beside_dialog, coverage, drop_file, offer_weather, open_farm, paste_field,
  provider,
}
import ../../farm { farm_rows, gapped_farm_rows, rows }

with test_tabs

test "a wrong file takes the place of a good one, so the good one can't be used by mistake" {
  tab = open_tab("/")
  offer_weather(tab, farm_rows(), file: "farm.csv")
  expect tab.is_visible("Use these temperatures")
  drop_file(tab, "recipes.csv", "dish,serves\nsoup,4")
  expect tab.has_text(role(:alert), "No columns of lows and highs were found.")
  expect not tab.is_visible("Use these temperatures")
  tab.drop_files(css(".drop-zone"), ["farm.csv", "recipes.csv"])
  expect tab.is_visible("Put all the years in one file, and choose just that one.")
}

test "a file that's too large isn't read" {
  tab = open_tab("/")
  tab.click("Use my own")
  tab.add_file("huge.csv", "text/csv", List.filled(30_000_001, u8('1')))
  tab.type(css("input[type=file]"), "huge.csv")
  expect tab.is_visible("That file is over 30 MB, which is too large.")
}

test "clearing what was pasted takes its preview away" {
  tab = open_tab("/")
  offer_weather(tab, rows(2025, 2025, _ => "15,25"))
  expect tab.is_visible("Use these temperatures")
  tab.type(paste_field, " ")
  expect not tab.is_visible("Use these temperatures")
}

test "a stray click beside the dialog doesn't lose the rows that she typed" {
  tab = open_tab("/")
  tab.click("Use my own")
  tab.type(paste_field, "2025-05-01,3,12")
  click_beside_dialog(tab)
  tab.click("Use my own")
  expect tab.value(paste_field) == "2025-05-01,3,12"
}

type Detour = escape | close | stray_click | good_file | wrong_file

test "rows that she typed are kept until she uses them, whatever she does in between" {
  typed = rows(2025, 2025, _ => "15,25")
  tab = open_tab("/")
  offer_weather(tab, typed)
  for detour in [each(Detour.all), Detour.close] {
    match detour {
      :escape => tab.press("escape")
      :close => tab.click("Close")
      :stray_click => click_beside_dialog(tab)
      :good_file => {
        drop_file(tab, "farm.csv", farm_rows())
        tab.click("Use these temperatures")
      }
      :wrong_file => drop_file(tab, "recipes.csv", "dish,serves\nsoup,4")
    }

    if not tab.is_visible(role(:dialog)) { tab.click("Use my own") }
    expect tab.value(paste_field) == typed
  }

  tab.click(css(".preview button", showing: "Use these"))
  expect coverage(tab) == "1 season counted."
  tab.click("Use my own")
  expect tab.value(paste_field) == ""
}

test "Fahrenheit is noticed, and the guess can be overruled" {
  tab = open_tab("/")
  offer_weather(tab, rows(2025, 2025, _ => "41,59"))
  expect tab.is_visible("The readings run from 41 °F to 59 °F.")
  tab.type("Scale of the readings", "Read as °C")
  expect tab.is_visible("The readings run from 41 °C to 59 °C.")
  tab.type("Scale of the readings", "Read as °F")
  tab.click("Use these temperatures")
  expect coverage(tab) == "1 season counted."
  expect tab.attribute("°F", "aria-pressed") == "true"
}

test "she can overrule the page's scale for the rows, and the page keeps it" {
  tab = open_farm()
  tab.click("°F")
  offer_weather(tab, "2023-12-25,-10,0")
  tab.type("Scale of the readings", "Read as °C")
  tab.click(add_button)
  expect tab.stored(:local, "weather")?.contains(`"2023-12-25":{"low":-900,"high":0}`) == true
  expect tab.attribute("°F", "aria-pressed") == "true"
}

test "the scale that she chose stays with her rows, and goes once they're used" {
  tab = open_farm(gapped_farm_rows())
  offer_weather(tab, "2026-05-31,30,48")
  tab.type("Scale of the readings", "Read as °F")
  tab.press_in(paste_field, "enter")
  expect tab.is_visible("The readings run from 30 °F to 48 °F.")
  tab.click("Close")
  tab.click("Use my own")
  expect tab.is_visible("The readings run from 30 °F to 48 °F.")
  tab.click(add_button)
  expect provider(tab) == "Ripe in 3 of 5 seasons."
  offer_weather(tab, "2023-12-25,-10,0")
  expect tab.value("Scale of the readings") == "celsius"
  tab.click(add_button)
  expect provider(tab) == "Ripe in 4 of 6 seasons."
}

type Step = choose(Scale) | edit_rows | spoil_rows | reopen | try_file(Scale) | empty_box | use_rows

const all_steps: List<Step> = [
  :choose(:celsius), :choose(:fahrenheit), :edit_rows, :spoil_rows, :reopen, :try_file(:celsius),
  :try_file(:fahrenheit), :empty_box, :use_rows,
]

test "her rows are read in the scale that she last chose for them, whichever two steps follow" {
  set_time_limit(120s)
  row = "2026-05-31,30,48"
  tab = open_farm(rows(2025, 2025, _ => "15,25"))
  offer_weather(tab, row)
  var expected = Scale.celsius
  first = each(all_steps)
  for step in all_steps.flat_map(second => [Step.choose(:fahrenheit), first, second]) {
    match step {
      :choose(scale) => {
        tab.type("Scale of the readings", "Read as {scale.symbol}")
        expected = scale
      }
      :edit_rows => tab.type(paste_field, "{row}\n")
      :spoil_rows => for text in ["2026-", row] { tab.type(paste_field, text) }
      :reopen => for button in ["Close", "Use my own"] { tab.click(button) }
      :try_file(scale) => {
        drop_file(tab, "other.csv", "2026-06-01,31,49")
        expect tab.is_visible("The readings run from 31 °C to 49 °C.")
        tab.type("Scale of the readings", "Read as {scale.symbol}")
        tab.type(paste_field, "{row}\n\n")
      }
      :empty_box => {
        for text in ["", row] { tab.type(paste_field, text) }
        expected = :celsius
      }
      :use_rows => {
        for button in ["Add these to “farm.csv”", "Use my own"] { tab.click(button) }
        tab.paste(paste_field, row)
        expected = :celsius
      }
    }

    expect tab.is_visible("The readings run from 30 {expected.symbol} to 48 {expected.symbol}.")
  }
}
