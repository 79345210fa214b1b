import test_tabs { css, role, wait }
import ../../driver {
  add_button, add_weather, corrections_shown, coverage, offer_weather, open_farm, promised,
  provider, warns_of, years_shown,
}
import ../../farm { farm_rows, frosty_row, mild_row, plain_year, rows, southern_rows }

with test_tabs

test "correcting settles a dispute, and Undo brings the dispute back" {
  tab = open_farm()
  add_weather(tab, mild_row, file: "new.csv")
  wait(11s)
  saved = tab.stored(:local, "weather")
  offer_weather(tab, frosty_row)
  expect corrections_shown(tab) == [
    "On 31 May 2021 you had lows between −1 °C and 15 °C, and highs between 21 °C and 25 °C. These give −1 °C to 21 °C.",
  ]

  expect tab.has_text(css(".correction"), "That makes 4 seasons, with 2023 left out.")
  tab.click("Correct that day")
  expect provider(tab) == "Ripe in 3 of 4 seasons."
  tab.click("Undo")
  expect provider(tab) == "Ripe in 3 of 3 seasons." and tab.stored(:local, "weather") == saved
  offer_weather(tab, mild_row)
  expect warns_of(tab, "31 May 2021")
}

test "she's shown her frost before she corrects it away, and the correction lasts" {
  tab = open_farm()
  offer_weather(tab, mild_row)
  expect corrections_shown(tab)
    == ["On 31 May 2021 you had −1 °C to 21 °C. These give 15 °C to 25 °C."]
  expect tab.texts(css(".preview .primary")) == [add_button]
  tab.click("Correct that day")
  expect provider(tab) == "Ripe in 4 of 4 seasons." and years_shown(tab)[0] == "2021 Ripe 12 Jul"
  tab.reload()
  expect provider(tab) == "Ripe in 4 of 4 seasons." and years_shown(tab)[0] == "2021 Ripe 12 Jul"
  offer_weather(tab, mild_row)
  expect tab.count(role(:alert)) == 0 and tab.count(css(".correction")) == 0
}

test "a day whose low and high were swapped is shown as she gave it, and can be corrected" {
  tab = open_farm(farm_rows().replace("2025-05-31,15,25", "2025-05-31,21,-1"))
  expect provider(tab) == "Ripe in 2 of 3 seasons."
  offer_weather(tab, "2025-05-31,-1,21")
  expect warns_of(tab, "31 May 2025")
  expect corrections_shown(tab)
    == ["On 31 May 2025 you had a low of 21 °C, and a high of −1 °C. These give −1 °C to 21 °C."]

  tab.click("Correct that day")
  expect provider(tab) == "Ripe in 2 of 4 seasons."
}

test "correcting adds the other rows, and half a row corrects nothing" {
  tab = open_farm()
  offer_weather(tab, "2025-06-15,-2,20\n2021-05-31,15,\n2023-12-25,-10,0")
  expect corrections_shown(tab) == [
    "On 15 June 2025 you had 15 °C to 25 °C. These give −2 °C to 20 °C.",
    "These have no reading to correct 31 May 2021 with.",
  ]

  tab.click("Correct that day")
  expect provider(tab) == "Ripe in 3 of 4 seasons."
    and years_shown(tab)[4] == "2025 Frost 15 Jun, 44%"
  expect coverage(tab) == "4 seasons counted. 2021 left out for missing readings."
  offer_weather(tab, mild_row)
  expect warns_of(tab, "31 May 2021")
}

test "two rows at odds on one date are warned of and correct nothing, and the rest are added" {
  tab = open_farm()
  offer_weather(tab, "2021-05-31,-2,20\n2021-05-31,15,25\n2023-12-25,-10,0")
  expect tab.is_visible("Line 2 gives a second, different reading for its date.")
  expect warns_of(tab, "31 May 2021") and tab.count(css(".correction")) == 0
  tab.click(add_button)
  expect provider(tab) == "Ripe in 4 of 4 seasons."
  expect coverage(tab) == "4 seasons counted. 2021 left out for missing readings."
}

test "her only season can be corrected, though the same rows can't be added" {
  tab = open_farm(plain_year(2025) + "\n2024-12-31,-1,")
  tab.click("°F")
  offer_weather(tab, rows(2025, 2025, _ => "41,59") + "\n2024-12-31,41,59", file: "new.csv")
  expect tab.is_disabled(add_button)
  expect corrections_shown(tab) == [
    "On 31 December 2024 you had a low of 30.2 °F, and no high. These give 41 °F to 59 °F.",
    "On 1 January 2025 you had 14 °F to 32 °F. These give 41 °F to 59 °F.",
    "On 2 January 2025 you had 14 °F to 32 °F. These give 41 °F to 59 °F.",
    "There are 363 more days to correct.",
  ]

  tab.click("Correct those 366 days")
  expect coverage(tab) == "1 season counted. 2024 left out for missing readings."
}

test "a correction can't leave her with no season" {
  tab = open_farm(plain_year(2025))
  offer_weather(tab, "2025-06-15,-2,20\n2025-06-16,-2,")
  expect tab.has_text(css(".correction"), "That makes 0 seasons, with 2025 left out.")
  expect tab.is_disabled("Correct that day")
}

test "in the south, adding and correcting name the seasons from July to June" {
  tab = open_farm(southern_rows())
  offer_weather(tab, "2022-01-15,-1,21")
  expect promised(tab) == "Adding these makes 1 season, with 2021–22 left out."
  expect tab.has_text(css(".correction"), "That makes 2 seasons, with no year left out.")
}
