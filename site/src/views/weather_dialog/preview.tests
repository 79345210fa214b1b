import test_tabs { css, open_tab }
import ../../driver {
  add_button, coverage, offer_weather, open_farm, paste_field, provider, valley_coverage,
}
import ../../farm { farm_coverage, farm_rows, gapped_farm_rows }

with test_tabs

test "a file is described before it's used, and closing the dialog changes nothing" {
  tab = open_tab("/")
  offer_weather(tab, farm_rows(), file: "farm.csv")
  expect tab.texts(css(".preview [role=status]")) == [farm_coverage]
  expect tab.texts(css(".remarks li")) == [
    "The lows are from “low”, and the highs from “high”.",
    "The readings run from −10 °C to 25 °C.",
    "2023 lacks 25 Dec.",
    "Line 1090 lacks a believable low or high.",
  ]

  tab.click("Close")
  expect coverage(tab) == valley_coverage
}

test "she's told when her choice overrules a header that she has added since" {
  remark = "The header says °F, but you chose to read these as °C."
  tab = open_tab("/")
  offer_weather(tab, "2026-05-31,41,59")
  tab.type("Scale of the readings", "Read as °C")
  tab.type(paste_field, "date,low ℉,high ℉\n2026-05-31,41,59")
  expect tab.is_visible(remark)
  tab.type("Scale of the readings", "Read as °F")
  expect not tab.is_visible(remark)
}

test "she's told how a date that could be either way was read" {
  tab = open_farm()
  offer_weather(tab, "5/6/2026,15,25")
  expect tab.is_visible("The readings are for 5 June 2026.")
  expect tab.has_text(css(".preview"), "The dates were read with the day first.")
  tab.type(paste_field, "2026-05-06,15,25")
  expect tab.is_visible("The readings are for 6 May 2026.")
  expect not tab.has_text(css(".preview"), "The dates were read with the day first.")
}

test "a bad date on the first line is skipped and named, and the good row is added" {
  tab = open_farm(gapped_farm_rows())
  offer_weather(tab, "2026-02-29,0,1\n2026-05-31,-1,12")
  expect tab.is_visible("Line 1 has no date that can be read.")
  tab.click(add_button)
  expect provider(tab) == "Ripe in 3 of 5 seasons."
}

test "a row above the header is named, and isn't added" {
  tab = open_farm()
  offer_weather(tab, "2023-12-25,-10,0,cold\ndate,low,high,note\n2026-01-01,-10,0,")
  expect tab.is_visible("Line 1 is above the header.")
  tab.click(add_button)
  expect provider(tab) == "Ripe in 3 of 4 seasons."
  expect coverage(tab) == "4 seasons counted. 2023 and 2026 left out for missing readings."
}

test "four skipped lines are each named, and of five just the first three" {
  (count, last) = each(
    (4, "Line 5 has no date that can be read."),
    (5, "There are 2 more lines that were skipped."),
  )

  tab = open_farm()
  offer_weather(tab, "2023-12-25,-10,0" + "\n2026-02-30,0,1".repeat(count))
  expect tab.texts(css(".preview > .remarks li"))[2..]
    == [2, 3, 4].map(line => "Line {line} has no date that can be read.") + [last]
  tab.click(add_button)
  expect provider(tab) == "Ripe in 4 of 5 seasons."
}
