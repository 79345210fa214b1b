import json
import test_tabs { BrowserTab, css, in_row, open_blank_tab, open_tab }
import ../driver { move_date, names_shown, open_farm, use_weather }
import ../farm { rows }
import ../rules/catalog { Variety }
import ../rules/history
import ../rules/reliability { Demand }
import ../rules/trial { Trial }
import ../weather/made_up { Place }

with test_tabs

fn row_text(tab: BrowserTab, name: Str) -> List<Text> {
  [".variety small", ".count", ".window-text", ".harvest-text"].flat_map(
    part => tab.texts(in_row(name, css(part)))
  )
}

fn drawn(tab: BrowserTab, name: Str, part: Str, attribute: Str) -> Text {
  tab.attribute(in_row(name, css(part)), attribute) else ""
}

test "each variety is on just one of the two shelves" {
  tab = open_farm()
  kept = names_shown(tab)
  expect kept.size == 12 and kept.has("Russet Burbank") and not kept.has("Provider")
  expect tab.is_visible("Ripen in time (12)")
  tab.click("Too risky (24)")
  expect names_shown(tab).size == 24 and names_shown(tab).all(name => not kept.has(name))
}

// Provider needs 500 degree-days, which is 50 days, or 65 with the whole of the cool June. Sown on
// 11 April it's ripe on the eve of the May frost, and on 22 July of the September one. From
// 11 or 12 September there are still 50 days before November.
test "a row gives the count, the sowing window and the harvest, in words and in its chart" {
  tab = open_farm()
  tab.click("Too risky (24)")
  expect row_text(tab, "Provider") == [
    "Bean · 50 days, 50 here",
    "3 of 4",
    "Sow 1 Jun – 22 Jul (+2 spells)",
    "Ripe 12 Jul – 27 Jul",
  ]

  windows = [1, 2, 3].map(n => {
    part = "rect.window:nth-of-type({n})"
    (drawn(tab, "Provider", part, "x"), drawn(tab, "Provider", part, "width"))
  })

  expect windows == [("91", "11"), ("152", "52"), ("254", "2")]
  expect drawn(tab, "Provider", ".spread", "x") == "193"
    and drawn(tab, "Provider", ".spread", "width") == "16"
  expect drawn(tab, "Provider", ".sown", "d") == "M144.5 -1v12"
  expect drawn(tab, "Provider", ".dots", "d") == "M193.5 5h0M208.5 5h0M193.5 5h0"
  expect drawn(tab, "Provider", ".pips [data-fate=late_frost]", "d") == "M0 0h3v1h-3Z"
}

test "young plants are set out and potatoes are planted, in a row and in the panel" {
  tab = open_tab("/")
  verbs = [
    ("Moskvich", "Set out"), ("Ace", "Set out"), ("Golden Acre", "Set out"),
    ("Red Norland", "Plant"), ("Provider", "Sow"),
  ]

  for (name, verb) in verbs {
    tab.click(name)
    expect tab.texts(css(".facts dt")) == ["Needs", verb, "Harvest"]
    expect row_text(tab, name)[2] == "{verb} {tab.texts(css(".facts dd"))[1]}"
  }
}

test "a variety that never ripens says so" {
  tab = open_farm()
  move_date(tab, 70)
  tab.click(css("[role=tab]", showing: "Too risky"))
  expect row_text(tab, "Habanero")
    == ["Pepper · 100 days", "0 of 4", "No date is sure enough", "No harvest"]
}

test "the search finds a crop, and stays as the date moves" {
  tab = open_farm()
  move_date(tab, 8)
  tab.type(css(".catalog input[type=search]"), "sweet corn")
  expect names_shown(tab) == ["Yukon Chief", "Earlivee", "Golden Bantam"]

  // From 15 June, 2022 has 870 degree-days, and Golden Bantam needs 880.
  move_date(tab, 13)
  expect names_shown(tab).size == 3
  move_date(tab, 1)
  expect names_shown(tab) == ["Yukon Chief", "Earlivee"]
}

test "the table sorts by the usual harvest" {
  tab = open_farm()
  tab.click(test_tabs.role(:button, "Sowing window and harvest"))
  expect names_shown(tab)[..3] == ["Sugar Ann", "Early Wonder", "Mokum"]
}

// With the cool June in one year of four, the earliest, the typical and the latest harvest all put
// the farm's varieties in much the same order. In the valley they don't.
test "sorting by the harvest goes by the typical date, and not the earliest or the latest" {
  tab = open_tab("/")
  tab.click(test_tabs.role(:button, "Sowing window and harvest"))
  past = history.from_readings(Place.valley.readings())
  verdicts = Trial(past, catalog.varieties).verdicts(144, Demand { ripe: 4, out_of: 5 })
  expect names_shown(tab)
    == trial.kept(verdicts).sorted_by(it => it.harvest?.middle else 0).map(it => it.variety.name)
}

// Of the 24 tender varieties, only these two also lose the September of 2022.
test "the table sorts by the count of seasons" {
  tab = open_farm()
  tab.click("Too risky (24)")
  tab.click(test_tabs.role(:button, "Ripened"))
  expect names_shown(tab)[..3] == ["Habanero", "Moon and Stars", "Sub-Arctic Plenty"]
}

test "the crop filter narrows the shelf" {
  tab = open_farm()
  tab.click("Filter by Crop")
  tab.click(css("label", showing: "Beet"))
  expect names_shown(tab) == ["Early Wonder", "Lutz Green Leaf"]
}

test "the crop filter's checkboxes are square, and the search box keeps its width" {
  (width, search_width) = each((360, 104.0), (1280, 136.0))
  tab = open_farm()
  tab.resize(width, 800)
  tab.click("Filter by Crop")
  boxes = tab.bounding_boxes(css(".catalog input[type=checkbox]"))
  expect boxes.size == 5 and boxes.all(box => box.width > 0.0 and box.width == box.height)
  expect tab.bounding_box(css(".catalog input[type=search]")).width == search_width
}

test "an empty shelf offers the date that keeps the most" {
  tab = open_farm()
  tab.press_in("Sowing date", "home")
  expect names_shown(tab).is_empty()
  tab.click("Try 1 June")
  expect names_shown(tab).size == 32
}

test "where nothing ever ripens, no date is offered" {
  tab = open_tab("/")
  use_weather(tab, rows(2025, 2025, _ => "-30,-20"), file: "pole.csv")
  expect tab.is_visible(
    "Nothing ripens this often here, on any date. Try asking for fewer seasons."
  )
}

test "where everything ripens, the other shelf says so" {
  tab = open_tab("/")
  use_weather(tab, rows(2025, 2025, _ => "15,25"))
  tab.click("Too risky (0)")
  expect tab.is_visible("Everything in the catalog ripens often enough from this date.")
}

// Each of these is a pea that ripens on the day that it's sown.
fn open_with_peas(pea_names: [Text]) -> BrowserTab {
  saved = pea_names.map(name => json.encode(Variety { name, crop: :pea, packet_days: 1, total: 1 }))
  tab = open_blank_tab()
  tab.store(:local, "varieties", "\{\"varieties\":[{saved.join(",")}]}")
  tab.visit("/")
  tab
}

test "a shelf that's longer than a page loses none of its varieties" {
  tab = open_with_peas(List.filled_by(80, number => "Pea {number}"))
  expect tab.is_visible("Ripen in time (102)") and names_shown(tab).size == 100
  tab.click("Next page")
  expect names_shown(tab) == ["Sugar Ann", "Alderman"]
}

test "a variety of hers stands in for the catalog's, but not for its namesake in another crop" {
  tab = open_with_peas(["Alderman", "Moskvich"])
  expect tab.texts(css(".headline strong")) == ["23 of 37"]
  expect names_shown(tab).count(name => name == "Alderman") == 1
  expect names_shown(tab)[..6]
    == ["Alderman", "Moskvich", "Sub-Arctic Plenty", "Stupice", "Sungold", "Moskvich"]
  counts = tab.texts(css(".varieties .count"))
  expect (counts[1], counts[5]) == ("18 of 18", "15 of 18")

  // The tomato is the one that's picked.
  expect tab.texts(css(".variety:has([aria-current=true]) small")) == ["Tomato · 62 days, 87 here"]
}
