// Compares what the page says with a plain model, from the text that's pasted to the seed list.
import csv
import random
import test_tabs { BrowserTab, css, open_blank_tab }
import ../model { Record, random_record }
import ../rules/catalog { Variety }

with test_tabs

data Garden { record: Record, sown: Int, needed: Int }

fn Garden.open(self) -> BrowserTab {
  tab = open_blank_tab()
  tab.store(:local, "choices", "\{\"sown\":{@sown}}")
  tab.visit("/")
  tab.click("Use my own")
  tab.paste("Or paste rows from a spreadsheet", @record.csv())
  tab.click("Use these temperatures")
  if @record.counted() > 1 { tab.type("Seasons that must ripen", "{@needed}") }
  tab
}

fn Garden.shelf(self, is_kept: Bool) -> List<Variety> {
  catalog.varieties.filter(it => (@record.harvests(it, @sown).size >= @needed) == is_kept)
}

fn Garden.expect_shelf(self, tab: BrowserTab, varieties: [Variety]) {
  var counts = List<Text>(), spreads = List<Text>(), packets = List<Text>()
  for variety in varieties {
    harvests = @record.harvests(variety, @sown)
    counts.push("{harvests.size} of {@record.counted()}")
    packet = "{variety.crop.label} · {variety.packet_days} days"
    if harvests.is_empty() {
      spreads.push("No harvest")
      packets.push(packet)
    } else {
      spreads.push(
        "Ripe {@record.range_name(harvests[0].place, harvests[harvests.size - 1].place)}"
      )
      packets.push("{packet}, {harvests.map(it => it.days).sorted()[harvests.size / 2]} here")
    }
  }

  expect tab.texts(css(".varieties .name")) == varieties.map(variety => variety.name)
  expect tab.texts(css(".varieties .count")) == counts
  expect tab.texts(css(".varieties .harvest-text")) == spreads
  expect tab.texts(css(".varieties .variety small")) == packets
}

fn Garden.expect_panel(self, tab: BrowserTab, variety: Variety) {
  expect tab.texts(css(".year-labels li")) == @record.years.map(year => {
    if not year.is_complete { return "{year.name} 1 day missing" }
    ending = year.ending(variety, @sown)
    date = @record.date_name(ending.place)
    if ending.is_ripe { return "{year.name} Ripe {date}" }
    "{year.name} {if ending.is_frozen { "Frost {date}" } else { "Too cool" }}, {ending.percent}%"
  })

  facts = tab.texts(css(".facts dd"))
  pieces = @record.window(variety, @needed).map(((first, last)) => @record.range_name(first, last))
  if pieces.is_empty() {
    expect facts[1].starts_with("No date")
  } else {
    expect facts[1].replace(" and ", ", ") == pieces.join(", ")
  }

  places = @record.harvests(variety, @sown).map(it => it.place)
  if places.first() != places.last() {
    expect facts[2].ends_with(", and typically {@record.date_name(places[places.size / 2])}")
  }
}

fn Garden.expect_seed_list(self, text: Str, varieties: [Variety]) {
  var reader = csv.reader(text, ','), rows = List<List<Text>>()
  while reader.next() { rows.push(reader.row) }
  expect rows[0][3..5] == ["Seasons ripe", "Seasons counted"]
  expect rows[1..].map(row => (row[..5] + row[6..]).join("|")) == varieties.map(variety => {
    places = @record.harvests(variety, @sown).map(it => it.place)
    [
      "{variety.crop.label}",
      variety.name,
      @record.date_name(@sown),
      "{places.size}",
      "{@record.counted()}",
      @record.date_name(places[0]),
      @record.date_name(places[places.size - 1]),
    ].join("|")
  })
}

fn Garden.expect_page(self) {
  tab = @open()
  (on_shelf, off_shelf) = (@shelf(true), @shelf(false))
  expect tab.texts(css(".headline strong")) == ["{on_shelf.size} of 36"]
  @expect_shelf(tab, on_shelf)
  if on_shelf.first() is some(variety) {
    tab.click(variety.name)
    @expect_panel(tab, variety)
    tab.click("Download my seed list")
    @expect_seed_list(tab.downloads()[0].text(), on_shelf)
  }

  tab.click("Too risky ({off_shelf.size})")
  @expect_shelf(tab, off_shelf)
  if off_shelf.first() is some(variety) {
    tab.click(variety.name)
    @expect_panel(tab, variety)
  }
}

test "short records agree with the model, whatever the date and the demand" {
  set_time_limit(120s)
  seed = each(0..12)
  var rng = random.new(seed)
  record = random_record(seed, 1 + rng.below(6), is_southern: seed % 3 == 0)
  Garden {
    record,
    sown: 30 * seed + rng.below(36),
    needed: 1 + rng.below(record.counted()),
  }.expect_page()
}

test "a long record agrees with the model, with varieties on both shelves" {
  set_time_limit(120s)
  record = random_record(1, 45, is_southern: each(false, true))
  garden = Garden { record, sown: 125, needed: 25 }
  expect 30 < record.counted() < 45 and 5 < garden.shelf(true).size < 31
  garden.expect_page()
}

test "a sowing on 29 February agrees with the model" {
  set_time_limit(120s)
  is_southern = each(false, true)
  record = random_record(2, 5, is_southern)
  Garden { record, sown: if is_southern { 243 } else { 59 }, needed: 1 }.expect_page()
}
