// Compares what the page says with a plain model, from the text that's pasted to the downloads.
import csv
import random
import test_tabs { BrowserTab, css, open_blank_tab }
import ../driver {
  jobs_shown, names_shown, offer_weather, plan_headline, show_plan, use_weather, years_shown,
}
import ../model { PlainSowing, Record, random_record }
import ../rules/catalog { Variety }

with test_tabs

// With a `cut_by` seed, the record is given in several files, each added to those before.
data Garden { record: Record, sown: Int, needed: Int, cut_by: Int? = none }

fn Garden.open(self) -> BrowserTab {
  tab = open_blank_tab()
  tab.store(:local, "choices", "\{\"sown\":{@sown}}")
  tab.visit("/")
  files: List<Text> = if @cut_by is some(seed) { @record.files(seed) } else { [@record.csv()] }
  use_weather(tab, files[0])
  for text in files[1..] {
    offer_weather(tab, text)
    tab.click("Add these to “Pasted readings”")
  }

  if @record.counted() > 1 { tab.type("Seasons that must ripen", "{@needed}") }
  tab
}

fn Garden.shelf(self, is_kept: Bool) -> List<Variety> {
  catalog.varieties.filter(it => (@record.harvests(it, @sown).size >= @needed) == is_kept)
}

fn Garden.expect_shelf(self, tab: BrowserTab, varieties: [Variety]) {
  var counts = List<Text>(), spreads = List<Text>(), packets = List<Text>()
  for variety in varieties {
    harvests = @record.harvests(variety, @sown)
    counts.push("{harvests.size} of {@record.counted()}")
    packet = "{variety.crop.label} · {variety.packet_days} days"
    if harvests.is_empty() {
      spreads.push("No harvest")
      packets.push(packet)
    } else {
      spreads.push(
        "Ripe {@record.range_name(harvests[0].place, harvests[harvests.size - 1].place)}"
      )
      packets.push("{packet}, {harvests.map(it => it.days).sorted()[harvests.size / 2]} here")
    }
  }

  expect names_shown(tab) == varieties.map(variety => variety.name)
  expect tab.texts(css(".varieties .count")) == counts
  expect tab.texts(css(".varieties .harvest-text")) == spreads
  expect tab.texts(css(".varieties .variety small")) == packets
}

fn Garden.expect_panel(self, tab: BrowserTab, variety: Variety) {
  expect years_shown(tab) == @record.years.map(year => {
    if not year.is_complete { return "{year.name} 1 day missing" }
    ending = year.ending(variety, @sown)
    date = @record.date_name(ending.place)
    if ending.is_ripe { return "{year.name} Ripe {date}" }
    "{year.name} {if ending.is_frozen { "Frost {date}" } else { "Too cool" }}, {ending.percent}%"
  })

  facts = tab.texts(css(".facts dd"))
  pieces = @record.window(variety, @needed).map(((first, last)) => @record.range_name(first, last))
  if pieces.is_empty() {
    expect facts[1].starts_with("No date")
  } else {
    expect facts[1].replace(" and ", ", ") == pieces.join(", ")
  }

  places = @record.harvests(variety, @sown).map(it => it.place)
  if places.first() != places.last() {
    expect facts[2].ends_with(", and typically {@record.date_name(places[places.size / 2])}")
  }
}

fn Garden.expect_seed_list(self, text: Str, varieties: [Variety]) {
  var reader = csv.reader(text, ','), rows = List<List<Text>>()
  while reader.next() { rows.push(reader.row) }
  expect rows[0][3..5] == ["Seasons ripe", "Seasons counted"]
  expect rows[1..].map(row => (row[..5] + row[6..]).join("|")) == varieties.map(variety => {
    places = @record.harvests(variety, @sown).map(it => it.place)
    [
      "{variety.crop.label}",
      variety.name,
      @record.date_name(@sown),
      "{places.size}",
      "{@record.counted()}",
      @record.date_name(places[0]),
      @record.date_name(places[places.size - 1]),
    ].join("|")
  })
}

fn Garden.expect_page(self) {
  tab = @open()
  (on_shelf, off_shelf) = (@shelf(true), @shelf(false))
  expect tab.texts(css(".headline strong")) == ["{on_shelf.size} of 36"]
  @expect_shelf(tab, on_shelf)
  if on_shelf.first() is some(variety) {
    tab.click(variety.name)
    @expect_panel(tab, variety)
    tab.click("Download my seed list")
    @expect_seed_list(tab.downloads()[0].text(), on_shelf)
  }

  tab.click("Too risky ({off_shelf.size})")
  @expect_shelf(tab, off_shelf)
  if off_shelf.first() is some(variety) {
    tab.click(variety.name)
    @expect_panel(tab, variety)
  }
}

test "short records agree with the model, whatever the date and the demand" {
  set_time_limit(120s)
  seed = each(0..12)
  var rng = random.new(seed)
  record = random_record(seed, 1 + rng.below(6), is_southern: seed % 3 == 0)
  Garden {
    record,
    sown: 30 * seed + rng.below(36),
    needed: 1 + rng.below(record.counted()),
  }.expect_page()
}

test "a long record agrees with the model, with varieties on both shelves" {
  set_time_limit(120s)
  record = random_record(1, 45, is_southern: each(false, true))
  garden = Garden { record, sown: 125, needed: 25 }
  expect 30 < record.counted() < 45 and 5 < garden.shelf(true).size < 31
  garden.expect_page()
}

test "a record that comes in many files agrees with the model" {
  set_time_limit(120s)
  seed = each(0..4)
  record = random_record(seed, 5, is_southern: seed % 2 == 0)
  Garden { record, sown: 125, needed: 2, cut_by: seed }.expect_page()
}

test "a sowing on 29 February agrees with the model" {
  set_time_limit(120s)
  is_southern = each(false, true)
  record = random_record(2, 5, is_southern)
  Garden { record, sown: if is_southern { 243 } else { 59 }, needed: 1 }.expect_page()
}

// A few varieties on days that are close together, so that ties and taken dates are common.
fn random_plan(seed: Int, around: Int) -> List<PlainSowing> {
  var rng = random.new(seed), wanted = List<PlainSowing>()
  varieties = List.filled_by(5, _ => catalog.varieties[rng.below(36)])
  for _ in 0..10 {
    (variety, day) = (varieties[rng.below(5)], (around + rng.below(4)) % 366)
    if wanted.any(it => it.variety == variety and it.place == day) { continue }
    is_indoors = variety.crop is :tomato | :pepper | :cabbage
    wanted.push(PlainSowing {
      variety,
      place: day,
      weeks: if is_indoors { 1 + rng.below(12) } else { 0 },
    })
  }

  wanted
}

fn Garden.expect_sowings(self, tab: BrowserTab, wanted: [PlainSowing]) {
  var lines = List<Text>(), offers = List<Text>()
  for it in wanted {
    harvests = @record.harvests(it.variety, it.place).map(ending => @record.date_name(ending.place))
    (ripe, start) = (harvests.size, if it.weeks == 0 { "" } else { @record.start(it).1 })
    spread = if ripe == 0 {
      "||"
    } else {
      "{harvests[0]}|{harvests[ripe / 2]}|{harvests[ripe - 1]}"
    }

    counts = "{ripe}|{@record.counted()}|{if ripe >= @needed { "yes" } else { "no" }}"
    dates = "{start}|{@record.date_name(it.place)}"
    lines.push("{it.variety.crop.label}|{it.variety.name}|{dates}|{counts}|{spread}")
    if ripe < @needed and @record.offer(it, wanted, @needed) is some(day) {
      offers.push("Move to {@record.date_name(day)}")
    }
  }

  tab.click("Download my plan")
  var reader = csv.reader(tab.downloads()[0].text(), ','), rows = List<Text>()
  while reader.next() { rows.push(reader.row.join("|")) }
  expect rows[1..] == lines
  expect tab.texts(css(".sowings .name")) == wanted.map(it => it.variety.name)
  expect tab.texts(css(".offer button")) == offers
}

fn Garden.expect_losses(self, tab: BrowserTab, wanted: [PlainSowing]) {
  lost = @record.years.filter(year => {
    year.is_complete and wanted.any(it => not year.ending(it.variety, it.place).is_ripe)
  })

  complete = @record.counted()
  expect plan_headline(tab)
    .starts_with("Everything ripened in {complete - lost.size} of {complete} ")
  expect tab.texts(css(".setbacks dt")) == lost.map(year => year.name)
  for position, year in lost {
    lines = tab.texts(css(".setbacks dl > div:nth-child({position + 1}) dd"))
    for it in wanted {
      ending = year.ending(it.variety, it.place)
      name =
        "{it.variety.name} ({it.variety.crop.label.lower_ascii()}, {@record.date_name(it.place)})"
      cause = if ending.is_frozen {
        "Frost on {@record.date_name(ending.place)}"
      } else {
        "Too cool"
      }

      expect lines.filter(line => line.contains(name)).map(line => "{line.cut(':').0}").join("|")
        == if ending.is_ripe { "" } else { cause }
    }
  }
}

fn Garden.expect_jobs(self, tab: BrowserTab, wanted: [PlainSowing]) {
  var to_do = List<(Int, Text, Text, Text)>()
  for it in wanted {
    (crop, name) = ("{it.variety.crop.label}", it.variety.name)
    verb = if it.weeks > 0 { "Set out" } else if crop == "Potato" { "Plant" } else { "Sow" }
    to_do.push((it.place, crop, name, "{@record.date_name(it.place)}: {verb} {name}"))
    if it.weeks > 0 {
      (day, date) = @record.start(it)
      to_do.push((day, crop, name, "{date}: Start {name} indoors"))
    }
  }

  expect jobs_shown(tab) == to_do.sorted().map(job => job.3)
}

test "a plan agrees with the model, around 29 February, the year's ends and in between" {
  set_time_limit(120s)
  is_southern = each(false, true)
  around = each(57, 95, 130, 190, 241, 364)
  record = random_record(around, 7, is_southern)
  garden = Garden { record, sown: 0, needed: 1 + around % record.counted() }
  wanted = random_plan(around + Int(is_southern), around)
  tab = garden.open()
  tab.store(:local, "sowings", record.saved_plan(wanted))
  show_plan(tab)
  in_order = wanted.sorted_by(it => (it.place, it.variety.crop.label, it.variety.name[..]))
  garden.expect_sowings(tab, in_order)
  garden.expect_losses(tab, in_order)
  garden.expect_jobs(tab, in_order)
}
