// Compares what the page says with a plain model, from the text that's pasted to the downloads.
import csv
import random
import test_tabs { BrowserTab, css, open_blank_tab }
import ../driver {
  jobs_shown, names_shown, offer_weather, plan_headline, show_plan, use_weather, years_shown,
}
import ../model { PlainSowing, PlainHistory, random_history }
import ../rules/catalog { Variety }

with test_tabs

// With a `cut_by` seed, the record is given in several files, each added to those before.
data Scenario { plain: PlainHistory, sown: Int, needed: Int, cut_by: Int? = none }

fn Scenario.open(self) -> BrowserTab {
  tab = open_blank_tab()
  tab.store(:local, "choices", "\{\"sown\":{@sown}}")
  tab.visit("/")
  files: List<Text> = if @cut_by is some(seed) { @plain.files(seed) } else { [@plain.csv()] }
  use_weather(tab, files[0])
  for text in files[1..] {
    offer_weather(tab, text)
    tab.click("Add these to “Pasted readings”")
  }

  if @plain.counted() > 1 { tab.type("Seasons that must ripen", "{@needed}") }
  tab
}

fn Scenario.shelf(self, is_kept: Bool) -> List<Variety> {
  catalog.varieties.filter(it => (@plain.harvests(it, @sown).size >= @needed) == is_kept)
}

fn Scenario.expect_shelf(self, tab: BrowserTab, varieties: [Variety]) {
  var counts = List<Text>(), spreads = List<Text>(), packets = List<Text>()
  for variety in varieties {
    harvests = @plain.harvests(variety, @sown)
    counts.push("{harvests.size} of {@plain.counted()}")
    packet = "{variety.crop.label} · {variety.packet_days} days"
    if harvests.is_empty() {
      spreads.push("No harvest")
      packets.push(packet)
    } else {
      spreads.push("Ripe {@plain.range_name(harvests[0].place, harvests[harvests.size - 1].place)}")
      packets.push("{packet}, {harvests.map(it => it.days).sorted()[harvests.size / 2]} here")
    }
  }

  expect names_shown(tab) == varieties.map(variety => variety.name)
  expect tab.texts(css(".varieties .count")) == counts
  expect tab.texts(css(".varieties .harvest-text")) == spreads
  expect tab.texts(css(".varieties .variety small")) == packets
}

fn Scenario.expect_panel(self, tab: BrowserTab, variety: Variety) {
  expect years_shown(tab) == @plain.years.map(year => {
    if not year.is_complete { return "{year.name} 1 day missing" }
    ending = year.ending(variety, @sown)
    date = @plain.date_name(ending.place)
    if ending.is_ripe { return "{year.name} Ripe {date}" }
    "{year.name} {if ending.is_frozen { "Frost {date}" } else { "Too cool" }}, {ending.percent}%"
  })

  facts = tab.texts(css(".facts dd"))
  pieces = @plain.window(variety, @needed).map(((first, last)) => @plain.range_name(first, last))
  if pieces.is_empty() {
    expect facts[1].starts_with("No date")
  } else {
    expect facts[1].replace(" and ", ", ") == pieces.join(", ")
  }

  places = @plain.harvests(variety, @sown).map(it => it.place)
  if places.first() != places.last() {
    expect facts[2].ends_with(", and typically {@plain.date_name(places[places.size / 2])}")
  }
}

fn Scenario.expect_seed_list(self, text: Str, varieties: [Variety]) {
  var reader = csv.reader(text, ','), rows = List<List<Text>>()
  while reader.next() { rows.push(reader.row) }
  expect rows[0][3..5] == ["Seasons ripe", "Seasons counted"]
  expect rows[1..].map(row => (row[..5] + row[6..]).join("|")) == varieties.map(variety => {
    places = @plain.harvests(variety, @sown).map(it => it.place)
    [
      "{variety.crop.label}",
      variety.name,
      @plain.date_name(@sown),
      "{places.size}",
      "{@plain.counted()}",
      @plain.date_name(places[0]),
      @plain.date_name(places[places.size - 1]),
    ].join("|")
  })
}

fn Scenario.expect_page(self) {
  tab = @open()
  (on_shelf, off_shelf) = (@shelf(true), @shelf(false))
  expect tab.texts(css(".headline strong")) == ["{on_shelf.size} of 36"]
  @expect_shelf(tab, on_shelf)
  if on_shelf.first() is some(variety) {
    tab.click(variety.name)
    @expect_panel(tab, variety)
    tab.click("Download my seed list")
    @expect_seed_list(tab.downloads()[0].text(), on_shelf)
  }

  tab.click("Too risky ({off_shelf.size})")
  @expect_shelf(tab, off_shelf)
  if off_shelf.first() is some(variety) {
    tab.click(variety.name)
    @expect_panel(tab, variety)
  }
}

test "short records agree with the model, whatever the date and the demand" {
  set_time_limit(120s)
  seed = each(0..12)
  var rng = random.new(seed)
  plain = random_history(seed, 1 + rng.below(6), is_southern: seed % 3 == 0)
  Scenario {
    plain,
    sown: 30 * seed + rng.below(36),
    needed: 1 + rng.below(plain.counted()),
  }.expect_page()
}

test "a long record agrees with the model, with varieties on both shelves" {
  set_time_limit(120s)
  plain = random_history(1, 45, is_southern: each(false, true))
  scenario = Scenario { plain, sown: 125, needed: 25 }
  expect 30 < plain.counted() < 45 and 5 < scenario.shelf(true).size < 31
  scenario.expect_page()
}

test "a record that comes in many files agrees with the model" {
  set_time_limit(120s)
  seed = each(0..4)
  plain = random_history(seed, 5, is_southern: seed % 2 == 0)
  Scenario { plain, sown: 125, needed: 2, cut_by: seed }.expect_page()
}

test "a sowing on 29 February agrees with the model" {
  set_time_limit(120s)
  is_southern = each(false, true)
  plain = random_history(2, 5, is_southern)
  Scenario { plain, sown: if is_southern { 243 } else { 59 }, needed: 1 }.expect_page()
}

// A few varieties on days that are close together, so that ties and taken dates are common.
fn random_plan(seed: Int, around: Int) -> List<PlainSowing> {
  var rng = random.new(seed), wanted = List<PlainSowing>()
  varieties = List.filled_by(5, _ => catalog.varieties[rng.below(36)])
  for _ in 0..10 {
    (variety, day) = (varieties[rng.below(5)], (around + rng.below(4)) % 366)
    if wanted.any(it => it.variety == variety and it.place == day) { continue }
    is_indoors = variety.crop is :tomato | :pepper | :cabbage
    wanted.push(PlainSowing {
      variety,
      place: day,
      weeks: if is_indoors { 1 + rng.below(12) } else { 0 },
    })
  }

  wanted
}

fn Scenario.expect_sowings(self, tab: BrowserTab, wanted: [PlainSowing]) {
  var lines = List<Text>(), offers = List<Text>()
  for it in wanted {
    harvests = @plain.harvests(it.variety, it.place).map(ending => @plain.date_name(ending.place))
    (ripe, start) = (harvests.size, if it.weeks == 0 { "" } else { @plain.start(it).1 })
    spread = if ripe == 0 {
      "||"
    } else {
      "{harvests[0]}|{harvests[ripe / 2]}|{harvests[ripe - 1]}"
    }

    counts = "{ripe}|{@plain.counted()}|{if ripe >= @needed { "yes" } else { "no" }}"
    dates = "{start}|{@plain.date_name(it.place)}"
    lines.push("{it.variety.crop.label}|{it.variety.name}|{dates}|{counts}|{spread}")
    if ripe < @needed and @plain.offer(it, wanted, @needed) is some(day) {
      offers.push("Move to {@plain.date_name(day)}")
    }
  }

  tab.click("Download my plan")
  var reader = csv.reader(tab.downloads()[0].text(), ','), rows = List<Text>()
  while reader.next() { rows.push(reader.row.join("|")) }
  expect rows[1..] == lines
  expect tab.texts(css(".sowings .name")) == wanted.map(it => it.variety.name)
  expect tab.texts(css(".offer button")) == offers
}

fn Scenario.expect_losses(self, tab: BrowserTab, wanted: [PlainSowing]) {
  lost = @plain.years.filter(year => {
    year.is_complete and wanted.any(it => not year.ending(it.variety, it.place).is_ripe)
  })

  complete = @plain.counted()
  expect plan_headline(tab)
    .starts_with("Everything ripened in {complete - lost.size} of {complete} ")
  expect tab.texts(css(".setbacks dt")) == lost.map(year => year.name)
  for position, year in lost {
    lines = tab.texts(css(".setbacks dl > div:nth-child({position + 1}) dd"))
    for it in wanted {
      ending = year.ending(it.variety, it.place)
      name =
        "{it.variety.name} ({it.variety.crop.label.lower_ascii()}, {@plain.date_name(it.place)})"
      cause = if ending.is_frozen {
        "Frost on {@plain.date_name(ending.place)}"
      } else {
        "Too cool"
      }

      expect lines.filter(line => line.contains(name)).map(line => "{line.cut(':').0}").join("|")
        == if ending.is_ripe { "" } else { cause }
    }
  }
}

fn Scenario.expect_jobs(self, tab: BrowserTab, wanted: [PlainSowing]) {
  var to_do = List<(Int, Text, Text, Text)>()
  for it in wanted {
    (crop, name) = ("{it.variety.crop.label}", it.variety.name)
    verb = if it.weeks > 0 { "Set out" } else if crop == "Potato" { "Plant" } else { "Sow" }
    to_do.push((it.place, crop, name, "{@plain.date_name(it.place)}: {verb} {name}"))
    if it.weeks > 0 {
      (day, date) = @plain.start(it)
      to_do.push((day, crop, name, "{date}: Start {name} indoors"))
    }
  }

  expect jobs_shown(tab) == to_do.sorted().map(job => job.3)
}

test "a plan agrees with the model, around 29 February, the year's ends and in between" {
  set_time_limit(120s)
  is_southern = each(false, true)
  around = each(57, 95, 130, 190, 241, 364)
  plain = random_history(around, 7, is_southern)
  scenario = Scenario { plain, sown: 0, needed: 1 + around % plain.counted() }
  wanted = random_plan(around + Int(is_southern), around)
  tab = scenario.open()
  tab.store(:local, "sowings", plain.saved_plan(wanted))
  show_plan(tab)
  in_order = wanted.sorted_by(it => (it.place, it.variety.crop.label, it.variety.name[..]))
  scenario.expect_sowings(tab, in_order)
  scenario.expect_losses(tab, in_order)
  scenario.expect_jobs(tab, in_order)
}
