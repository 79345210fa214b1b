// A slow, plain model of the rules in README.md, for the page's tests to compare with. It takes the
// catalog's figures from the page, and shares no other code with it.
import random
import time
import ./rules/catalog { Variety }

// The temperatures are in whole °C, so that ties are common. `place` is the date's position in a
// growing year that has 29 February.
data PlainDay { date: time.Date, place: Int, low: Int, high: Int }

pub data PlainYear { name: Text, days: List<PlainDay>, is_complete: Bool }
pub data PlainHistory { is_southern: Bool, years: List<PlainYear> }

// The sowing stopped on the day at `place`, after `days` days, with `percent` of its total.
pub data Ending { is_ripe: Bool, is_frozen: Bool, place: Int, days: Int, percent: Int }

fn dates_of(year: Int, is_southern: Bool) -> List<time.Date> {
  first = time.Date.of(year, if is_southern { 7 } else { 1 }, 1) else panic("that's a date")
  first.through(first.plus_months(12)?.plus_days(-1) else panic("that's a date"))
}

const northern_dates: List<time.Date> = dates_of(2000, false)
const southern_dates: List<time.Date> = dates_of(1999, true)

fn leap_dates(is_southern: Bool) -> [time.Date] {
  if is_southern { southern_dates } else { northern_dates }
}

// The years start in 1985, and differ in warmth. After the first, one in five lacks a day.
pub fn random_history(seed: Int, length: Int, is_southern: Bool) -> PlainHistory {
  var rng = random.new(seed), years = List<PlainYear>()
  for year in 1985..1985 + length {
    var days = List<PlainDay>()
    midwinter = rng.below(7) - 4
    for date in dates_of(year, is_southern) {
      place = leap_dates(is_southern).find_where(it => (it.month, it.day) == (date.month, date.day))
        else panic("a leap year has every date")
      low = midwinter + min(place, 366 - place) / 11 - rng.below(7)
      days.push(PlainDay { date, place, low, high: low + rng.below(20) })
    }

    is_complete = year == 1985 or rng.below(5) > 0
    if not is_complete { days.remove(rng.below(days.size)) }
    name = if is_southern { "{year}–{"{year + 1}"[2..]}" } else { "{year}" }
    years.push(PlainYear { name, days, is_complete })
  }

  PlainHistory { is_southern, years }
}

pub fn PlainHistory.csv(self) -> Text { in_celsius(@years.flat_map(year => year.days)) }

// The same record as the first year and then several files, which are cut anywhere, overlap by a
// few days and come in any order. Every other one is in °F, with its highs first.
pub fn PlainHistory.files(self, seed: Int) -> List<Text> {
  var rng = random.new(seed), files = List<Text>(), start = @years[0].days.size
  days = @years.flat_map(year => year.days)
  while start < days.size {
    end = min(days.size, start + 1 + rng.below(if rng.below(3) == 0 { 3 } else { 500 }))
    part = days[start - rng.below(4)..end]
    files.push(if files.size % 2 == 0 { in_fahrenheit(part) } else { in_celsius(part) })
    start = end
  }

  rng.shuffle(edit files)
  [in_celsius(@years[0].days)] + files
}

fn in_celsius(days: [PlainDay]) -> Text {
  days.map(day => "{day.date},{day.low},{day.high}").join("\n")
}

fn in_fahrenheit(days: [PlainDay]) -> Text {
  lines = days.map(day => "{day.date},{1.8 * F64(day.high) + 32.0},{1.8 * F64(day.low) + 32.0}")
  "date,high °F,low °F\n{lines.join("\n")}"
}

pub fn PlainHistory.counted(self) -> Int { @years.count(year => year.is_complete) }

pub fn PlainHistory.date_name(self, place: Int) -> Text {
  date = leap_dates(@is_southern)[place]
  "{date.day} {time.month_names[date.month - 1].first_bytes(3)}"
}

pub fn PlainHistory.range_name(self, first: Int, last: Int) -> Text {
  if first == last { @date_name(first) } else { "{@date_name(first)} – {@date_name(last)}" }
}

pub fn PlainYear.ending(self, variety: Variety, sown: Int) -> Ending {
  // Both are in half degree-days.
  total = variety.total / 90
  var gathered = 0, days = 0
  for day in @days {
    if day.place < sown { continue }
    days += 1
    if day.low <= variety.crop.killed_at {
      percent = 100 * gathered / total
      return Ending { is_ripe: false, is_frozen: true, place: day.place, days, percent }
    }

    gathered += max(0, min(day.low, 30) + min(day.high, 30) - 2 * Int(variety.crop.base))
    if gathered >= total {
      return Ending { is_ripe: true, is_frozen: false, place: day.place, days, percent: 100 }
    }
  }

  Ending { is_ripe: false, is_frozen: false, place: 365, days, percent: 100 * gathered / total }
}

// The successes among the complete years, from the earliest harvest to the latest.
pub fn PlainHistory.harvests(self, variety: Variety, sown: Int) -> List<Ending> {
  endings = @years.filter(year => year.is_complete).map(year => year.ending(variety, sown))
  endings.filter(ending => ending.is_ripe).sorted_by(ending => ending.place)
}

// The first and the last day of each run of days from which it ripens often enough.
pub fn PlainHistory.window(self, variety: Variety, needed: Int) -> List<(Int, Int)> {
  days = List.filled_by(366, day => day).filter(day => @harvests(variety, day).size >= needed)
  lasts = days.filter(day => not days.has(day + 1))
  firsts = days.filter(day => not days.has(day - 1))
  List.filled_by(firsts.size, i => (firsts[i], lasts[i]))
}

// `weeks` is 0 for a crop that isn't started indoors.
pub data PlainSowing { variety: Variety, place: Int, weeks: Int }

pub fn PlainHistory.saved_plan(self, sowings: [PlainSowing]) -> Text {
  entries = sowings.map(it => {
    date = leap_dates(@is_southern)[it.place]
    weeks = if it.weeks == 0 { "" } else { ",\"weeks\":{it.weeks}" }
    id = "{it.variety.crop.name}/{it.variety.name}"
    "\{\"variety_id\":\"{id}\",\"date\":\{\"month\":{date.month},\"day\":{date.day}}{weeks}}"
  })

  "\{\"all\":[{entries.join(",")}]}"
}

// Looks a day further each way at a time, and at the earlier first.
pub fn PlainHistory.offer(self, sowing: PlainSowing, plan: [PlainSowing], needed: Int) -> Int? {
  for distance in 1..366 {
    for place in [sowing.place - distance, sowing.place + distance] {
      if not (0 <= place < 366) { continue }
      if plan.any(it => it.variety == sowing.variety and it.place == place) { continue }
      if @harvests(sowing.variety, place).size >= needed { return place }
    }
  }

  none
}

// Gives a start's place, which is negative in the year before, and its name. It counts real days,
// in years that have no 29 February.
pub fn PlainHistory.start(self, sowing: PlainSowing) -> (Int, Text) {
  (dates, year) = (leap_dates(@is_southern), dates_of(2022, @is_southern))
  sown = dates[sowing.place]
  outdoors = year.first_where(it => (it.month, it.day) == (sown.month, sown.day))
    else time.Date { year: year[364].year, month: 3, day: 1 }
  start = outdoors.plus_days(-7 * sowing.weeks) else panic("that's a date")
  place = dates.find_where(it => (it.month, it.day) == (start.month, start.day))
    else panic("a leap year has every date")
  if start < year[0] { return (place - 366, "{@date_name(place)}, the year before") }
  (place, @date_name(place))
}
