// Finds a file's header, if it has one, and the columns of the date, the low and the high.
import ../../rules/units { Scale }
import ./cells { looks_like_date }
import ./lines { Line }
import ./unreadable { Unreadable }
import ./words { is_scale, is_temperature, is_unit, scales_in, words_in }

// `other_dates` are as likely as `date` to hold the date, so they have to agree with it.
pub data Columns {
  date: Size,
  low: Size,
  high: Size,
  count: Size,
  other_dates: List<Size> = [],
  names: Names? = none,
}

// What a header calls the low and the high, and the scale that it states for them.
pub data Names { low: Text, high: Text, scale: Scale? }

// Returns the columns, and the position of the first line of readings.
pub fn find_columns(lines: [Line]) -> (Columns, Size) {
  first_good = lines.find_where(line => line.cells.size == 3 and line.is_dated(0))
  if first_good == 0 { return (unnamed_columns(lines), 0) }

  // Some services put a few lines about the station above the header.
  for position in 0..lines.size {
    if header_of(lines[position..]) is some((found, size)) { return (found, position + size) }
  }

  // Bad rows may come before the first good one, but a header of other things may not.
  of_three = lines.count(line => line.cells.size == 3)
  has_three_columns = of_three > 0 and of_three >= lines.count(line => line.cells.size > 3)
  if has_three_columns and lines[..first_good else lines.size].all(is_meant_as_row) {
    return (unnamed_columns(lines), 0)
  }

  fail Unreadable.no_columns
}

fn is_meant_as_row(line: Line) -> Bool {
  has_number = [1, 2].any(at => line.degrees(at) is not none)
  looks_like_date(line.cell(0)) or (has_number and not is_called_date(line.cell(0)))
}

// With no header, the high is whichever column is usually the larger.
fn unnamed_columns(lines: [Line]) -> Columns {
  reversed = lines.count(line => {
    line.degrees(1) is some(first) and line.degrees(2) is some(second) and first > second
  })

  (low, high) = if 2 * reversed > lines.size { (2, 1) } else { (1, 2) }
  Columns { date: 0, low, high, count: 3 }
}

// Returns the header that these lines start with, and its number of lines. Some loggers give the
// scales on a second.
pub fn header_of(lines: [Line]) -> (Columns, Size)? {
  named = try from_header(lines[0].cells)
  units = lines.get(1) else return (named, 1)
  ends = [named.low, named.high].filter(at => is_scale(units.cell(at)))
  if ends.is_empty() or units.is_dated(named.date) { return (named, 1) }

  var names = copy lines[0].cells
  for at in ends { names[at].add(" {units.cell(at)}") }
  (try from_header(names), 2)
}

// An end of the day's range. `hint` is too short a name to be sure of.
table End | stem: Str | hint: Text | words: List<Text> {
  low     | "minim"   | "lo"       | ["min", "mini", "mins", "low", "lows", "lowest", "tn"]
  high    | "maxim"   | "hi"       | ["max", "maxi", "maxes", "high", "highs", "highest", "tx"]
}

fn End.is_named_by(self, word: Text) -> Bool { @words.has(word) or word.starts_with(@stem) }

table usual_hours(end: End) -> List<Text> {
  :low  => ["am", "morning", "night", "nightly", "nighttime", "overnight"]
  :high => ["afternoon", "day", "daytime", "pm"]
}

// Columns with these words hold something other than the air's temperature, or a note about it.
const other_words: List<Text> = [
  "apparent", "attributes", "battery", "chill", "depth", "dew", "dewpoint", "feels", "flag",
  "grass", "gust", "hum", "humidity", "index", "indoor", "indoors", "inside", "percent", "precip",
  "precipitation", "pressure", "quality", "radiation", "rain", "rh", "soil", "solar", "speed",
  "time", "uv", "visibility", "water", "wet", "wetbulb", "wind", "windchill",
]

// These add nothing to a name. They include the T of "TMIN" and the m of "temperature_2m_min".
const filler_words: List<Text> = ["air", "bulb", "daily", "dry", "drybulb", "luft", "m", "t"]

const outdoor_words: List<Text> = ["outdoor", "outdoors", "outside"]

// None of these puts a reading anywhere but in the garden.
const harmless_words: List<Text> =
  outdoor_words + ["from", "garden", "measured", "observed", "recorded", "to"]

const covered_places: List<Text> = [
  "coldframe", "conservatory", "glasshouse", "greenhouse", "hoophouse", "hothouse", "tunnel",
]

// How surely a name means the garden's air, from "Shed Min Temp" through "Overnight Low" to "Low".
type Fit = doubtful | likely | plain

// A column that may hold one end of the day's range. `qualifiers` are the words that set it apart.
data Candidate {
  position: Size,
  words: List<Text>,
  qualifiers: List<Text>,
  fit: Fit,
  is_readable: Bool,
}

// Returns none unless the row names both a low and a high.
fn from_header(cells: [Text]) -> Columns? {
  lows = candidates(cells, :low)
  if not lows.any(it => it.is_readable) { return none }
  highs = candidates(cells, :high)
  if not highs.any(it => it.is_readable) { return none }

  (low, high) = (likeliest(lows), likeliest(highs))
  if low.place() != high.place() or covered_places.any(it => low.place().contains(it)) {
    fail Unreadable.not_outdoors
  }

  scales = scales_in(low.words + high.words)
  if scales.size > 1 { fail Unreadable.two_scales }

  dates = date_columns(cells)
  Columns {
    date: dates[0],
    other_dates: dates[1..],
    low: low.position,
    high: high.position,
    count: cells.size,
    names: Names { low: cells[low.position], high: cells[high.position], scale: scales.first() },
  }
}

// "Orchard Low" needn't be a temperature, so it's never read. But it may be, so it's a candidate,
// and "Shed Min Temp" isn't taken in its place.
fn candidates(cells: [Text], end: End) -> List<Candidate> {
  var found = List<Candidate>()
  for position, cell in cells {
    words = words_in(cell)
    if not words.any(word => end.is_named_by(word) or word == end.hint) { continue }
    if words.any(word => other_words.has(word)) { continue }

    qualifiers = words.filter(word => {
      not (end.is_named_by(word) or is_temperature(word) or is_unit(word) or filler_words.has(word))
    })

    fit = fit_of(qualifiers, end)
    ends = End.all.filter(it => words.any(word => it.is_named_by(word)))
    is_readable = ends == [end] and (fit != :doubtful or words.any(is_temperature))
    found.push(Candidate { position, words, qualifiers, fit, is_readable })
  }

  found
}

fn fit_of(qualifiers: [Text], end: End) -> Fit {
  if qualifiers.all(word => outdoor_words.has(word)) { return :plain }
  if qualifiers.all(word => harmless_words.has(word) or usual_hours(end).has(word)) {
    :likely
  } else {
    :doubtful
  }
}

// Fails if two fit as well as each other, unless they're one name in both scales. Then it's the one
// in Celsius.
fn likeliest(all: [Candidate]) -> Candidate {
  best_fit = all.max_by(it => Int(it.fit))?.fit
  best = all.filter(it => it.fit == best_fit)
  if best.any(it => it.qualifiers != best[0].qualifiers) { fail Unreadable.many_columns }

  readable = best.filter(it => it.is_readable)
  metric = readable.filter(it => not scales_in(it.words).has(:fahrenheit))
  [only] = (if metric.is_empty() { readable } else { metric }) else fail Unreadable.many_columns
  only
}

// Where it was measured, which is empty for the garden.
fn Candidate.place(self) -> Text {
  @qualifiers
    .filter(
      word => not harmless_words.has(word) and not End.all.any(end => usual_hours(end).has(word))
    )
    .join("")
}

// The columns that are as likely as each other to be the date. There's always one, since the first
// column may be the date under any name.
fn date_columns(cells: [Text]) -> List<Size> {
  var plain = List<Size>(), others = List<Size>()
  for position, cell in cells {
    words = words_in(cell.lower_ascii())
    if is_called_date(cell) {
      plain.push(position)
    } else if words == ["time"] or words.any(word => word.starts_with("date")) {
      others.push(position)
    }
  }

  if not plain.is_empty() { return plain }
  if others.has(0) { others } else { others + [0] }
}

pub fn is_called_date(cell: Str) -> Bool { words_in(cell).join("") is "date" | "datetime" }
