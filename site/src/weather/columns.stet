// Finds the date, the low and the high among the columns of a file, and reads their cells.
import time
import ../rules/units { Scale }
import ./words { is_temperature, is_unit, scales_in, words_in }

// `other_dates` are as likely as `date` to hold the date, so they have to agree with it.
pub data Columns {
  date: Size,
  low: Size,
  high: Size,
  count: Size,
  other_dates: List<Size> = [],
  names: Names? = none,
}

// What a header calls the low and the high, and the scale that it states for them.
pub data Names { low: Text, high: Text, scale: Scale? }

pub table Unreadable | message: Str {
  not_csv            | "That couldn't be read as rows and columns. Save it as CSV, and try again."
  no_columns         | "No columns of lows and highs were found. Start with a line such as “date,low,high”."
  many_columns       | "Several columns could be the low or the high. Delete all but those of the outdoor air."
  not_outdoors       | "The header doesn't show that the low and the high are both those of the outdoor air. If they are, call them “low” and “high”."
  many_dates         | "Several columns could be the date, and they disagree. Call just the right one “date”."
  two_scales         | "The header gives both °C and °F for the low and the high. Keep a low and a high that are in one scale, and name just that one."
  two_headers        | "A second header changes the columns or the scale partway. Give each part as a file of its own."
  no_dates           | "No dates were found. Write them with the year in full, as in 2024-05-31."
}

// An end of the day's range. `hint` is too short a name to be sure of.
table End | stem: Str | hint: Text | words: List<Text> {
  low     | "minim"   | "lo"       | ["min", "mini", "mins", "low", "lows", "lowest", "tn"]
  high    | "maxim"   | "hi"       | ["max", "maxi", "maxes", "high", "highs", "highest", "tx"]
}

fn End.is_named_by(self, word: Text) -> Bool { @words.has(word) or word.starts_with(@stem) }

table usual_hours(end: End) -> List<Text> {
  :low  => ["am", "morning", "night", "nightly", "nighttime", "overnight"]
  :high => ["afternoon", "day", "daytime", "pm"]
}

// Columns with these words hold something other than the air's temperature, or a note about it.
const other_words: List<Text> = [
  "apparent", "attributes", "battery", "chill", "depth", "dew", "dewpoint", "feels", "flag",
  "grass", "gust", "hum", "humidity", "index", "indoor", "indoors", "inside", "percent", "precip",
  "precipitation", "pressure", "quality", "radiation", "rain", "rh", "soil", "solar", "speed",
  "time", "uv", "visibility", "water", "wet", "wetbulb", "wind", "windchill",
]

// These add nothing to a name. They include the T of "TMIN" and the m of "temperature_2m_min".
const filler_words: List<Text> = ["air", "bulb", "daily", "dry", "drybulb", "luft", "m", "t"]

const outdoor_words: List<Text> = ["outdoor", "outdoors", "outside"]

// None of these puts a reading anywhere but in the garden.
const harmless_words: List<Text> =
  outdoor_words + ["from", "garden", "measured", "observed", "recorded", "to"]

const covered_places: List<Text> = [
  "coldframe", "conservatory", "glasshouse", "greenhouse", "hoophouse", "hothouse", "tunnel",
]

// How surely a name means the garden's air, from "Shed Min Temp" through "Overnight Low" to "Low".
type Fit = doubtful | likely | plain

// A column that may hold one end of the day's range. `qualifiers` are the words that set it apart.
data Candidate {
  position: Size,
  words: List<Text>,
  qualifiers: List<Text>,
  fit: Fit,
  is_readable: Bool,
}

// Returns none unless the row names both a low and a high.
pub fn from_header(cells: [Text]) -> Columns? {
  lows = candidates(cells, :low)
  if not lows.any(it => it.is_readable) { return none }
  highs = candidates(cells, :high)
  if not highs.any(it => it.is_readable) { return none }

  (low, high) = (likeliest(lows), likeliest(highs))
  if low.place() != high.place() or covered_places.any(it => low.place().contains(it)) {
    fail Unreadable.not_outdoors
  }

  scales = scales_in(low.words + high.words)
  if scales.size > 1 { fail Unreadable.two_scales }

  dates = date_columns(cells)
  Columns {
    date: dates[0],
    other_dates: dates[1..],
    low: low.position,
    high: high.position,
    count: cells.size,
    names: Names { low: cells[low.position], high: cells[high.position], scale: scales.first() },
  }
}

// "Orchard Low" needn't be a temperature, so it's never read. But it may be, so it's a candidate,
// and "Shed Min Temp" isn't taken in its place.
fn candidates(cells: [Text], end: End) -> List<Candidate> {
  var found = List<Candidate>()
  for position, cell in cells {
    words = words_in(cell)
    if not words.any(word => end.is_named_by(word) or word == end.hint) { continue }
    if words.any(word => other_words.has(word)) { continue }

    qualifiers = words.filter(word => {
      not (end.is_named_by(word) or is_temperature(word) or is_unit(word) or filler_words.has(word))
    })

    fit = fit_of(qualifiers, end)
    ends = End.all.filter(it => words.any(word => it.is_named_by(word)))
    is_readable = ends == [end] and (fit != :doubtful or words.any(is_temperature))
    found.push(Candidate { position, words, qualifiers, fit, is_readable })
  }

  found
}

fn fit_of(qualifiers: [Text], end: End) -> Fit {
  if qualifiers.all(word => outdoor_words.has(word)) { return :plain }
  if qualifiers.all(word => harmless_words.has(word) or usual_hours(end).has(word)) {
    :likely
  } else {
    :doubtful
  }
}

// Fails if two fit as well as each other, unless they're one name in both scales. Then it's the one
// in Celsius.
fn likeliest(all: [Candidate]) -> Candidate {
  best_fit = all.max_by(it => Int(it.fit))?.fit
  best = all.filter(it => it.fit == best_fit)
  if best.any(it => it.qualifiers != best[0].qualifiers) { fail Unreadable.many_columns }

  readable = best.filter(it => it.is_readable)
  metric = readable.filter(it => not scales_in(it.words).has(:fahrenheit))
  [only] = (if metric.is_empty() { readable } else { metric }) else fail Unreadable.many_columns
  only
}

// Where it was measured, which is empty for the garden.
fn Candidate.place(self) -> Text {
  @qualifiers
    .filter(
      word => not harmless_words.has(word) and not End.all.any(end => usual_hours(end).has(word))
    )
    .join("")
}

// The columns that are as likely as each other to be the date. There's always one, since the first
// column may be the date under any name.
fn date_columns(cells: [Text]) -> List<Size> {
  var plain = List<Size>(), others = List<Size>()
  for position, cell in cells {
    words = words_in(cell.lower_ascii())
    if is_called_date(cell) {
      plain.push(position)
    } else if words == ["time"] or words.any(word => word.starts_with("date")) {
      others.push(position)
    }
  }

  if not plain.is_empty() { return plain }
  if others.has(0) { others } else { others + [0] }
}

pub fn is_called_date(cell: Str) -> Bool { words_in(cell).join("") is "date" | "datetime" }

// Reads a number that may have a decimal comma or a typographer's minus.
pub fn number(cell: Str) -> F64? { cell.trim().replace(",", ".").replace("−", "-").to_float() }

// How to read a date such as 3/4/2020. One that starts with its year is the same in both.
pub type DateOrder = day_first | month_first

// A year outside these is a slip of the finger, or some other number.
const earliest_year = 1650
const latest_year = 2200

// Any time of day after the date is ignored.
pub fn date(cell: Str, order: DateOrder) -> time.Date? {
  (year, month, day) = match try date_parts(cell) {
    [packed] => (packed / 10_000, packed / 100 % 100, packed % 100)
    [first, second, third] if first > 31 => (first, second, third)
    [first, second, third] if order == :day_first => (third, second, first)
    [first, second, third] => (third, first, second)
    else => return none
  }

  if earliest_year <= year <= latest_year { time.Date.of(year, month, day) } else { none }
}

// Whether a cell is written as a date, even one that doesn't exist.
pub fn looks_like_date(cell: Str) -> Bool {
  date_parts(cell) is some([_, _, _] | [10_000_000..=99_999_999])
}

fn date_parts(cell: Str) -> List<Int>? {
  (written, _) = cell.trim().replace("T", " ").replace("/", "-").replace(".", "-").cut(' ')
  var parts = List<Int>()
  for part in written.split('-') { parts.push(try part.to_int()) }
  parts
}
