// Finds the date, the low and the high among the columns of a file, and reads their cells.
import time
import ../rules/units { Scale }
import ./words { is_unit, scales_in, words_in }

pub data Columns { date: Size, low: Size, high: Size, count: Size, names: Names? = none }

// What a header calls the low and the high, and the scale that it states for them.
pub data Names { low: Text, high: Text, scale: Scale? }

pub table Unreadable | message: Str {
  not_csv            | "That couldn't be read as rows and columns. Save it as CSV, and try again."
  no_columns         | "No columns of lows and highs were found. Start with a line such as “date,low,high”."
  many_columns       | "Several columns could be the low or the high. Delete all but those of the outdoor air."
  two_scales         | "The header gives both °C and °F for the low and the high. Keep a low and a high that are in one scale, and name just that one."
  no_dates           | "No dates were found. Write them with the year in full, as in 2024-05-31."
}

// Columns with these words hold some other temperature than the air's, or a note about one.
const other_words: List<Text> = [
  "apparent", "attributes", "dew", "feels", "flag", "grass", "indoor", "inside", "quality", "soil",
  "time", "water",
]

// A name that's made of just these can only be the air's. Each comes before any that it contains.
const plain_parts: List<Text> = [
  "temperature", "temp", "minimum", "min", "maximum", "max", "low", "high", "air", "outdoor",
  "outside", "drybulb", "daily",
]

// Returns none unless the row names both a low and a high. If no column is called a date, it's
// taken to be the first.
pub fn from_header(cells: [Text]) -> Columns? {
  lows = likeliest(cells, ["min", "low", "tn"])
  low = try lows.first()
  highs = likeliest(cells, ["max", "high", "tx"])
  high = try highs.first()
  if low == high { return none }
  if lows.size > 1 or highs.size > 1 { fail Unreadable.many_columns }
  scales = scales_in(words_in(cells[low]) + words_in(cells[high]))
  if scales.size > 1 { fail Unreadable.two_scales }

  date = cells.find_where(cell => names_date(subject_of(cell))) else 0
  Columns {
    date,
    low,
    high,
    count: cells.size,
    names: Names { low: cells[low], high: cells[high], scale: scales.first() },
  }
}

// The positions of the best names for one end of the day's range. A plain name is better than one
// such as "Greenhouse min temp". Where both scales are given, both ends are taken in Celsius.
fn likeliest(cells: [Text], ends: [Str]) -> List<Size> {
  var ranked = List<(Size, (Bool, Bool))>()
  for position, cell in cells {
    words = subject_of(cell)
    if names_temperature(words, ends) {
      ranked.push((position, (is_plain(words), not scales_in(words_in(cell)).has(:fahrenheit))))
    }
  }

  best = ranked.map(((_, rank)) => rank).max()
  ranked.filter(((_, rank)) => rank == best).map(((position, _)) => position)
}

// What's left may be the T of "TMIN", all of "TN" or "TX", or the m of "temperature_2m_min".
fn is_plain(words: [Text]) -> Bool {
  var rest = words.join("")
  for part in plain_parts { rest = rest.replace(part, "") }
  rest is "" | "t" | "tn" | "tx" | "m"
}

fn subject_of(name: Str) -> List<Text> {
  words_in(name).filter(word => word != "daily" and not is_unit(word))
}

fn names_date(words: [Text]) -> Bool {
  words.any(word => word.starts_with("date")) or words == ["time"]
}

// "TMIN", "Low" and "Min Temp (°C)" all name the low, but "min humidity" doesn't.
fn names_temperature(words: [Text], ends: [Str]) -> Bool {
  if words.any(word => other_words.has(word)) { return false }
  name = words.join("")
  ends.any(end => {
    is_alone = name == end or name == "t{end}" or name == "{end}imum"
    is_alone or (name.contains("temp") and name.contains(end))
  })
}

// Reads a number that may have a decimal comma or a typographer's minus.
pub fn number(cell: Str) -> F64? { cell.trim().replace(",", ".").replace("−", "-").to_float() }

// How to read a date such as 3/4/2020. One that starts with its year is the same in both.
pub type DateOrder = day_first | month_first

// A year outside these is a slip of the finger, or some other number.
const earliest_year = 1650
const latest_year = 2200

// Any time of day after the date is ignored.
pub fn date(cell: Str, order: DateOrder) -> time.Date? {
  (year, month, day) = match try date_parts(cell) {
    [packed] => (packed / 10_000, packed / 100 % 100, packed % 100)
    [first, second, third] if first > 31 => (first, second, third)
    [first, second, third] if order == :day_first => (third, second, first)
    [first, second, third] => (third, first, second)
    else => return none
  }

  if earliest_year <= year <= latest_year { time.Date.of(year, month, day) } else { none }
}

fn date_parts(cell: Str) -> List<Int>? {
  (written, _) = cell.trim().replace("T", " ").replace("/", "-").replace(".", "-").cut(' ')
  var parts = List<Int>()
  for part in written.split('-') { parts.push(try part.to_int()) }
  parts
}
