// Finds the date, the low and the high among the columns of a file, and reads their cells.
import time

pub data Columns { date: Size, low: Size, high: Size, count: Size }

// Columns with these words hold some other temperature than the air's, or a note about one.
const other_words: List<Text> = [
  "apparent", "attributes", "dew", "feels", "flag", "grass", "quality", "soil", "time", "water",
]

const unit_words: List<Text> = ["c", "celsius", "daily", "deg", "degc", "degf", "f", "fahrenheit"]

// Returns none unless the row names both a low and a high. If no column is called a date, it's
// taken to be the first.
pub fn from_header(cells: [Text]) -> Columns? {
  names = cells.map(cell => words_in(cell))
  low = try names.find_where(words => names_temperature(words, ["min", "low", "tn"]))
  high = try names.find_where(words => names_temperature(words, ["max", "high", "tx"]))
  date = names.find_where(words => words.any(word => word.starts_with("date")) or words == ["time"])
  if low == high { none } else { Columns { date: date else 0, low, high, count: cells.size } }
}

fn words_in(name: Str) -> List<Text> {
  letters = name.lower_ascii().bytes.map(byte => if byte is 'a'..='z' { byte } else { u8(' ') })
  letters.words().list().map(word => word.utf8_lossy()).filter(word => not unit_words.has(word))
}

// "TMIN", "Low" and "Min Temp (°C)" all name the low, but "min humidity" doesn't.
fn names_temperature(words: [Text], ends: [Str]) -> Bool {
  if words.any(word => other_words.has(word)) { return false }
  name = words.join("")
  ends.any(end => {
    is_alone = name == end or name == "t{end}" or name == "{end}imum"
    is_alone or (name.contains("temp") and name.contains(end))
  })
}

// Reads a number that may have a decimal comma or a typographer's minus.
pub fn number(cell: Str) -> F64? { cell.trim().replace(",", ".").replace("−", "-").to_float() }

// How to read a date such as 3/4/2020. One that starts with its year is the same in both.
pub type DateOrder = day_first | month_first

// A year outside these is a slip of the finger, or some other number.
const earliest_year = 1650
const latest_year = 2200

// Any time of day after the date is ignored.
pub fn date(cell: Str, order: DateOrder) -> time.Date? {
  (year, month, day) = match try date_parts(cell) {
    [packed] => (packed / 10_000, packed / 100 % 100, packed % 100)
    [first, second, third] if first > 31 => (first, second, third)
    [first, second, third] if order == :day_first => (third, second, first)
    [first, second, third] => (third, first, second)
    else => return none
  }

  if earliest_year <= year <= latest_year { time.Date.of(year, month, day) } else { none }
}

fn date_parts(cell: Str) -> List<Int>? {
  (written, _) = cell.trim().replace("T", " ").replace("/", "-").replace(".", "-").cut(' ')
  var parts = List<Int>()
  for part in written.split('-') { parts.push(try part.to_int()) }
  parts
}
