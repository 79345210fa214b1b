// Finds the date, the low and the high among the columns of a file, and reads their cells.
import time
import ../rules/units { Scale }

pub data Columns { date: Size, low: Size, high: Size, count: Size, names: Names? = none }

// What a header calls the low and the high.
pub data Names { low: Text, high: Text }

// The scale that the header states, as in "Min Temp (°F)".
pub fn Names.scale(self) -> Scale? { scale_in(@low) else scale_in(@high) }

// Two columns are as likely as each other to be the low, or the high.
pub data Ambiguous {}

// Columns with these words hold some other temperature than the air's, or a note about one.
const other_words: List<Text> = [
  "apparent", "attributes", "dew", "feels", "flag", "grass", "indoor", "inside", "quality", "soil",
  "time", "water",
]

// A name that's made of just these can only be the air's. Each comes before any that it contains.
const plain_parts: List<Text> = [
  "temperature", "temp", "minimum", "min", "maximum", "max", "low", "high", "air", "outdoor",
  "outside", "drybulb", "daily", "degrees", "degree",
]

const celsius_words: List<Text> = ["c", "celsius", "degc"]
const fahrenheit_words: List<Text> = ["f", "fahrenheit", "degf"]
const unit_words: List<Text> = celsius_words + fahrenheit_words + ["daily", "deg"]

// Returns none unless the row names both a low and a high. If no column is called a date, it's
// taken to be the first.
pub fn from_header(cells: [Text]) -> Columns? {
  lows = likeliest(cells, ["min", "low", "tn"])
  low = try lows.first()
  highs = likeliest(cells, ["max", "high", "tx"])
  high = try highs.first()
  if low == high { return none }
  if lows.size > 1 or highs.size > 1 { fail Ambiguous {} }

  date = cells.find_where(cell => names_date(subject_of(cell))) else 0
  Columns {
    date,
    low,
    high,
    count: cells.size,
    names: Names { low: cells[low], high: cells[high] },
  }
}

// The positions of the best names for one end of the day's range. A plain name is better than one
// such as "Greenhouse min temp". Where both scales are given, both ends are taken in Celsius.
fn likeliest(cells: [Text], ends: [Str]) -> List<Size> {
  var ranked = List<(Size, (Bool, Bool))>()
  for position, cell in cells {
    words = subject_of(cell)
    if names_temperature(words, ends) {
      ranked.push((position, (is_plain(words), scale_in(cell) != :fahrenheit)))
    }
  }

  best = ranked.map(((_, rank)) => rank).max()
  ranked.filter(((_, rank)) => rank == best).map(((position, _)) => position)
}

// What's left may be the T of "TMIN", all of "TN" or "TX", or the m of "temperature_2m_min".
fn is_plain(words: [Text]) -> Bool {
  var rest = words.join("")
  for part in plain_parts { rest = rest.replace(part, "") }
  rest is "" | "t" | "tn" | "tx" | "m"
}

fn scale_in(name: Str) -> Scale? {
  words = words_in(name)
  if words.any(word => celsius_words.has(word)) { return :celsius }
  if words.any(word => fahrenheit_words.has(word)) { :fahrenheit } else { none }
}

fn words_in(name: Str) -> List<Text> {
  letters = name.lower_ascii().bytes.map(byte => if byte is 'a'..='z' { byte } else { u8(' ') })
  letters.words().list().map(word => word.utf8_lossy())
}

fn subject_of(name: Str) -> List<Text> { words_in(name).filter(word => not unit_words.has(word)) }

fn names_date(words: [Text]) -> Bool {
  words.any(word => word.starts_with("date")) or words == ["time"]
}

// "TMIN", "Low" and "Min Temp (°C)" all name the low, but "min humidity" doesn't.
fn names_temperature(words: [Text], ends: [Str]) -> Bool {
  if words.any(word => other_words.has(word)) { return false }
  name = words.join("")
  ends.any(end => {
    is_alone = name == end or name == "t{end}" or name == "{end}imum"
    is_alone or (name.contains("temp") and name.contains(end))
  })
}

// Reads a number that may have a decimal comma or a typographer's minus.
pub fn number(cell: Str) -> F64? { cell.trim().replace(",", ".").replace("−", "-").to_float() }

// How to read a date such as 3/4/2020. One that starts with its year is the same in both.
pub type DateOrder = day_first | month_first

// A year outside these is a slip of the finger, or some other number.
const earliest_year = 1650
const latest_year = 2200

// Any time of day after the date is ignored.
pub fn date(cell: Str, order: DateOrder) -> time.Date? {
  (year, month, day) = match try date_parts(cell) {
    [packed] => (packed / 10_000, packed / 100 % 100, packed % 100)
    [first, second, third] if first > 31 => (first, second, third)
    [first, second, third] if order == :day_first => (third, second, first)
    [first, second, third] => (third, first, second)
    else => return none
  }

  if earliest_year <= year <= latest_year { time.Date.of(year, month, day) } else { none }
}

fn date_parts(cell: Str) -> List<Int>? {
  (written, _) = cell.trim().replace("T", " ").replace("/", "-").replace(".", "-").cut(' ')
  var parts = List<Int>()
  for part in written.split('-') { parts.push(try part.to_int()) }
  parts
}
