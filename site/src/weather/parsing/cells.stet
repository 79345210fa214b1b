// Reads the number or the date in a cell.
import time

// Reads a number that may have a decimal comma or a typographer's minus.
pub fn number(cell: Str) -> F64? { cell.trim().replace(",", ".").replace("−", "-").to_float() }

// How to read a date such as 3/4/2020. One that starts with its year is the same in both.
pub type DateOrder = day_first | month_first

// A year outside these is a slip of the finger, or some other number.
const earliest_year = 1650
const latest_year = 2200

// Any time of day after the date is ignored.
pub fn date(cell: Str, order: DateOrder) -> time.Date? {
  (year, month, day) = match try date_parts(cell) {
    [packed] => (packed / 10_000, packed / 100 % 100, packed % 100)
    [first, second, third] if first > 31 => (first, second, third)
    [first, second, third] if order == :day_first => (third, second, first)
    [first, second, third] => (third, first, second)
    else => return none
  }

  if earliest_year <= year <= latest_year { time.Date.of(year, month, day) } else { none }
}

// Whether a cell is written as a date, even one that doesn't exist.
pub fn looks_like_date(cell: Str) -> Bool {
  date_parts(cell) is some([_, _, _] | [10_000_000..=99_999_999])
}

fn date_parts(cell: Str) -> List<Int>? {
  (written, _) = cell.trim().replace("T", " ").replace("/", "-").replace(".", "-").cut(' ')
  var parts = List<Int>()
  for part in written.split('-') { parts.push(try part.to_int()) }
  parts
}
