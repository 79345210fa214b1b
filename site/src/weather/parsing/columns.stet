// Finds a file's header, if it has one, and the columns of the date, the low and the high.
import ../../rules/units { Scale }
import ./candidates { candidates_for, likeliest }
import ./cells { looks_like_date }
import ./lines { Line }
import ./unreadable { Unreadable }
import ./vocabulary { is_under_cover }
import ./words { is_scale, scales_in, words_in }

// `other_dates` are as likely as `date` to hold the date, so they have to agree with it.
pub data Columns {
  date: Size,
  low: Size,
  high: Size,
  count: Size,
  other_dates: List<Size> = [],
  names: Names? = none,
}

// What a header calls the low and the high, and the scale that it states for them.
pub data Names { low: Text, high: Text, scale: Scale? }

// Returns the columns, and the position of the first line of readings.
pub fn find_columns(lines: [Line]) -> (Columns, Size) fails Unreadable {
  first_good = lines.find_where(line => line.cells.size == 3 and line.is_dated(0))
  if first_good == 0 { return (unnamed_columns(lines), 0) }

  // Some services put a few lines about the station above the header.
  for position in 0..lines.size {
    if header_of(lines[position..]) is some((found, size)) { return (found, position + size) }
  }

  // Bad rows may come before the first good one, but a header of other things may not.
  of_three = lines.count(line => line.cells.size == 3)
  has_three_columns = of_three > 0 and of_three >= lines.count(line => line.cells.size > 3)
  if has_three_columns and lines[..first_good else lines.size].all(is_meant_as_row) {
    return (unnamed_columns(lines), 0)
  }

  fail Unreadable.no_columns
}

fn is_meant_as_row(line: Line) -> Bool {
  has_number = [1, 2].any(at => line.degrees(at) is not none)
  looks_like_date(line.cell(0)) or (has_number and not is_called_date(line.cell(0)))
}

// With no header, the high is whichever column is usually the larger.
fn unnamed_columns(lines: [Line]) -> Columns {
  reversed = lines.count(line => {
    line.degrees(1) is some(first) and line.degrees(2) is some(second) and first > second
  })

  (low, high) = if 2 * reversed > lines.size { (2, 1) } else { (1, 2) }
  Columns { date: 0, low, high, count: 3 }
}

// Returns the header that these lines start with, and its number of lines. Some loggers give the
// scales on a second.
pub fn header_of(lines: [Line]) -> (Columns, Size)? fails Unreadable {
  named = try from_header(lines[0].cells)
  units = lines.get(1) else return (named, 1)
  ends = [named.low, named.high].filter(at => is_scale(units.cell(at)))
  if ends.is_empty() or units.is_dated(named.date) { return (named, 1) }

  var names = copy lines[0].cells
  for at in ends { names[at].add(" {units.cell(at)}") }
  (try from_header(names), 2)
}

// Returns none unless the cells name both a low and a high. If they do, this fails unless each has
// one likeliest column, and those are of one place, which is outdoors, and in one scale.
fn from_header(cells: [Text]) -> Columns? fails Unreadable {
  (lows, highs) = (try candidates_for(:low, cells), try candidates_for(:high, cells))
  (low, high) = (likeliest(lows), likeliest(highs))
  if low.place() != high.place() or is_under_cover(low.place()) { fail Unreadable.not_outdoors }

  scales = scales_in(low.words + high.words)
  if scales.size > 1 { fail Unreadable.two_scales }

  dates = date_columns(cells)
  Columns {
    date: dates[0],
    other_dates: dates[1..],
    low: low.position,
    high: high.position,
    count: cells.size,
    names: Names { low: cells[low.position], high: cells[high.position], scale: scales.first() },
  }
}

// The columns that are as likely as each other to be the date. There's always one, since the first
// column may be the date under any name.
fn date_columns(cells: [Text]) -> List<Size> {
  var plain = List<Size>(), others = List<Size>()
  for position, cell in cells {
    words = words_in(cell.lower_ascii()).map(word => word.text)
    if is_called_date(cell) {
      plain.push(position)
    } else if words == ["time"] or words.any(word => word.starts_with("date")) {
      others.push(position)
    }
  }

  if not plain.is_empty() { return plain }
  if others.has(0) { others } else { others + [0] }
}

pub fn is_called_date(cell: Str) -> Bool {
  words_in(cell).map(word => word.text).join("") is "date" | "datetime"
}
