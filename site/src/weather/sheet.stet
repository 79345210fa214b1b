// Reads daily temperatures as CSV. A day whose reading is in any doubt is left missing,
// and never guessed at, since the guess could hide a frost.
import csv
import time
import ../rules/history { Reading }
import ../rules/units { Scale, Temperature }
import ./columns { Columns, DateOrder, Names, Unreadable }
import ./record { Given, Record }
import ./words

data Line { number: Int, cells: List<Text> }

pub data Row {
  line: Int,
  date: time.Date?,
  low: F64?,
  high: F64?,
  has_extra_cells: Bool,
  is_above_header: Bool = false,
}

// A file's numbers, before it's known which scale they're on.
pub type Sheet {
  pub readonly rows: List<Row>,
  pub readonly names: Names?,
  pub readonly is_order_guessed: Bool,
}

pub fn parse(text: Str) -> Sheet {
  lines = lines_of(text) catch _ { fail Unreadable.not_csv }
  (layout, start) = find_columns(lines) else fail Unreadable.no_columns

  // A whole year has days past the 12th, which only make dates in one of the two orders. A few
  // rows may have none.
  by_day = lines[start..].map(line => row_of(line, layout, :day_first))
  by_month = lines[start..].map(line => row_of(line, layout, :month_first))
  is_order_guessed = dated_count(by_month) == dated_count(by_day)
    and by_month.map(row => row.date) != by_day.map(row => row.date)
  (order, rows) = if dated_count(by_month) > dated_count(by_day) {
    (DateOrder.month_first, by_month)
  } else {
    (DateOrder.day_first, by_day)
  }

  if dated_count(rows) == 0 { fail Unreadable.no_dates }
  if lines[start..].any(line => has_two_dates(line, layout, order)) { fail Unreadable.many_dates }
  stated_later = later_scales(lines[start..], rows, layout)
  above = lines[..start]
    .map(line => Row { ..row_of(line, layout, order), is_above_header: true })
    .filter(row => row.date is not none and row.has_number())
  sheet = Sheet { rows: above + rows, names: layout.names, is_order_guessed }
  if stated_later.any(stated => Scale.all.any(shown => sheet.likely_scale(shown) != stated)) {
    fail Unreadable.two_headers
  }

  sheet
}

// Files that were joined end to end keep their headers. Returns the scales that those state, and
// fails if one has other columns.
fn later_scales(lines: [Line], rows: [Row], layout: Columns) -> Set<Scale> {
  var scales = Set<Scale>()
  last_dated = rows.find_last_where(row => row.date is not none) else 0
  for at, row in rows[..last_dated] {
    if row.date is not none or row.has_number() { continue }
    if header_of(lines[at..]) is some((other, _)) {
      if (other.low, other.high) != (layout.low, layout.high) { fail Unreadable.two_headers }
      if other.names?.scale is some(stated) { scales.add(stated) }
    } else if columns.is_called_date(lines[at].cell(layout.date)) {
      fail Unreadable.two_headers
    }
  }

  scales
}

const cell_marks = ascii_set(",;\t|\"")

fn lines_of(text: Str) -> List<Line> {
  // A first line that's cut short says nothing of the separator, and would spoil the guess.
  first_mark = text.bytes.find_in(cell_marks) else 0
  start = text.bytes[..first_mark].find_last('\n').map(at => at + 1) else 0
  separator = csv.guess_separator(text[start..])
  repaired =
    csv.repair(text, separator, csv.Leniency { quotes: :allow_bare, trim_around_quotes: true })
  var reader = csv.reader(repaired, separator), lines = List<Line>()
  while reader.next() {
    if reader.row.all(cell => cell.is_blank()) { continue }
    lines.push(Line { number: reader.line, cells: reader.row })
  }

  lines
}

// Returns the columns, and the position of the first line of readings.
fn find_columns(lines: [Line]) -> (Columns, Size)? {
  first_good = lines.find_where(line => line.cells.size == 3 and line.is_dated(0))
  if first_good == 0 { return (unnamed_columns(lines), 0) }

  // Some services put a few lines about the station above the header.
  for position in 0..lines.size {
    if header_of(lines[position..]) is some((layout, size)) { return (layout, position + size) }
  }

  // Bad rows may come before the first good one, but a header of other things may not.
  of_three = lines.count(line => line.cells.size == 3)
  has_three_columns = of_three > 0 and of_three >= lines.count(line => line.cells.size > 3)
  if has_three_columns and lines[..first_good else lines.size].all(is_meant_as_row) {
    return (unnamed_columns(lines), 0)
  }

  none
}

fn is_meant_as_row(line: Line) -> Bool {
  has_number = [1, 2].any(at => columns.number(line.cell(at)) is not none)
  columns.looks_like_date(line.cell(0)) or (has_number and not columns.is_called_date(line.cell(0)))
}

// Returns the header that these lines start with, and its number of lines. Some loggers give the
// scales on a second.
fn header_of(lines: [Line]) -> (Columns, Size)? {
  layout = try columns.from_header(lines[0].cells)
  units = lines.get(1) else return (layout, 1)
  ends = [layout.low, layout.high].filter(at => words.is_scale(units.cell(at)))
  if ends.is_empty() or units.is_dated(layout.date) { return (layout, 1) }

  var names = copy lines[0].cells
  for at in ends { names[at].add(" {units.cell(at)}") }
  (try columns.from_header(names), 2)
}

// With no header, the high is whichever column is usually the larger.
fn unnamed_columns(lines: [Line]) -> Columns {
  low_first = Columns { date: 0, low: 1, high: 2, count: 3 }
  reversed = lines.count(line => {
    row = row_of(line, low_first, :day_first)
    row.low is some(low) and row.high is some(high) and low > high
  })

  if 2 * reversed > lines.size { Columns { ..low_first, low: 2, high: 1 } } else { low_first }
}

fn row_of(line: Line, layout: Columns, order: DateOrder) -> Row {
  Row {
    line: line.number,
    date: line.date(layout.date, order),
    low: columns.number(line.cell(layout.low)),
    high: columns.number(line.cell(layout.high)),
    has_extra_cells: line.cells[min(layout.count, line.cells.size)..].any(
      cell => not cell.is_blank()
    ),
  }
}

fn has_two_dates(line: Line, layout: Columns, order: DateOrder) -> Bool {
  layout.other_dates.any(position => {
    line.date(position, order) is some(other)
      and line.date(layout.date, order) is some(date)
      and other != date
  })
}

fn Line.cell(self, position: Size) -> Str { @cells.get(position) else "" }

fn Line.date(self, position: Size, order: DateOrder) -> time.Date? {
  columns.date(@cell(position), order)
}

fn Line.is_dated(self, position: Size) -> Bool {
  DateOrder.all.any(order => @date(position, order) is not none)
}

fn Row.has_number(self) -> Bool { @low is not none or @high is not none }

fn dated_count(rows: [Row]) -> Int { rows.count(row => row.date is not none) }

const days_in_a_year = 365

// `shown` is the scale that the page is showing.
pub fn Sheet.likely_scale(self, shown: Scale) -> Scale {
  if @names?.scale is some(stated) { return stated }

  // Wherever anything grows, plenty of days pass 50 °F and hardly any pass 50 °C.
  highs = @rows
    .filter_map(row => if row.date is none { none } else { row.high })
    .filter(high => Scale.all.any(scale => scale.temperature(high) is not none))
  if 20 * highs.count(high => high > 50.0) > highs.size { return :fahrenheit }

  // Less than a year may be all winter, whose days in °F look like °C.
  if highs.size < days_in_a_year { shown } else { :celsius }
}

pub table Flaw | description: Str {
  no_date      | "has no date that can be read"
  above_header | "is above the header"
  extra_cells  | "has more cells than there are columns"
  no_reading   | "lacks a believable low or high"
  reversed     | "has a low above its high"
  conflict     | "gives a second, different reading for its date"
}

pub data Skipped { key line: Int, flaw: Flaw }
pub data Findings { readings: Map<time.Date, Reading>, skipped: List<Skipped> }

pub fn Sheet.findings(self, scale: Scale) -> Findings {
  // Nothing is filled in or guessed at: each reading is one that a line gave for that date.
  claim every date, reading in result.readings {
    @rows.any(row => gives(row, scale, date, reading))
  }

  // A reading that a line gives is used, unless another line disagrees, and then neither is.
  claim every row in @rows {
    if row.measurement(scale) returns (date, reading) {
      result.readings.get(date)
        == if is_disputed(@rows, scale, date, reading) { none } else { some(reading) }
    }
  }

  // One line can't hide another's frost: no night is milder than a low that's given for it.
  claim every row in @rows {
    if row.date is some(date)
        and row.low is some(degrees)
        and scale.temperature(degrees) is some(low)
        and result.readings.get(date) is some(used) {
      used.low <= low
    }
  }

  // Nothing is dropped without a word: a line that gives no whole reading is listed.
  claim every row in @rows {
    row.measurement(scale) returns _ or result.skipped.any(it => it.line == row.line)
  }

  firsts = first_readings(@rows, scale)
  var readings = copy firsts, skipped = List<Skipped>()
  for at, row in @rows {
    invariant every date: time.Date {
      readings.get(date)
        == if firsts.get(date) is some(first) and is_disputed(@rows[..at], scale, date, first) {
          none
        } else {
          firsts.get(date)
        }
    }

    if row.date is some(date)
        and firsts.get(date) is some(first)
        and not row.given(scale).allows(first) {
      skipped.push(Skipped { line: row.line, flaw: :conflict })
      _ = readings.swap_remove(date)
    } else {
      _ = row.measurement(scale) catch flaw { skipped.push(Skipped { line: row.line, flaw }) }
    }
  }

  Findings { readings, skipped }
}

// The file's readings, along with what its lines say of the dates that have none.
pub fn Sheet.record(self, scale: Scale) -> Record {
  claim result.readings == @findings(scale).readings

  // It can tell whether any line disagrees with a reading, even a line that was skipped.
  claim every date: time.Date {
    every reading: Reading {
      result.given_on(date).allows(reading) == not is_disputed(@rows, scale, date, reading)
    }
  }

  readings = @findings(scale).readings
  var unsettled = Map<time.Date, Given>()
  for at, row in @rows {
    invariant every date: time.Date {
      every reading: Reading {
        readings.has(date)
          or (unsettled.get(date) else Given {}).allows(reading)
            == not is_disputed(@rows[..at], scale, date, reading)
      }
    }

    date = row.date else continue
    if readings.has(date) { continue }
    given = row.given(scale)
    if given != Given {} {
      unsettled[date] = given.joined(unsettled.get(date) else Given {})
    }
  }

  Record { readings, unsettled }
}

// The first whole reading that's given for each date.
fn first_readings(rows: [Row], scale: Scale) -> Map<time.Date, Reading> {
  claim every date, reading in result { rows.any(row => gives(row, scale, date, reading)) }
  claim every row in rows {
    if row.measurement(scale) returns (date, _) { result.has(date) }
  }

  var readings = Map<time.Date, Reading>()
  for row in rows {
    (date, reading) = row.measurement(scale) catch _ { continue }
    if not readings.has(date) { readings[date] = reading }
  }

  readings
}

// Even half of a reading counts. A blank or a mark for no reading says nothing.
fn Row.given(self, scale: Scale) -> Given {
  Given.of(believable(@low, scale), believable(@high, scale))
}

fn believable(cell: F64?, scale: Scale) -> Temperature? { scale.temperature(try cell) }

// Whether a line says, beyond doubt, that this was the reading on that date.
spec fn gives(row: Row, scale: Scale, date: time.Date, reading: Reading) -> Bool {
  row.date == date
    and not row.has_extra_cells
    and not row.is_above_header
    and row.low is some(low)
    and scale.temperature(low) == reading.low
    and row.high is some(high)
    and scale.temperature(high) == reading.high
}

// Whether some line, whole or not, gives that date another low or another high.
pub spec fn is_disputed(rows: [Row], scale: Scale, date: time.Date, reading: Reading) -> Bool {
  any row in rows {
    row.date == date and any other: Temperature {
      (other != reading.low and row.low is some(low) and scale.temperature(low) == other)
        or (other != reading.high and row.high is some(high) and scale.temperature(high) == other)
    }
  }
}

fn Row.measurement(self, scale: Scale) -> (time.Date, Reading) {
  claim if succeeds { gives(self, scale, result.0, result.1) }
  claim every date: time.Date {
    every reading: Reading {
      if gives(self, scale, date, reading) { succeeds }
    }
  }

  if @is_above_header { fail Flaw.above_header }

  // A stray comma, as in "-1,5", would move every number after it into the wrong column.
  if @has_extra_cells { fail Flaw.extra_cells }
  date = @date else fail Flaw.no_date
  low = scale.temperature(@low else fail Flaw.no_reading) else fail Flaw.no_reading
  high = scale.temperature(@high else fail Flaw.no_reading) else fail Flaw.no_reading
  if low > high { fail Flaw.reversed }
  (date, Reading { low, high })
}
