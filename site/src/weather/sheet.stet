// Reads and writes daily temperatures as CSV. A day whose reading is in any doubt is left missing,
// and never guessed at, since the guess could hide a frost.
import csv
import time
import ../rules/history { Reading }
import ../rules/units { Scale, Temperature }
import ./columns { Columns, DateOrder, Names }

pub table Unreadable | message: Str {
  not_csv            | "That couldn't be read as rows and columns. Save it as CSV, and try again."
  no_columns         | "No columns of lows and highs were found. Start with a line such as “date,low,high”."
  many_columns       | "Several columns could be the low or the high. Delete all but those of the outdoor air."
  no_dates           | "No dates were found. Write them with the year in full, as in 2024-05-31."
}

data Line { number: Int, cells: List<Text> }
data Row { line: Int, date: time.Date?, low: F64?, high: F64?, has_extra_cells: Bool }

// A file's numbers, before it's known which scale they're on.
pub type Sheet { rows: List<Row>, pub readonly names: Names?, pub readonly is_order_guessed: Bool }

pub fn parse(text: Str) -> Sheet {
  lines = lines_of(text) catch _ { fail Unreadable.not_csv }
  found = find_columns(lines) catch _ { fail Unreadable.many_columns }
  (layout, start) = found else fail Unreadable.no_columns

  // A whole year has days past the 12th, which only make dates in one of the two orders. A few
  // rows may have none.
  by_day = lines[start..].map(line => row_of(line, layout, :day_first))
  by_month = lines[start..].map(line => row_of(line, layout, :month_first))
  rows = if dated_count(by_month) > dated_count(by_day) { by_month } else { by_day }
  if dated_count(rows) == 0 { fail Unreadable.no_dates }
  is_order_guessed = dated_count(by_month) == dated_count(by_day)
    and by_month.map(row => row.date) != by_day.map(row => row.date)
  Sheet { rows, names: layout.names, is_order_guessed }
}

fn lines_of(text: Str) -> List<Line> {
  separator = csv.guess_separator(text)
  repaired =
    csv.repair(text, separator, csv.Leniency { quotes: :allow_bare, trim_around_quotes: true })
  var reader = csv.reader(repaired, separator), lines = List<Line>()
  while reader.next() {
    if reader.row.all(cell => cell.is_blank()) { continue }
    lines.push(Line { number: reader.line, cells: reader.row })
  }

  lines
}

// Returns the columns, and the position of the first line of readings.
fn find_columns(lines: [Line]) -> (Columns, Size)? {
  first = try lines.first()
  if first.cells.size == 3
      and DateOrder.all.any(order => columns.date(first.cells[0], order) is not none) {
    return (unnamed_columns(lines), 0)
  }

  // Some services put a few lines about the station above the header.
  for position, line in lines {
    if columns.from_header(line.cells) is some(layout) { return (layout, position + 1) }
  }

  none
}

// With no header, the high is whichever column is usually the larger.
fn unnamed_columns(lines: [Line]) -> Columns {
  low_first = Columns { date: 0, low: 1, high: 2, count: 3 }
  reversed = lines.count(line => {
    row = row_of(line, low_first, :day_first)
    row.low is some(low) and row.high is some(high) and low > high
  })

  if 2 * reversed > lines.size { Columns { ..low_first, low: 2, high: 1 } } else { low_first }
}

fn row_of(line: Line, layout: Columns, order: DateOrder) -> Row {
  Row {
    line: line.number,
    date: columns.date(line.cells.get(layout.date) else "", order),
    low: columns.number(line.cells.get(layout.low) else ""),
    high: columns.number(line.cells.get(layout.high) else ""),
    has_extra_cells: line.cells[min(layout.count, line.cells.size)..].any(
      cell => not cell.is_blank()
    ),
  }
}

fn dated_count(rows: [Row]) -> Int { rows.count(row => row.date is not none) }

const days_in_a_year = 365

// `shown` is the scale that the page is showing.
pub fn Sheet.likely_scale(self, shown: Scale) -> Scale {
  if @names is some(names) and names.scale() is some(stated) { return stated }

  // Wherever anything grows, plenty of days pass 50 °F and hardly any pass 50 °C.
  highs = @rows
    .filter_map(row => if row.date is none { none } else { row.high })
    .filter(high => Scale.all.any(scale => scale.temperature(high) is not none))
  if 20 * highs.count(high => high > 50.0) > highs.size { return :fahrenheit }

  // Less than a year may be all winter, whose days in °F look like °C.
  if highs.size < days_in_a_year { shown } else { :celsius }
}

pub table Flaw | description: Str {
  no_date      | "has no date that can be read"
  extra_cells  | "has more cells than there are columns"
  no_reading   | "lacks a believable low or high"
  reversed     | "has a low above its high"
  conflict     | "gives a second, different reading for its date"
}

pub data Skipped { key line: Int, flaw: Flaw }
pub data Findings { readings: Map<time.Date, Reading>, skipped: List<Skipped> }

pub fn Sheet.findings(self, scale: Scale) -> Findings {
  // Nothing is filled in or guessed at: each reading is one that a line gave for that date.
  claim every date, reading in result.readings {
    @rows.any(row => gives(row, scale, date, reading))
  }

  // A reading that a line gives is used, unless another line disagrees, and then neither is.
  claim every row in @rows {
    if row.measurement(scale) returns (date, reading) {
      result.readings.get(date)
        == if is_disputed(@rows, scale, date, reading) { none } else { some(reading) }
    }
  }

  // One line can't hide another's frost: no night is milder than a low that's given for it.
  claim every row in @rows {
    if row.date is some(date)
        and row.low is some(degrees)
        and scale.temperature(degrees) is some(low)
        and result.readings.get(date) is some(used) {
      used.low <= low
    }
  }

  // Nothing is dropped without a word: a line that gives no whole reading is listed.
  claim every row in @rows {
    row.measurement(scale) returns _ or result.skipped.any(it => it.line == row.line)
  }

  firsts = first_readings(@rows, scale)
  var readings = copy firsts, skipped = List<Skipped>()
  for at, row in @rows {
    invariant every date: time.Date {
      readings.get(date)
        == if firsts.get(date) is some(first) and is_disputed(@rows[..at], scale, date, first) {
          none
        } else {
          firsts.get(date)
        }
    }

    if row.date is some(date) and firsts.get(date) is some(first) and row.differs(scale, first) {
      skipped.push(Skipped { line: row.line, flaw: :conflict })
      _ = readings.swap_remove(date)
    } else {
      _ = row.measurement(scale) catch flaw { skipped.push(Skipped { line: row.line, flaw }) }
    }
  }

  Findings { readings, skipped }
}

// A record with this file's readings added. The file can dispute the record, as one of its lines
// can dispute another.
pub fn Sheet.added_to(
  self,
  record: Map<time.Date, Reading>,
  scale: Scale,
) -> Map<time.Date, Reading> {
  // A reading that she had is kept, unless a line disagrees, and then its date has none.
  claim every date, hers in record {
    result.get(date) == if is_disputed(@rows, scale, date, hers) { none } else { some(hers) }
  }

  // Any other date has just what the file would give it alone.
  claim every date: time.Date {
    if not record.has(date) { result.get(date) == @findings(scale).readings.get(date) }
  }

  // Adding can't hide a frost, whether it's in her record or on a line of the file.
  claim every date, used in result {
    if record.get(date) is some(hers) { used.low <= hers.low }
  }

  claim every row in @rows {
    if row.date is some(date)
        and row.low is some(degrees)
        and scale.temperature(degrees) is some(low)
        and result.get(date) is some(used) {
      used.low <= low
    }
  }

  alone = @findings(scale).readings
  var readings = copy alone
  for date, hers in record {
    invariant every other: time.Date {
      readings.get(other)
        == if record.has(other) and not _rest.has(other) {
          record.get(other)
        } else {
          alone.get(other)
        }
    }

    readings[date] = hers
  }

  for at, row in @rows {
    invariant every date: time.Date {
      readings.get(date)
        == if record.get(date) is some(hers) {
          if is_disputed(@rows[..at], scale, date, hers) { none } else { some(hers) }
        } else {
          alone.get(date)
        }
    }

    if row.date is some(date) and record.get(date) is some(hers) and row.differs(scale, hers) {
      _ = readings.swap_remove(date)
    }
  }

  readings
}

// Her record once she has given these files, one after another.
spec fn record_after(files: [(Sheet, Scale)]) -> Map<time.Date, Reading> {
  (file, scale) = files.last() else return Map()
  file.added_to(record_after(files[..files.size - 1]), scale)
}

// However many files she adds, no night is milder than a believable low that any of them gave.
pub proof fn no_add_hides_a_frost(files: [(Sheet, Scale)]) {
  claim every (file, scale) in files {
    every row in file.rows {
      if row.date is some(date)
          and row.low is some(degrees)
          and scale.temperature(degrees) is some(low)
          and record_after(files).get(date) is some(used) {
        used.low <= low
      }
    }
  }

  if not files.is_empty() { no_add_hides_a_frost(files[..files.size - 1]) }
}

// The first whole reading that's given for each date.
fn first_readings(rows: [Row], scale: Scale) -> Map<time.Date, Reading> {
  claim every date, reading in result { rows.any(row => gives(row, scale, date, reading)) }
  claim every row in rows {
    if row.measurement(scale) returns (date, _) { result.has(date) }
  }

  var readings = Map<time.Date, Reading>()
  for row in rows {
    (date, reading) = row.measurement(scale) catch _ { continue }
    if not readings.has(date) { readings[date] = reading }
  }

  readings
}

// Even half of a reading can differ. A blank or a mark for no reading can't.
fn Row.differs(self, scale: Scale, reading: Reading) -> Bool {
  is_other(@low, scale, reading.low) or is_other(@high, scale, reading.high)
}

fn is_other(cell: F64?, scale: Scale, expected: Temperature) -> Bool {
  cell is some(degrees) and scale.temperature(degrees) is some(found) and found != expected
}

// Whether a line says, beyond doubt, that this was the reading on that date.
spec fn gives(row: Row, scale: Scale, date: time.Date, reading: Reading) -> Bool {
  row.date == date
    and not row.has_extra_cells
    and row.low is some(low)
    and scale.temperature(low) == reading.low
    and row.high is some(high)
    and scale.temperature(high) == reading.high
}

// Whether some line, whole or not, gives that date another low or another high.
spec fn is_disputed(rows: [Row], scale: Scale, date: time.Date, reading: Reading) -> Bool {
  any row in rows {
    row.date == date and any other: Temperature {
      (other != reading.low and row.low is some(low) and scale.temperature(low) == other)
        or (other != reading.high and row.high is some(high) and scale.temperature(high) == other)
    }
  }
}

fn Row.measurement(self, scale: Scale) -> (time.Date, Reading) {
  claim if succeeds { gives(self, scale, result.0, result.1) }
  claim every date: time.Date {
    every reading: Reading {
      if gives(self, scale, date, reading) { succeeds }
    }
  }

  // A stray comma, as in "-1,5", would move every number after it into the wrong column.
  if @has_extra_cells { fail Flaw.extra_cells }
  date = @date else fail Flaw.no_date
  low = scale.temperature(@low else fail Flaw.no_reading) else fail Flaw.no_reading
  high = scale.temperature(@high else fail Flaw.no_reading) else fail Flaw.no_reading
  if low > high { fail Flaw.reversed }
  (date, Reading { low, high })
}

// Two decimal places tell every Temperature apart, so the text reads back exactly.
pub fn write(readings: Map<time.Date, Reading>, scale: Scale) -> Text {
  var out = csv.Writer.for_programs(',')
  out.write_row(["date", "low {scale.symbol}", "high {scale.symbol}"])
  for date, reading in readings {
    (low, high) = (scale.degrees(reading.low), scale.degrees(reading.high))
    out.write_row(["{date}", low.to_fixed(2), high.to_fixed(2)])
  }

  out.take_text()
}
