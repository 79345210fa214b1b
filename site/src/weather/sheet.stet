// Judges a file's rows. A day whose reading is in any doubt is left missing, and never guessed at,
// since the guess could hide a frost. The proofs begin here: parsing/ makes the rows, and is only
// tested.
import time
import ../rules/history { Reading }
import ../rules/units { Scale, Temperature }
import ./record { Given, Record }

// What could be read on one line of the file.
pub data Row {
  line: Int,
  date: time.Date?,
  low: F64?,
  high: F64?,
  has_extra_cells: Bool,
  is_above_header: Bool = false,
}

pub fn Row.has_number(self) -> Bool { @low is not none or @high is not none }

// A file's numbers, before it's known which scale they're on.
pub data Sheet { rows: List<Row> }

pub table Flaw | description: Str {
  no_date      | "has no date that can be read"
  above_header | "is above the header"
  extra_cells  | "has more cells than there are columns"
  no_reading   | "lacks a believable low or high"
  reversed     | "has a low above its high"
  conflict     | "gives a second, different reading for its date"
}

pub data Skipped { key line: Int, flaw: Flaw }
pub data Findings { readings: Map<time.Date, Reading>, skipped: List<Skipped> }

pub fn Sheet.findings(self, scale: Scale) -> Findings {
  // Nothing is filled in or guessed at: each reading is one that a line gave for that date.
  claim every date, reading in result.readings {
    @rows.any(row => gives(row, scale, date, reading))
  }

  // A reading that a line gives is used, unless another line disagrees, and then neither is.
  claim every row in @rows {
    if row.measurement(scale) returns (date, reading) {
      result.readings.get(date)
        == if is_disputed(@rows, scale, date, reading) { none } else { some(reading) }
    }
  }

  // One line can't hide another's frost: no night is milder than a low that's given for it.
  claim every row in @rows {
    if row.date is some(date)
        and row.low is some(degrees)
        and scale.temperature(degrees) is some(low)
        and result.readings.get(date) is some(used) {
      used.low <= low
    }
  }

  // Nothing is dropped without a word: a line that gives no whole reading is listed.
  claim every row in @rows {
    row.measurement(scale) returns _ or result.skipped.any(it => it.line == row.line)
  }

  firsts = first_readings(@rows, scale)
  var readings = copy firsts, skipped = List<Skipped>()
  for at, row in @rows {
    invariant every date: time.Date {
      readings.get(date)
        == if firsts.get(date) is some(first) and is_disputed(@rows[..at], scale, date, first) {
          none
        } else {
          firsts.get(date)
        }
    }

    if row.date is some(date)
        and firsts.get(date) is some(first)
        and not row.given(scale).allows(first) {
      skipped.push(Skipped { line: row.line, flaw: :conflict })
      _ = readings.swap_remove(date)
    } else {
      _ = row.measurement(scale) catch flaw { skipped.push(Skipped { line: row.line, flaw }) }
    }
  }

  Findings { readings, skipped }
}

// The file's readings, along with what its lines say of the dates that have none.
pub fn Sheet.record(self, scale: Scale) -> Record {
  claim result.readings == @findings(scale).readings

  // It can tell whether any line disagrees with a reading, even a line that was skipped.
  claim every date: time.Date {
    every reading: Reading {
      result.given_on(date).allows(reading) == not is_disputed(@rows, scale, date, reading)
    }
  }

  readings = @findings(scale).readings
  var unsettled = Map<time.Date, Given>()
  for at, row in @rows {
    invariant every date: time.Date {
      every reading: Reading {
        readings.has(date)
          or (unsettled.get(date) else Given {}).allows(reading)
            == not is_disputed(@rows[..at], scale, date, reading)
      }
    }

    date = row.date else continue
    if readings.has(date) { continue }
    given = row.given(scale)
    if given != Given {} {
      unsettled[date] = given.joined(unsettled.get(date) else Given {})
    }
  }

  Record { readings, unsettled }
}

// The first whole reading that's given for each date.
fn first_readings(rows: [Row], scale: Scale) -> Map<time.Date, Reading> {
  claim every date, reading in result { rows.any(row => gives(row, scale, date, reading)) }
  claim every row in rows {
    if row.measurement(scale) returns (date, _) { result.has(date) }
  }

  var readings = Map<time.Date, Reading>()
  for row in rows {
    (date, reading) = row.measurement(scale) catch _ { continue }
    if not readings.has(date) { readings[date] = reading }
  }

  readings
}

// Even half of a reading counts. A blank or a mark for no reading says nothing.
fn Row.given(self, scale: Scale) -> Given {
  Given.of(believable(@low, scale), believable(@high, scale))
}

fn believable(cell: F64?, scale: Scale) -> Temperature? { scale.temperature(try cell) }

// Whether a line says, beyond doubt, that this was the reading on that date.
spec fn gives(row: Row, scale: Scale, date: time.Date, reading: Reading) -> Bool {
  row.date == date
    and not row.has_extra_cells
    and not row.is_above_header
    and row.low is some(low)
    and scale.temperature(low) == reading.low
    and row.high is some(high)
    and scale.temperature(high) == reading.high
}

// Whether some line, whole or not, gives that date another low or another high.
pub spec fn is_disputed(rows: [Row], scale: Scale, date: time.Date, reading: Reading) -> Bool {
  any row in rows {
    row.date == date and any other: Temperature {
      (other != reading.low and row.low is some(low) and scale.temperature(low) == other)
        or (other != reading.high and row.high is some(high) and scale.temperature(high) == other)
    }
  }
}

fn Row.measurement(self, scale: Scale) -> (time.Date, Reading) {
  claim if succeeds { gives(self, scale, result.0, result.1) }
  claim every date: time.Date {
    every reading: Reading {
      if gives(self, scale, date, reading) { succeeds }
    }
  }

  if @is_above_header { fail Flaw.above_header }

  // A stray comma, as in "-1,5", would move every number after it into the wrong column.
  if @has_extra_cells { fail Flaw.extra_cells }
  date = @date else fail Flaw.no_date
  low = scale.temperature(@low else fail Flaw.no_reading) else fail Flaw.no_reading
  high = scale.temperature(@high else fail Flaw.no_reading) else fail Flaw.no_reading
  if low > high { fail Flaw.reversed }
  (date, Reading { low, high })
}
