// Makes a Sheet of a CSV file's text. This folder is only tested, and the proofs begin with the
// Sheet that it makes.
import ../../rules/units { Scale }
import ../sheet { Row, Sheet }
import ./cells { DateOrder }
import ./columns { Columns, Names, find_columns, header_of, is_called_date }
import ./lines { Line, lines_of }
import ./rows { Body, body_of, rows_above_header }
import ./scale_guess { guess_scale }
import ./unreadable { Unreadable }

// A sheet, and what a grower is told of how it was read. A file with no header has no names.
pub data Parsed { sheet: Sheet, names: Names?, is_order_guessed: Bool }

// `shown` is the scale that the page is showing.
pub fn Parsed.likely_scale(self, shown: Scale) -> Scale {
  @names?.scale else guess_scale(@sheet.rows, shown)
}

// Fails if the file as a whole is in doubt. A bad line still makes a row, for the Sheet to judge.
pub fn parse(text: Str) -> Parsed fails Unreadable {
  lines = lines_of(text)
  (columns, start) = find_columns(lines)
  Body { rows, order, is_order_guessed } = body_of(lines[start..], columns)
  check_dates(lines[start..], rows, columns, order)

  above = rows_above_header(lines[..start], columns, order)
  first_row = above.size
  parsed = Parsed { sheet: Sheet { rows: above + rows }, names: columns.names, is_order_guessed }
  check_later_headers(lines[start..], parsed.sheet.rows[first_row..], columns, parsed)
  parsed
}

// Some row has to have a date, and the other columns that could be the date have to agree.
fn check_dates(lines: [Line], rows: [Row], columns: Columns, order: DateOrder) fails Unreadable {
  if rows.all(row => row.date is none) { fail Unreadable.no_dates }

  for position in columns.other_dates {
    for at, line in lines {
      date = rows[at].date else continue
      if line.date(position, order) is some(other) and other != date { fail Unreadable.many_dates }
    }
  }
}

// Files that were joined end to end keep their headers. Each header that has rows below it has to
// name the same columns as the first, and any scale that it states has to be the whole file's.
fn check_later_headers(lines: [Line], rows: [Row], columns: Columns, parsed: Parsed)
    fails Unreadable {
  var stated = Set<Scale>()
  last_dated = rows.find_last_where(row => row.date is not none) else 0
  for at, row in rows[..last_dated] {
    if row.date is not none or row.has_number() { continue }
    if header_of(lines[at..]) is some((later, _)) {
      if (later.low, later.high) != (columns.low, columns.high) { fail Unreadable.two_headers }
      if later.names?.scale is some(scale) { stated.add(scale) }
    } else if is_called_date(lines[at].cell(columns.date)) {
      // It's a header of other things, such as "date,rain,sun".
      fail Unreadable.two_headers
    }
  }

  // A guess can turn on the scale that the page is showing, so both are tried.
  if stated.any(scale => Scale.all.any(shown => parsed.likely_scale(shown) != scale)) {
    fail Unreadable.two_headers
  }
}
