// Turns lines into rows of a date and two numbers, once the columns are known.
import ../sheet { Row }
import ./cells { DateOrder }
import ./columns { Columns }
import ./lines { Line }

// A row for each line below the header, and the order that their dates were read in.
pub data Body { rows: List<Row>, order: DateOrder, is_order_guessed: Bool }

// A whole year has days past the 12th, which only make dates in one of the two orders. A few rows
// may have none.
pub fn body_of(lines: [Line], columns: Columns) -> Body {
  by_day = lines.map(line => row_of(line, columns, :day_first))
  by_month = lines.map(line => row_of(line, columns, :month_first))
  if dated_count(by_month) > dated_count(by_day) {
    return Body { rows: by_month, order: :month_first, is_order_guessed: false }
  }

  is_order_guessed = dated_count(by_month) == dated_count(by_day)
    and by_month.map(row => row.date) != by_day.map(row => row.date)
  Body { rows: by_day, order: :day_first, is_order_guessed }
}

fn dated_count(rows: [Row]) -> Int { rows.count(row => row.date is not none) }

// Most lines above a header are titles. One with a date and a number may be a frost, so it's kept.
pub fn rows_above_header(lines: [Line], columns: Columns, order: DateOrder) -> List<Row> {
  lines
    .map(line => Row { ..row_of(line, columns, order), is_above_header: true })
    .filter(row => row.date is not none and row.has_number())
}

fn row_of(line: Line, columns: Columns, order: DateOrder) -> Row {
  extra_cells = line.cells[min(columns.count, line.cells.size)..]
  Row {
    line: line.number,
    date: line.date(columns.date, order),
    low: line.degrees(columns.low),
    high: line.degrees(columns.high),
    has_extra_cells: extra_cells.any(cell => not cell.is_blank()),
  }
}
