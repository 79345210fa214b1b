// Cuts a file's text into lines of cells, and leaves out those that are blank.
import csv
import time
import ./cells { DateOrder }
import ./unreadable { Unreadable }

// `number` counts from 1, as her editor would.
pub data Line { number: Int, cells: List<Text> }

const cell_marks = ascii_set(",;\t|\"")

pub fn lines_of(text: Str) -> List<Line> {
  read_lines(text, separator_of(text)) catch _ { fail Unreadable.not_csv }
}

// A first line that's cut short says nothing of the separator, and would spoil the guess.
fn separator_of(text: Str) -> u8 {
  first_mark = text.bytes.find_in(cell_marks) else 0
  start = text.bytes[..first_mark].find_last('\n').map(at => at + 1) else 0
  csv.guess_separator(text[start..])
}

fn read_lines(text: Str, separator: u8) -> List<Line> {
  repaired =
    csv.repair(text, separator, csv.Leniency { quotes: :allow_bare, trim_around_quotes: true })
  var reader = csv.reader(repaired, separator), lines = List<Line>()
  while reader.next() {
    if reader.row.all(cell => cell.is_blank()) { continue }
    lines.push(Line { number: reader.line, cells: reader.row })
  }

  lines
}

// A line that's cut short is blank in its last columns.
pub fn Line.cell(self, position: Size) -> Str { @cells.get(position) else "" }

pub fn Line.degrees(self, position: Size) -> F64? { cells.number(@cell(position)) }

pub fn Line.date(self, position: Size, order: DateOrder) -> time.Date? {
  cells.date(@cell(position), order)
}

pub fn Line.is_dated(self, position: Size) -> Bool {
  DateOrder.all.any(order => @date(position, order) is not none)
}
