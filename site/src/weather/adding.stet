// Proves that no run of adds hides a frost, from what sheet.stet claims of one file and
// record.stet of one add. Nothing here runs.
import time
import ../rules/history { Reading }
import ../rules/units { Scale }
import ./record { Record }
import ./sheet { Sheet, is_disputed }

// However many files she adds to her first, a night that she hasn't corrected is no milder than a
// believable low that any of them gave for it.
pub proof fn no_add_hides_a_frost(files: [(Sheet, Scale)], records: [Record], date: time.Date) {
  require are_given_in_turn(files, records, date)
  claim every (file, scale) in files {
    every row in file.rows {
      if row.date == date
          and row.low is some(degrees)
          and scale.temperature(degrees) is some(low)
          and records[files.size - 1].readings.get(date) is some(used) {
        used.low <= low
      }
    }
  }

  if records[files.size - 1].readings.get(date) is some(used) {
    no_file_is_forgotten(files, records, date, used)
  }
}

// `records` are what she has after each file. Each later file is added, or corrects other dates.
spec fn are_given_in_turn(files: [(Sheet, Scale)], records: [Record], date: time.Date) -> Bool {
  records.size == files.size > 0 and every at in 0..files.size {
    (file, scale) = files[at]
    file.record(scale) returns _
      and if at == 0 {
        identical(records[0], file.record(scale))
      } else {
        follows(records[at], records[at - 1], file.record(scale), date)
      }
  }
}

spec fn follows(after: Record, hers: Record, offered: Record, date: time.Date) -> Bool {
  hers.joined(offered) returns _
    and (identical(after, hers.joined(offered))
      or (hers.corrections(offered) returns _
        and not hers.corrections(offered).has(date)
        and hers.corrected_by(offered) returns _
        and identical(after, hers.corrected_by(offered))))
}

proof fn no_file_is_forgotten(
  files: [(Sheet, Scale)],
  records: [Record],
  date: time.Date,
  reading: Reading,
) {
  require are_given_in_turn(files, records, date)
  require records[files.size - 1].given_on(date).allows(reading)
  claim every (file, scale) in files { not is_disputed(file.rows, scale, date, reading) }

  if files.size > 1 {
    no_file_is_forgotten(files[..files.size - 1], records[..files.size - 1], date, reading)
  }
}
