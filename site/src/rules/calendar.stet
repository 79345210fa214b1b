// The growing year, which runs from midwinter to midwinter.
import time

// Every year has a place for 29 February, so that a Day is the same date in all of them.
pub const year_length = 366

pub type Day = Int where 0 <= it < year_length

// A frost before this day is a late one from the spring, and any other is an early one from the
// autumn. It's in the middle of July, or of January in the south.
pub const high_summer: Day = 196

pub table Calendar | first_month: time.Month | leap_day: Day {
  northern         | 1                       | 59
  southern         | 7                       | 243
}

// A month's place in the growing year.
pub data Month { key number: time.Month, first: Int, length: Int }

const leap_year = 2000

pub fn Month.name(self) -> Str { time.month_names[@number - 1] }

pub fn Month.short_name(self) -> Str { @name().first_bytes(3) }

pub fn Month.initial(self) -> Str { @name().first_bytes(1) }

pub fn Calendar.months(self) -> List<Month> {
  var months = List<Month>(), first = 0
  for offset in 0..12 {
    number = (@first_month - 1 + offset) % 12 + 1
    length = time.days_in_month(leap_year, number)
    months.push(Month { number, first, length })
    first += length
  }

  months
}

// Returns the month that a day is in, and its day of that month.
fn Calendar.locate(self, day: Day) -> (Month, Int) {
  month = @months().last_where(it => it.first <= day) else panic("the first month starts at 0")
  (month, day - month.first + 1)
}

// The date of a day in the growing year that starts in `year`. It's none for 29 February, unless
// that year has one.
pub fn Calendar.date(self, year: Int, day: Day) -> time.Date? {
  (month, day_of_month) = @locate(day)
  calendar_year = if month.number < @first_month { year + 1 } else { year }
  time.Date.of(calendar_year, month.number, day_of_month)
}

// The year in which the growing year that holds `date` starts.
pub fn Calendar.year_of(self, date: time.Date) -> Int {
  if date.month < @first_month { date.year - 1 } else { date.year }
}

pub fn Calendar.year_name(self, year: Int) -> Text {
  match self {
    :northern => "{year}"
    :southern => "{year}–{((year + 1) % 100).zero_pad(2)}"
  }
}

pub fn Calendar.short_date(self, day: Day) -> Text {
  (month, day_of_month) = @locate(day)
  "{day_of_month} {month.short_name()}"
}

pub fn Calendar.long_date(self, day: Day) -> Text {
  (month, day_of_month) = @locate(day)
  "{day_of_month} {month.name()}"
}

pub fn nearest_day(position: Int) -> Day { position.clamp(0, year_length - 1) }
