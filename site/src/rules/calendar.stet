// The growing year, which runs from midwinter to midwinter.
import json { Json }
import time

// Every year has a place for 29 February, so that a Day is the same date in all of them.
pub const year_length = 366

pub type Day = Int where 0 <= it < year_length

// The year in which a growing year starts. In the south, the earliest dates are in the one before.
pub type Year = Int where -1 <= it <= 9999

// A frost before this day is a late one from the spring, and any other is an early one from the
// autumn. It's in the middle of July, or of January in the south.
pub const high_summer: Day = 196

pub table Calendar | first_month: time.Month | leap_day: Day {
  northern         | 1                       | 59
  southern         | 7                       | 243
}

// A month's place in the growing year.
pub data Month { key number: time.Month, first: Int, length: Int }

const leap_year = 2000

// A date with no year. Unlike a Day, it means the same in both hemispheres.
pub data MonthDay { month: time.Month, day: Int }
  where 1 <= day <= time.days_in_month(leap_year, month)

pub MonthDay is Json

pub fn MonthDay.checked(month: time.Month, day: Int) -> MonthDay? {
  if 1 <= day <= time.days_in_month(leap_year, month) { MonthDay { month, day } } else { none }
}

pub fn Month.name(self) -> Str { time.month_names[@number - 1] }

pub fn Month.short_name(self) -> Str { @name().first_bytes(3) }

pub fn Month.initial(self) -> Str { @name().first_bytes(1) }

// The days before each month in a year that has 29 February.
spec fn days_before(month: Int) -> Int {
  match month {
    1 => 0
    2 => 31
    3 => 60
    4 => 91
    5 => 121
    6 => 152
    7 => 182
    8 => 213
    9 => 244
    10 => 274
    11 => 305
    12 => 335
    else => year_length
  }
}

spec fn Calendar.start_of(self, month: Int) -> Int {
  start = days_before(month) - days_before(@first_month)
  if month < @first_month { start + year_length } else { start }
}

// A date's place in its growing year.
pub spec fn Calendar.day_of(self, date: time.Date) -> Int { @start_of(date.month) + date.day - 1 }

pub fn Calendar.months(self) -> List<Month> {
  claim never panics
  claim result.size == 12
  claim every offset, month in result {
    month.number == (@first_month - 1 + offset) % 12 + 1
      and month.first == @start_of(month.number)
      and month.length == days_before(month.number + 1) - days_before(month.number)
  }

  var months = List<Month>(), first = 0
  for offset in 0..12 {
    number = (@first_month - 1 + offset) % 12 + 1
    length = time.days_in_month(leap_year, number)
    months.push(Month { number, first, length })
    first += length
  }

  months
}

// Returns the month that a day is in, and its day of that month.
fn Calendar.locate(self, day: Day) -> (Month, Int) {
  claim never panics
  claim @start_of(result.0.number) + result.1 - 1 == day
  claim 1 <= result.1 <= days_before(result.0.number + 1) - days_before(result.0.number)

  month = @months().last_where(it => it.first <= day) else panic("the first month starts at 0")
  (month, day - month.first + 1)
}

pub fn Calendar.month_day(self, day: Day) -> MonthDay {
  claim never panics
  claim @place_of(result) == day

  (month, day_of_month) = @locate(day)
  MonthDay { month: month.number, day: day_of_month }
}

pub fn Calendar.place_of(self, date: MonthDay) -> Day {
  claim never panics
  claim result == @start_of(date.month) + date.day - 1

  @months()[(date.month - @first_month + 12) % 12].first + date.day - 1
}

// 1 June stays 1 June, whichever month the year starts in.
pub proof fn dates_keep_their_names(calendar: Calendar, date: MonthDay) {
  claim calendar.month_day(calendar.place_of(date)) == date
}

// A day of the growing year, or of the one before it.
pub data JobDay { day: Day, is_year_before: Bool = false }

// The days from the start of the growing year, which are negative in the year before.
pub fn JobDay.position(self) -> Int {
  if @is_year_before { @day - year_length } else { @day }
}

// Counts in years of 365 days, taking 29 February as 1 March.
pub fn Calendar.count_back(self, from: Day, days: Int) -> JobDay {
  require 1 <= days <= 365
  claim never panics
  claim @days_into_year(@month_day(from)) - @days_into_year(@month_day(result.day))
    == if result.is_year_before { days - 365 } else { days }

  // The answer is earlier, and is a date that every year has.
  claim result.position() < from and @month_day(result.day) != MonthDay { month: 2, day: 29 }

  left = from - Int(from > @leap_day) - days
  common = left.floor_mod(365)
  JobDay { day: common + Int(common >= @leap_day), is_year_before: left < 0 }
}

// How far a date is into a growing year of 365 days.
spec fn Calendar.days_into_year(self, date: MonthDay) -> Int {
  since_january = days_before(date.month) - Int(date.month > 2) + date.day - 1
  if self == :northern { since_january } else { (since_january + 184) % 365 }
}

// The date of a day in the growing year that starts in `year`. It's none for 29 February, unless
// that year has one.
pub fn Calendar.date(self, year: Year, day: Day) -> time.Date? {
  claim never panics

  // Each date has one place in one growing year, and is found there.
  claim if result is some(date) { @year_of(date) == year and @day_of(date) == day }
  claim every date: time.Date {
    if @year_of(date) == year and @day_of(date) == day { result == some(date) }
  }

  claim if @is_in_range(year) {
    (result is none) == (day == @leap_day and not @has_leap_day(year))
  }

  (month, day_of_month) = @locate(day)
  calendar_year = if month.number < @first_month { year + 1 } else { year }
  time.Date.of(calendar_year, month.number, day_of_month)
}

// Whether all of a growing year falls in the years 0 to 9999, which a date can have.
pub spec fn Calendar.is_in_range(self, year: Int) -> Bool {
  0 <= year <= if self == :southern { 9998 } else { 9999 }
}

pub spec fn Calendar.has_leap_day(self, year: Int) -> Bool {
  february = if self == :southern { year + 1 } else { year }
  february % 4 == 0 and (february % 100 != 0 or february % 400 == 0)
}

// The year in which the growing year that holds `date` starts.
pub fn Calendar.year_of(self, date: time.Date) -> Year {
  claim result == if self == :southern and date.month <= 6 { date.year - 1 } else { date.year }

  if date.month < @first_month { date.year - 1 } else { date.year }
}

pub fn Calendar.year_name(self, year: Int) -> Text {
  match self {
    :northern => "{year}"
    :southern => "{year}–{((year + 1) % 100).zero_pad(2)}"
  }
}

pub fn Calendar.short_date(self, day: Day) -> Text {
  (month, day_of_month) = @locate(day)
  "{day_of_month} {month.short_name()}"
}

pub fn Calendar.long_date(self, day: Day) -> Text {
  (month, day_of_month) = @locate(day)
  "{day_of_month} {month.name()}"
}

pub fn nearest_day(position: Int) -> Day { position.clamp(0, year_length - 1) }
