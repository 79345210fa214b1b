// The weather of past years, and which of those years can be counted.
import time
import ./calendar { Calendar, Day, Year, year_length }
import ./units { Temperature }

pub data Reading { low: Temperature, high: Temperature } where low <= high

// `no_such_day` is 29 February in a year that has none.
pub type Weather = measured(Reading) | missing | no_such_day

pub data Season { key year: Year, days: List<Weather> } where days.size == year_length

pub fn Season.missing_days(self) -> Int { @days.count(weather => weather == :missing) }

// For charts alone. A year with no 29 February repeats the day before, or it would look like a
// thaw.
pub fn Season.drawn_on(self, day: Day) -> Weather {
  @days[if day > 0 and @days[day] == :no_such_day { day - 1 } else { day }]
}

// Every count that the page shows is taken over `counted`. Other files can't write it, so a year
// with a missing reading can't get into either number, and a complete one can't be dropped.
pub type History {
  pub readonly calendar: Calendar,
  pub readonly seasons: List<Season>,
  pub readonly counted: List<Season>,
}
  claim @counted == @seasons.filter(season => not season.days.has(:missing))

pub fn History.new(calendar: Calendar, take seasons: List<Season>) -> History {
  claim result.calendar == calendar and result.seasons == seasons

  counted = seasons.filter(season => not season.days.has(:missing))
  History { calendar, seasons, counted }
}

pub fn History.left_out(self) -> List<Season> {
  // Every season that isn't counted is owned up to.
  claim is_permutation(@counted + result, @seasons)

  @seasons.filter(season => season.days.has(:missing))
}

// Sorts readings into the growing years that they fall in, from the earliest to the latest.
pub fn from_readings(readings: Map<time.Date, Reading>) -> History {
  claim (result.calendar == :southern) == is_january_warmer(readings)

  // In a season that's counted, every date has a reading, and it's the one that was given.
  claim every season in result.counted { has_every_reading(season, result.calendar, readings) }

  // A year is counted once if all of its dates have readings, and otherwise not at all.
  claim every year: Year {
    result.counted.count(season => season.year == year)
      == Int(is_complete(readings, result.calendar, year))
  }

  // No reading is lost, even from a year that's left out, and none is made up.
  claim every date, _ in readings {
    result.seasons.any(season => season.year == result.calendar.year_of(date))
  }

  claim every season in result.seasons { is_as_given(season, result.calendar, readings) }

  // The seasons are in order, and no year has two.
  claim every i in 1..result.seasons.size { result.seasons[i - 1].year < result.seasons[i].year }

  calendar = calendar_for(readings)
  years = Set.of(readings.keys().map(date => calendar.year_of(date)))
  var seasons = List<Season>()
  for year in years {
    invariant every season in seasons {
      season.days.has(:missing) or has_every_reading(season, calendar, readings)
    }

    invariant every season in seasons {
      is_as_given(season, calendar, readings)
        and season.days.has(:missing) != is_complete(readings, calendar, season.year)
    }

    invariant every other: Year {
      seasons.count(season => season.year == other)
        == Int(years.has(other) and not _rest.has(other))
    }

    seasons.push(season_of(readings, calendar, year))
  }

  seasons.sort_by(season => season.year)
  past = History(calendar, seasons)
  prove every year: Year {
    past.counted.count(season => season.year == year) == Int(is_complete(readings, calendar, year))
  } by {
    prove past.seasons.count(season => season.year == year) == Int(years.has(year))
    prove if is_complete(readings, calendar, year) {
      calendar.date(year, 0) is some(first) and readings.has(first) and years.has(year)
    }

    count_of_year(past.seasons, year, is_complete(readings, calendar, year))
  }

  past
}

// Leaving out the seasons with gaps keeps all of a complete year's, and none of another's.
proof fn count_of_year(seasons: [Season], year: Int, is_whole: Bool) {
  require every season in seasons {
    if season.year == year { season.days.has(:missing) != is_whole }
  }

  claim seasons.filter(season => not season.days.has(:missing)).count(season => season.year == year)
    == if is_whole { seasons.count(season => season.year == year) } else { 0 }
}

spec fn is_complete(readings: Map<time.Date, Reading>, calendar: Calendar, year: Int) -> Bool {
  calendar.is_in_range(year) and every date: time.Date {
    if calendar.year_of(date) == year { readings.has(date) }
  }
}

// Each date of the season holds its reading, and is marked as missing just when it has none.
spec fn is_as_given(season: Season, calendar: Calendar, readings: Map<time.Date, Reading>) -> Bool {
  every date: time.Date {
    if calendar.year_of(date) == season.year {
      season.days[calendar.day_of(date)]
        == if readings.get(date) is some(reading) { :measured(reading) } else { :missing }
    }
  }
}

spec fn has_every_reading(
  season: Season,
  calendar: Calendar,
  readings: Map<time.Date, Reading>,
) -> Bool {
  every day in 0..year_length {
    if calendar.date(season.year, day) is some(date) {
      readings.get(date) is some(reading) and season.days[day] == :measured(reading)
    } else {
      // Only 29 February may be without a date, and then it brings neither warmth nor frost.
      day == calendar.leap_day and season.days[day] == :no_such_day
    }
  }
}

fn season_of(readings: Map<time.Date, Reading>, calendar: Calendar, year: Year) -> Season {
  claim result.days.has(:missing) or has_every_reading(result, calendar, readings)
  claim result.year == year and is_as_given(result, calendar, readings)
  claim result.days.has(:missing) != is_complete(readings, calendar, year)

  Season {
    year,
    days: List.filled_by(year_length, day => weather_on(readings, calendar, year, day)),
  }
}

fn weather_on(
  readings: Map<time.Date, Reading>,
  calendar: Calendar,
  year: Year,
  day: Day,
) -> Weather {
  date = calendar.date(year, day) else {
    return if day == calendar.leap_day { :no_such_day } else { :missing }
  }

  :measured(readings.get(date) else return :missing)
}

// Where January is warmer than July, a summer would be cut in two by the new year.
fn calendar_for(readings: Map<time.Date, Reading>) -> Calendar {
  claim (result == :southern) == is_january_warmer(readings)

  january = mean_in(readings, 1) else return :northern
  july = mean_in(readings, 7) else return :northern
  if january > july { :southern } else { :northern }
}

spec fn is_january_warmer(readings: Map<time.Date, Reading>) -> Bool {
  mean_of(readings, 1) is some(january) and mean_of(readings, 7) is some(july) and january > july
}

// The mean of all of a month's lows and highs, in whole steps.
spec fn mean_of(readings: Map<time.Date, Reading>, month: Int) -> Int? {
  entries = readings.entry_list()
  days = entries.count(it => it.key.month == month)
  total = entries.sum(it => if it.key.month == month { it.value.low + it.value.high } else { 0 })
  if days == 0 { none } else { total / (2 * days) }
}

fn mean_in(readings: Map<time.Date, Reading>, month: time.Month) -> Int? {
  claim result == mean_of(readings, month)

  var total = 0, count = 0
  for date, reading in readings {
    spec done = readings.entry_list()[..readings.size - _rest.size()]

    invariant count == 2 * done.count(it => it.key.month == month)
    invariant total
      == done.sum(it => if it.key.month == month { it.value.low + it.value.high } else { 0 })

    if date.month != month { continue }
    total += reading.low + reading.high
    count += 2
  }

  if count == 0 { none } else { total / count }
}

// For each night of the year, the number of counted seasons in which it fell to freezing.
pub fn History.frosts_by_day(self) -> List<Int> {
  claim result.size == year_length
  claim every day in 0..year_length {
    if @counted.all(season => season.days[day] != :no_such_day) {
      result[day]
        == @counted.count(season => season.days[day] is :measured(reading) and reading.low <= 0)
    }
  }

  List.filled_by(year_length, day => {
    @counted.count(season => season.drawn_on(day) is :measured(reading) and reading.low <= 0)
  })
}
