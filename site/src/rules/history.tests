import ./units { celsius }

fn date(text: Str) -> time.Date { time.Date.parse(text) else panic("that's a date") }

// The same weather on each day, except that it's warmer in one month.
fn daily(first: Str, last: Str, warm_month: Int = 7) -> Map<time.Date, Reading> {
  Map.of(date(first).through(date(last)), day => {
    high = if day.month == warm_month { 25 } else { 15 }
    (day, Reading { low: celsius(5), high: celsius(high) })
  })
}

fn years(seasons: [Season]) -> List<Int> { seasons.map(season => season.year) }

test "a year that lacks a single day is left out, even in midwinter" {
  var readings = daily("2021-01-01", "2023-12-31")
  _ = readings.swap_remove(date("2022-12-31"))
  history = from_readings(readings)
  expect years(history.counted) == [2021, 2023]
  expect years(history.left_out()) == [2022]
  expect history.seasons.map(season => season.missing_days()) == [0, 1, 0]
}

test "only a leap year needs 29 February" {
  var readings = daily("2023-01-01", "2024-12-31")
  expect years(from_readings(readings).counted) == [2023, 2024]
  _ = readings.swap_remove(date("2024-02-29"))
  expect years(from_readings(readings).counted) == [2023]
}

test "readings may come in any order" {
  var readings = daily("2023-01-01", "2023-12-31")
  for day, reading in daily("2019-01-01", "2019-12-31") { readings[day] = reading }
  expect years(from_readings(readings).counted) == [2019, 2023]
}

test "a southern year runs from July to June, so the half years at each end are left out" {
  history = from_readings(daily("2021-01-01", "2023-12-31", warm_month: 1))
  expect history.calendar == :southern
  expect years(history.counted) == [2021, 2022]
  expect years(history.left_out()) == [2020, 2023]
}

test "no readings make no seasons" { expect from_readings(Map()).seasons.is_empty() }

test "the first and the last year of the calendar can't be complete in the south" {
  var readings = daily("0000-01-01", "0000-06-30", warm_month: 1)
  for day, reading in daily("9999-07-01", "9999-12-31", warm_month: 1) { readings[day] = reading }
  expect from_readings(readings).counted.is_empty()
}

test "a night of exactly 0 °C is a frost, and those of a year that's left out aren't counted" {
  var readings = daily("2022-01-01", "2023-12-30")
  for night in ["2022-01-02", "2023-01-03"] { readings[date(night)] = Reading { low: 0, high: 0 } }
  expect from_readings(readings).frosts_by_day()[..4] == [0, 1, 0, 0]
}

test "a year with no 29 February is drawn with the night before in its place" {
  var readings = daily("2023-01-01", "2024-12-31")
  for night in ["2023-02-28", "2024-02-28"] { readings[date(night)] = Reading { low: 0, high: 0 } }
  expect from_readings(readings).frosts_by_day()[57..61] == [0, 2, 1, 0]
}
