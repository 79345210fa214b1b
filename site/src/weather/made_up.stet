// Twenty made-up years for each of three places. They're the same on every visit.
import random
import time
import ../rules/history { Reading }
import ../rules/units { Scale, Temperature }

// The figures are in °C: the year's mean, how far summer and winter are from it, and the usual
// difference between a day's low and its high.
pub table Place | label: Str            | seed: Int | mean: F64 | swing: F64 | daily_range: F64 {
  valley        | "A cool valley"       | 11        | 8.4       | 10.4       | 11.5
  upland        | "A high frost hollow" | 5         | 7.5       | 10.2       | 12.5
  plain         | "A warm river plain"  | 3         | 10.6      | 10.8       | 11.0
}

const first_year = 2007
const last_year = 2026
const coldest_day = 20.0
const full_turn = 6.283185307179586

// Even a made-up thermometer breaks now and then, which shows what becomes of such a year.
fn is_lost(date: time.Date) -> Bool {
  (date.year == 2012 and date.month == 6 and date.day >= 9)
    or (date.year == 2019 and date.month == 9 and 14 <= date.day <= 16)
}

pub fn Place.readings(self) -> Map<time.Date, Reading> {
  var rng = random.new(@seed), readings = Map<time.Date, Reading>()

  // Both of these drift, so that cold nights and clear skies come in spells.
  var spell = 0.0, clearness = 0.0
  for year in first_year..=last_year {
    year_offset = 0.7 * rng.normal()
    for date in dates_in(year) {
      spell = 0.75 * spell + 1.7 * rng.normal()
      clearness = 0.5 * clearness + 0.2 * rng.normal()
      mean = @usual_mean(date) + year_offset + spell
      half_range = @daily_range * (1.0 + clearness).clamp(0.3, 1.6) / 2.0
      if is_lost(date) { continue }
      readings[date] = Reading {
        low: to_tenth(mean - half_range),
        high: to_tenth(mean + half_range),
      }
    }
  }

  readings
}

fn Place.usual_mean(self, date: time.Date) -> F64 {
  @mean - @swing * (full_turn * (F64(date.day_of_year()) - coldest_day) / 365.25).cos()
}

fn dates_in(year: time.Year) -> List<time.Date> {
  time.Date { year, month: 1, day: 1 }.through(time.Date { year, month: 12, day: 31 })
}

fn to_tenth(degrees: F64) -> Temperature {
  Scale.celsius.temperature((degrees * 10.0).round() / 10.0) else panic("made-up weather is mild")
}
