// Seasons that are simple enough to work out by hand.
import ./calendar { Day, year_length }
import ./growth { Needs }
import ./history { Reading, Season, Weather }
import ./units { Scale, celsius }

pub fn weather(low: Int, high: Int) -> Weather {
  :measured(Reading { low: celsius(low), high: celsius(high) })
}

// Each day gives ten degree-days above 10 °C, apart from the frosts, which fall to exactly 0 °C.
pub fn mild_season(year: Int, frosts: [Day] = []) -> Season {
  days = List.filled_by(year_length, day => if frosts.has(day) {
    weather(0, 30)
  } else {
    weather(15, 25)
  })

  Season { year, days }
}

// A tender plant that takes this many days in a mild season.
pub fn tender(days: u8) -> Needs {
  Needs { base: celsius(10), total: Scale.celsius.warmth(10 * u16(days)), killed_at: celsius(0) }
}
