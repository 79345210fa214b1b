// How one sowing turns out in one season.
import ./calendar { Day, high_summer, year_length }
import ./history { Reading, Season, Weather }
import ./units { Scale, Temperature, Warmth, celsius, steps_per_celsius }

// Heat above this doesn't make a plant grow any faster.
pub const ceiling: Temperature = 30 * steps_per_celsius

// A variety grows when it's warmer than `base`, ripens once it has gathered `total`, and dies on a
// night that falls to `killed_at`.
pub data Needs { base: Temperature, total: Warmth, killed_at: Temperature } where total > 0

// A day is worth as much as the mean of its low and its high is above the base.
pub fn Needs.warmth_on(self, weather: Weather) -> Warmth {
  claim if weather is :measured(reading) {
    result == max(0, rise(reading.low, @base) + rise(reading.high, @base))
  }

  // A day that never gets above the base gives nothing.
  claim if weather is :measured(reading) and reading.high <= @base { result == 0 }

  // No day gives more than it would have by staying at its high, or at the ceiling.
  claim if weather is :measured(reading) {
    result <= 2 * max(0, min(reading.high, ceiling) - @base)
  } else {
    result == 0
  }

  :measured(reading) = weather else return 0
  max(0, min(reading.low, ceiling) + min(reading.high, ceiling) - 2 * @base)
}

// How far a temperature is above the base, or below it, with heat past 30 °C ignored. It doesn't
// name `ceiling`, so that a slip there is caught too. The mean of two rises, in Warmth's half
// steps, is their sum.
spec fn rise(temperature: Temperature, base: Temperature) -> Int {
  if temperature > celsius(30) { celsius(30) - base } else { temperature - base }
}

// Ties the formula's units to those that a total is given in.
pub proof fn warmth_is_in_degree_days(needs: Needs, day: Reading, scale: Scale, degrees: u16) {
  require day.high <= celsius(30)
  require day.low + day.high == 2 * (needs.base + degrees * scale.steps)
  claim needs.warmth_on(:measured(day)) == scale.warmth(degrees)
}

// Warmer weather never makes a variety look worse, and so colder weather never flatters it.
pub proof fn warmer_is_never_worse(needs: Needs, cooler: Reading, warmer: Reading) {
  require cooler.low <= warmer.low and cooler.high <= warmer.high
  claim needs.warmth_on(:measured(cooler)) <= needs.warmth_on(:measured(warmer))
  claim if needs.is_killed_by(:measured(warmer)) { needs.is_killed_by(:measured(cooler)) }
}

pub fn Needs.is_killed_by(self, weather: Weather) -> Bool {
  weather is :measured(reading) and reading.low <= @killed_at
}

pub fn Needs.warmth_over(self, days: [Weather]) -> Int { days.sum(day => @warmth_on(day)) }

// The rule of the whole page: a season is a success only if the warmth total is reached before a
// frost that would kill. A frost comes at dawn, so one on the last day is in time to kill.
pub spec fn ripens(needs: Needs, season: Season, sown: Int) -> Bool {
  0 <= sown and any last in sown..year_length { is_ripe_by(needs, season, sown, last) }
}

pub spec fn is_ripe_by(needs: Needs, season: Season, sown: Int, last: Int) -> Bool {
  0 <= sown <= last < year_length
    and needs.warmth_over(season.days[sown..last + 1]) >= needs.total
    and every day in sown..=last { not needs.is_killed_by(season.days[day]) }
}

pub type Fate = ripe | late_frost | early_frost | too_cool

// `ended` is the day of the harvest, the day of the frost or the last day of the year.
pub data Outcome { key year: Int, fate: Fate, ended: Day, warmth: Warmth }

pub fn grow(needs: Needs, season: Season, sown: Day) -> Outcome {
  claim (result.fate == :ripe) == ripens(needs, season, sown)
  claim result.year == season.year and sown <= result.ended

  // The harvest is on the first day that has enough warmth.
  claim if result.fate == :ripe { is_ripe_by(needs, season, sown, result.ended) }
  claim needs.warmth_over(season.days[sown..result.ended]) < needs.total

  // A frost that gets the blame did happen, and it was the first.
  claim (result.fate is :late_frost | :early_frost) == needs.is_killed_by(season.days[result.ended])
  claim if result.fate is :late_frost | :early_frost {
    season.days[result.ended] is :measured(reading) and reading.low <= needs.killed_at
  }

  claim every day in sown..result.ended { not needs.is_killed_by(season.days[day]) }

  claim if result.fate == :late_frost { result.ended < high_summer }
  claim if result.fate == :early_frost { result.ended >= high_summer }

  // Want of warmth only gets the blame if the plant lived to the end of the year.
  claim if result.fate == :too_cool { result.ended == year_length - 1 }

  // The day of a killing frost adds nothing, and only a success has the whole total.
  claim result.warmth
    == needs.warmth_over(season.days[sown..result.ended + Int(result.fate is :ripe | :too_cool)])
  claim (result.warmth >= needs.total) == (result.fate == :ripe)

  // Nobody is promised a harvest from a plant that had frozen.
  claim if result.fate == :ripe {
    every day in sown..=result.ended {
      if season.days[day] is :measured(reading) { reading.low > needs.killed_at }
    }
  }

  var warmth: Warmth = 0
  for day in sown..year_length {
    if needs.is_killed_by(season.days[day]) {
      fate: Fate = if day < high_summer { :late_frost } else { :early_frost }
      return Outcome { year: season.year, fate, ended: day, warmth }
    }

    warmth += needs.warmth_on(season.days[day])
    if warmth >= needs.total {
      return Outcome { year: season.year, fate: :ripe, ended: day, warmth }
    }
  }

  Outcome { year: season.year, fate: :too_cool, ended: year_length - 1, warmth }
}

// Counts the day of sowing and the day of the harvest, as the warmth does.
pub fn days_taken(season: Season, sown: Day, ended: Day) -> Int {
  claim result == dates_between(season, sown, ended)

  season.days[sown..ended + 1].count(weather => weather != :no_such_day)
}

pub spec fn dates_between(season: Season, first: Int, last: Int) -> Int {
  if first > last { return 0 }
  last - first + 1 - season.days[first..last + 1].count(weather => weather == :no_such_day)
}

// The warmth that a sowing had gathered by the end of each day that it lived through.
pub fn running_warmth(needs: Needs, season: Season, sown: Day, outcome: Outcome) -> List<Warmth> {
  claim every i, total in result { total == needs.warmth_over(season.days[sown..sown + i + 1]) }
  claim if outcome == grow(needs, season, sown) { (result.last() else 0) == outcome.warmth }

  var totals = List<Warmth>(), warmth: Warmth = 0
  for weather in season.days[sown..outcome.ended + 1] {
    if needs.is_killed_by(weather) { break }
    warmth += needs.warmth_on(weather)
    totals.push(warmth)
  }

  totals
}

pub fn Needs.percent_of(self, warmth: Warmth) -> Int {
  // A sowing that fell short is never rounded up to 100%.
  claim 0 <= result <= 100 and (result == 100) == (warmth >= @total)
  claim if warmth < @total { result * @total <= 100 * warmth < (result + 1) * @total }

  min(warmth, @total) * 100 / @total
}
