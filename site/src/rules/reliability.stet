// How many seasons a sowing would have ripened in, and whether that's enough.
import ./calendar { Day, year_length }
import ./growth { Needs, is_ripe_by, ripens }
import ./history { History, Season }

pub spec fn ripe_count(needs: Needs, seasons: [Season], sown: Int) -> Int {
  seasons.count(season => ripens(needs, season, sown))
}

// For each day of the year, the number of counted seasons in which a sowing on that day ripens.
pub fn ripe_counts(needs: Needs, history: History) -> List<Int> {
  claim result.size == year_length
  claim every day in 0..year_length { result[day] == ripe_count(needs, history.counted, day) }

  var counts = List.filled(year_length, 0)
  for season in history.counted {
    days = good_days(needs, season)
    for day in 0..year_length {
      if days[day] { counts[day] += 1 }
    }
  }

  counts
}

// Tries every sowing day in one pass. Going backward through the year, `ahead` is the warmth that's
// still to come before the next killing frost.
fn good_days(needs: Needs, season: Season) -> List<Bool> {
  claim result.size == year_length
  claim every day in 0..year_length { result[day] == ripens(needs, season, day) }

  var is_good = List.filled(year_length, false), ahead = 0
  var frost = year_length
  for day in reverse 0..year_length {
    // Nothing between this day and `frost` kills, so all of the warmth between them counts.
    invariant is_next_frost(needs, season, day, frost)
    invariant ahead == needs.warmth_over(season.days[day..frost])
    invariant every later in day..year_length { is_good[later] == ripens(needs, season, later) }

    if needs.is_killed_by(season.days[day]) {
      (frost, ahead) = (day, 0)
    } else {
      ahead += needs.warmth_on(season.days[day])
    }

    proof warmth_before_frost_decides(needs, season, day, frost)
    is_good[day] = ahead >= needs.total
  }

  is_good
}

// If no killing frost is left, `frost` is the end of the year.
spec fn is_next_frost(needs: Needs, season: Season, from: Int, frost: Int) -> Bool {
  0 <= from <= frost <= year_length
    and (frost == year_length or needs.is_killed_by(season.days[frost]))
    and every day in from..frost { not needs.is_killed_by(season.days[day]) }
}

// Warmth never falls, so a total that's reached at all is still reached on the eve of the frost.
proof fn warmth_before_frost_decides(needs: Needs, season: Season, sown: Day, frost: Int) {
  require is_next_frost(needs, season, sown, frost)
  claim ripens(needs, season, sown) == (needs.warmth_over(season.days[sown..frost]) >= needs.total)

  if needs.warmth_over(season.days[sown..frost]) >= needs.total {
    prove is_ripe_by(needs, season, sown, frost - 1)
  }
}

// "At least `ripe` seasons out of `out_of`". Both are kept, so that the demand still means the same
// when the weather is changed for a longer or a shorter record.
pub data Demand { ripe: u16, out_of: u16 } where 1 <= ripe <= out_of

// The smallest whole count that's at least as reliable as the demand.
pub fn Demand.needed(self, counted: Size) -> Int {
  claim result * @out_of >= @ripe * counted
  claim if counted > 0 {
    (result - 1) * @out_of < @ripe * counted and result <= counted
  }

  claim if counted == @out_of { result == @ripe }

  // Without a single success to show, nothing is called reliable.
  claim result >= 1

  max(1, (Int(@ripe) * counted).ceil_div(@out_of))
}

// A run of days, with both of its ends.
pub data Span { key first: Day, last: Day } where first <= last

pub fn Span.has(self, day: Int) -> Bool { @first <= day <= @last }

pub fn Span.length(self) -> Int { @last - @first + 1 }

// The days on which a sowing is reliable enough. There can be several runs of them, as when one
// summer had a frost in it, and the days between are not part of the window.
pub fn sowing_window(counts: [Int], needed: Int) -> List<Span> {
  require counts.size == year_length
  claim every day in 0..year_length { result.any(span => span.has(day)) == (counts[day] >= needed) }
  claim every i in 1..result.size { result[i - 1].last + 1 < result[i].first }

  var spans = List<Span>()
  for day in 0..year_length {
    if counts[day] < needed { continue }
    if day > 0 and counts[day - 1] >= needed {
      spans[spans.size - 1].last = day
    } else {
      spans.push(Span { first: day, last: day })
    }
  }

  spans
}
