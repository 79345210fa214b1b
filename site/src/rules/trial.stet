// Tries every variety in every counted season, and decides which to keep.
import ./calendar { Day, year_length }
import ./catalog { Variety }
import ./growth { Outcome, dates_between, days_taken, grow, ripens }
import ./history { History }
import ./reliability { Demand, Span, ripe_count, ripe_counts, sowing_window }

data Entry { variety: Variety, counts: List<Int> }

// The part of the work that doesn't depend on the sowing date, so that dragging it stays quick.
pub type Trial { pub readonly history: History, entries: List<Entry> }
  claim every entry in @entries { is_counted_over(entry, @history) }

spec fn is_counted_over(entry: Entry, history: History) -> Bool {
  entry.counts.size == year_length and every day in 0..year_length {
    entry.counts[day] == ripe_count(entry.variety.needs(), history.counted, day)
  }
}

pub fn Trial.new(take history: History, varieties: [Variety]) -> Trial {
  claim result.history == history
  claim result.entries.map(entry => entry.variety) == varieties

  entries =
    varieties.map(variety => Entry { variety, counts: ripe_counts(variety.needs(), history) })
  Trial { history, entries }
}

// With an even number of harvests, `middle` is the later of the two in the middle.
pub data Spread { earliest: Day, middle: Day, latest: Day }

// All that the page says about one variety. `counts` has what `ripe` would be for each sowing day.
pub data Verdict {
  variety: Variety,
  ripe: Int,
  counted: Int,
  is_kept: Bool,
  counts: List<Int>,
  window: List<Span>,
  outcomes: List<Outcome>,
  harvest: Spread?,
  usual_days: Int?,
}

// Whether a sowing on `day` has ripened at all, and in at least the share of seasons demanded.
pub spec fn is_reliable(variety: Variety, history: History, day: Int, demand: Demand) -> Bool {
  ripe = ripe_count(variety.needs(), history.counted, day)
  ripe >= 1 and ripe * demand.out_of >= demand.ripe * history.counted.size
}

pub spec fn is_true_verdict(verdict: Verdict, history: History, sown: Day, demand: Demand) -> Bool {
  verdict.ripe == ripe_count(verdict.variety.needs(), history.counted, sown)
    and verdict.counted == history.seasons.count(season => not season.days.has(:missing))
    and verdict.outcomes
      == history.counted.map(season => grow(verdict.variety.needs(), season, sown))
    and verdict.harvest == harvest_spread(verdict.outcomes)
    and is_usual(verdict.usual_days, history, sown, verdict.outcomes)
    and verdict.is_kept == is_reliable(verdict.variety, history, sown, demand)
    and is_counted_over(Entry { variety: verdict.variety, counts: verdict.counts }, history)
    and every day in 0..year_length {
      verdict.window.any(span => span.has(day))
        == is_reliable(verdict.variety, history, day, demand)
    }
}

pub fn Trial.verdicts(self, sown: Day, demand: Demand) -> List<Verdict> {
  claim result.map(verdict => verdict.variety) == @entries.map(entry => entry.variety)
  claim every verdict in result { is_true_verdict(verdict, @history, sown, demand) }
  claim every i, entry in @entries { result[i] == judge(entry, @history, sown, demand) }

  @entries.map(entry => judge(entry, @history, sown, demand))
}

// The catalog's verdict on one variety, without the work of judging the rest.
pub fn Trial.verdict_for(self, id: Str, sown: Day, demand: Demand) -> Verdict? {
  claim (result is not none) == @has_variety(id)
  claim if result is some(verdict) {
    verdict.variety.id() == id
      and @verdicts(sown, demand).has(verdict)
      and is_true_verdict(verdict, @history, sown, demand)
  }

  judge(try @entries.first_where(entry => entry.variety.id() == id), @history, sown, demand)
}

pub spec fn Trial.has_variety(self, id: Str) -> Bool {
  @entries.any(entry => entry.variety.id() == id)
}

fn judge(entry: Entry, history: History, sown: Day, demand: Demand) -> Verdict {
  proved require is_counted_over(entry, history)
  claim result.variety == entry.variety
  claim is_true_verdict(result, history, sown, demand)
  claim if result.is_kept { result.harvest is not none }

  // The count agrees with the seasons that are drawn one by one.
  claim result.outcomes.size == result.counted
  claim result.outcomes.count(outcome => outcome.fate == :ripe) == result.ripe

  needs = entry.variety.needs()
  needed = demand.needed(history.counted.size)
  outcomes = history.counted.map(season => grow(needs, season, sown))
  Verdict {
    variety: entry.variety,
    ripe: entry.counts[sown],
    counted: history.counted.size,
    is_kept: entry.counts[sown] >= needed,
    counts: entry.counts,
    window: sowing_window(entry.counts, needed),
    harvest: harvest_spread(outcomes),
    usual_days: usual_days(history, sown, outcomes),
    outcomes,
  }
}

fn harvest_spread(outcomes: [Outcome]) -> Spread? {
  claim (result is none) == not outcomes.any(outcome => outcome.fate == :ripe)

  // The spread covers every harvest, and each of its dates is that of a real one.
  claim if result is some(spread) {
    every outcome in outcomes {
      if outcome.fate == :ripe { spread.earliest <= outcome.ended <= spread.latest }
    }
  }

  claim if result is some(spread) {
    every day in [spread.earliest, spread.middle, spread.latest] {
      outcomes.any(outcome => outcome.fate == :ripe and outcome.ended == day)
    }
  }

  claim if result is some(spread) { is_middle(spread.middle, harvest_days(outcomes)) }

  days = outcomes.filter(outcome => outcome.fate == :ripe).map(outcome => outcome.ended).sorted()
  if days.is_empty() { return none }
  proof halfway_is_middle(days)
  Spread { earliest: days[0], middle: days[days.size / 2], latest: days[days.size - 1] }
}

spec fn harvest_days(outcomes: [Outcome]) -> [Int] {
  outcomes.filter(outcome => outcome.fate == :ripe).map(outcome => Int(outcome.ended))
}

// No more than half of the values are below the middle one, and fewer than half are above it. So
// just one number fits, and with an even count that's the later of the two in the middle.
spec fn is_middle(middle: Int, values: [Int]) -> Bool {
  2 * values.count(value => value < middle) <= values.size
    and 2 * values.count(value => value > middle) < values.size
}

proof fn halfway_is_middle(values: [Int]) {
  require values.size > 0 and values.sorted((a, b) => a < b)
  claim is_middle(values[values.size / 2], values)
}

// The days to maturity that a packet would print if they'd been counted here.
fn usual_days(history: History, sown: Day, outcomes: [Outcome]) -> Int? {
  proved require outcomes.size == history.counted.size
  claim is_usual(result, history, sown, outcomes)

  var days = List<Int>()
  for position, outcome in outcomes {
    invariant days == days_to_harvests(history, sown, outcomes, position)

    if outcome.fate == :ripe {
      days.push(days_taken(history.counted[position], sown, outcome.ended))
    }
  }

  in_order = days.sorted()
  if in_order.is_empty() { return none }
  proof halfway_is_middle(in_order)
  in_order[in_order.size / 2]
}

spec fn is_usual(usual: Int?, history: History, sown: Day, outcomes: [Outcome]) -> Bool {
  taken = days_to_harvests(history, sown, outcomes, outcomes.size)
  if usual is some(days) { is_middle(days, taken) } else { taken.size == 0 }
}

// The days taken in each of the first `count` seasons, if it ripened.
spec fn days_to_harvests(history: History, sown: Day, outcomes: [Outcome], count: Int) -> [Int] {
  range_list(0, count)
    .filter(i => outcomes[i].fate == :ripe)
    .map(i => dates_between(history.counted[i], sown, outcomes[i].ended))
}

pub fn kept(verdicts: [Verdict]) -> List<Verdict> {
  claim every verdict in result { verdict.is_kept }
  claim every verdict in verdicts {
    if verdict.is_kept { result.has(verdict) }
  }

  // Every variety is on one shelf or the other.
  claim is_permutation(result + too_risky(verdicts), verdicts)

  verdicts.filter(verdict => verdict.is_kept)
}

pub fn too_risky(verdicts: [Verdict]) -> List<Verdict> {
  claim every verdict in result { not verdict.is_kept }
  claim every verdict in verdicts { verdict.is_kept or result.has(verdict) }

  verdicts.filter(verdict => not verdict.is_kept)
}

// From the catalog to the shelves: one has just the varieties that are reliable enough, and the
// other has just the rest.
pub proof fn shelves_go_by_reliability(
  history: History,
  varieties: [Variety],
  sown: Day,
  demand: Demand,
) {
  claim if Trial(history, varieties).verdicts(sown, demand) returns verdicts {
    every variety in varieties {
      is_on(kept(verdicts), variety) == is_reliable(variety, history, sown, demand)
        and is_on(too_risky(verdicts), variety) != is_reliable(variety, history, sown, demand)
    }
  }
}

spec fn is_on(shelf: [Verdict], variety: Variety) -> Bool {
  any verdict in shelf { verdict.variety == variety }
}

// For each sowing day, how many of the varieties would be kept.
pub fn Trial.kept_by_day(self, demand: Demand) -> List<Int> {
  claim result.size == year_length
  claim every day in 0..year_length {
    result[day] == @entries.count(entry => is_reliable(entry.variety, @history, day, demand))
  }

  needed = demand.needed(@history.counted.size)
  List.filled_by(year_length, day => @entries.count(entry => entry.counts[day] >= needed))
}

// The earliest day that has the highest count, unless every count is zero.
pub fn best_day(counts: [Int]) -> Day? {
  require counts.size == year_length
  claim if result is some(best) {
    counts[best] != 0 and every day, count in counts {
      if day < best { count < counts[best] } else { count <= counts[best] }
    }
  } else {
    every count in counts { count <= 0 }
  }

  most = try counts.max()
  if most == 0 { none } else { Day.of(try counts.find(most)) }
}
