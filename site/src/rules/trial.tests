import ./history { Season }
import ./samples { mild_season, tender, weather }

fn bean(days: u8) -> Variety {
  Variety { name: "{days} days", crop: :bean, packet_days: 60, total: tender(days).total }
}

// It loses some days' warmth to a cold spell.
fn slow_season(year: Int, lost: Int = 10) -> Season {
  var season = mild_season(year)
  for day in 110..110 + lost { season.days[day] = weather(5, 10) }
  season
}

fn four_seasons_and_a_gap() -> Trial {
  var broken = mild_season(2024)
  broken.days[3] = :missing
  seasons = [
    slow_season(2020),
    mild_season(2021),
    mild_season(2022, frosts: [170]),
    slow_season(2023),
    broken,
  ]
  Trial(History(:northern, seasons), [bean(50), bean(100)])
}

test "a variety is kept if it ripens in exactly as many seasons as are demanded" {
  trial = four_seasons_and_a_gap()
  lenient = trial.verdicts(100, Demand { ripe: 3, out_of: 4 })
  expect lenient.map(it => (it.ripe, it.counted, it.is_kept)) == [(4, 4, true), (3, 4, true)]
  expect trial.verdicts(100, Demand { ripe: 4, out_of: 4 }).map(it => it.is_kept) == [true, false]
}

test "the harvest spread leaves out the seasons that failed" {
  verdicts = four_seasons_and_a_gap().verdicts(100, Demand { ripe: 1, out_of: 4 })
  expect verdicts[0].harvest == Spread { earliest: 149, middle: 159, latest: 159 }
  expect verdicts[1].harvest == Spread { earliest: 199, middle: 209, latest: 209 }
  expect verdicts.map(verdict => verdict.usual_days) == [some(60), some(110)]
}

fn after_cold_spells(lost: [Int]) -> Verdict {
  seasons = List.filled_by(lost.size, i => slow_season(2000 + i, lost: lost[i]))
  Trial(History(:northern, seasons), [bean(50)]).verdicts(100, Demand { ripe: 1, out_of: 1 })[0]
}

test "the typical harvest is the middle one, or the later of the two in the middle" {
  odd = after_cold_spells([30, 0, 1, 9, 4])
  expect odd.harvest == Spread { earliest: 149, middle: 153, latest: 179 } and odd.usual_days == 54
  even = after_cold_spells([30, 0, 9, 4])
  expect even.harvest == Spread { earliest: 149, middle: 158, latest: 179 }
  expect even.usual_days == 59
}

test "the number kept on each day agrees with that day's verdicts" (day: Day, demand: Demand) {
  trial = four_seasons_and_a_gap()
  expect trial.kept_by_day(demand)[day] == trial.verdicts(day, demand).count(it => it.is_kept)
}

test "with no seasons to count, nothing is kept" {
  trial = Trial(History(:northern, []), [bean(1)])
  verdict = trial.verdicts(100, Demand { ripe: 1, out_of: 1 })[0]
  expect not verdict.is_kept and verdict.window.is_empty() and verdict.harvest is none
}
