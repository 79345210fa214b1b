import ./growth { grow }
import ./samples { mild_season, tender, weather }

fn window(seasons: List<Season>, needed: Int) -> List<(Int, Int)> {
  counts = ripe_counts(tender(50), History(:northern, seasons))
  sowing_window(counts, needed).map(span => (Int(span.first), Int(span.last)))
}

test "the window opens after the late frost, and closes in time for the early one" {
  seasons = [mild_season(2020, frosts: [30, 70, 100, 260, 300, 340])]
  expect window(seasons, 1) == [(101, 210)]
}

test "demanding more seasons narrows the window" {
  seasons = [
    mild_season(2020, frosts: [30, 70, 100, 260, 300, 340]),
    mild_season(2021, frosts: [30, 70, 110, 280, 320]),
  ]

  expect window(seasons, 1) == [(101, 230)]
  expect window(seasons, 2) == [(111, 210)]
}

test "a frost in summer splits the window" {
  expect window([mild_season(2020, frosts: [180])], 1) == [(0, 130), (181, 316)]
}

test "a year with a gap is no success, however warm it was" {
  var season = mild_season(2020)
  season.days[365] = :missing
  expect window([season], 1).is_empty()
}

test "a demand is rounded up for a record of another length" {
  demand = Demand { ripe: 4, out_of: 5 }
  expect [0, 1, 3, 5, 18, 20].map(counted => demand.needed(counted)) == [1, 1, 3, 4, 15, 16]
}

test "the one pass agrees with growing each sowing" (frosts: [Day], cold: [Day], days: u8) {
  var season = mild_season(2020, frosts)
  for day in cold { season.days[day] = weather(1, 9) }
  needs = tender(max(days, 1))
  expect good_days(needs, season)
    == List.filled_by(year_length, day => grow(needs, season, day).fate == :ripe)
}
