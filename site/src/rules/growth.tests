import ./samples { mild_season, tender, weather }
import ./units { Scale, celsius }

fn degree_days(amount: u16) -> Warmth { Scale.celsius.warmth(amount) }

fn ending(needs: Needs, season: Season, sown: Day) -> (Fate, Day) {
  outcome = grow(needs, season, sown)
  (outcome.fate, outcome.ended)
}

test "a day's warmth is its mean above the base, with heat past 30 °C ignored" {
  expect tender(1).warmth_on(weather(8, 20)) == degree_days(4)
  expect tender(1).warmth_on(weather(20, 40)) == degree_days(15)
  expect tender(1).warmth_on(weather(35, 45)) == degree_days(20)
  expect tender(1).warmth_on(weather(2, 12)) == 0
}

test "a variety ripens on the day that it reaches its total exactly" {
  expect ending(tender(50), mild_season(2020), 100) == (:ripe, 149)
  expect grow(tender(50), mild_season(2020), 100).warmth == degree_days(500)
}

test "a frost kills from the day of sowing to the day of the harvest, and on no other" {
  expect ending(tender(50), mild_season(2020, frosts: [99, 150]), 100) == (:ripe, 149)
  expect ending(tender(50), mild_season(2020, frosts: [100]), 100) == (:late_frost, 100)
  expect ending(tender(50), mild_season(2020, frosts: [249]), 200) == (:early_frost, 249)
}

test "a hardy variety grows on through a frost that would kill a tender one" {
  hardy = Needs { ..tender(50), killed_at: celsius(-1) }
  expect ending(hardy, mild_season(2020, frosts: [120]), 100) == (:ripe, 150)
}

test "warmth after a killing frost doesn't count" {
  expect grow(tender(50), mild_season(2020, frosts: [110]), 100).warmth == degree_days(100)
}

test "a sowing that the year runs out on is no success" {
  expect ending(tender(50), mild_season(2020), 316) == (:ripe, 365)
  expect ending(tender(50), mild_season(2020), 317) == (:too_cool, 365)
}

test "29 February adds neither warmth nor a day in a year that has none" {
  var season = mild_season(2023)
  season.days[59] = :no_such_day
  expect ending(tender(50), season, 40) == (:ripe, 90)
  expect days_taken(season, 40, 90) == 50
}
