import ../rules/catalog
import ../rules/reliability { Demand }
import ../rules/trial { Trial }

test "each place has twenty years, of which two have gaps" (place: Place) {
  past = history.from_readings(place.readings())
  expect past.calendar == :northern and past.seasons.size == 20
  expect past.left_out().map(season => (season.year, season.missing_days()))
    == [(2012, 22), (2019, 3)]
}

fn most_kept(place: Place) -> Int {
  trial = Trial(history.from_readings(place.readings()), catalog.varieties)
  trial.kept_by_day(Demand { ripe: 4, out_of: 5 }).max() else 0
}

test "the warmer the place, the more of the catalog it ripens" {
  expect 0 < most_kept(:upland) < most_kept(:valley) < most_kept(:plain)
}
