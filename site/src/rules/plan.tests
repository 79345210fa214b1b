import ../weather/made_up { Place }
import ./calendar { Calendar, MonthDay }
import ./catalog { Crop }
import ./history { History, Season }
import ./samples { mild_season, tender }

const every_season = Demand { ripe: 1, out_of: 1 }

// It takes 50 days in a mild season.
fn quick(crop: Crop, name: Str) -> Variety {
  Variety { name, crop, packet_days: 50, total: tender(50).total }
}

// Each variety comes with the month and the day of its sowing.
fn laid_out(past: History, wanted: [(Variety, Int, Int)]) -> List<Planned> {
  var sowings = Sowings()
  for (variety, month, day) in wanted {
    expect sowings.add(Sowing { variety_id: variety.id(), date: MonthDay { month, day } })
  }

  lay_out(Trial(past, wanted.map(it => it.0)), sowings, every_season)
}

test "sowings go by date, and then by the names of their crops and their own" {
  wanted = [
    (quick(:tomato, "Aa"), 6, 1),
    (quick(:corn, "Bb"), 6, 1),
    (quick(:squash, "Zz"), 6, 1),
    (quick(:squash, "early"), 6, 1),
    (quick(:squash, "Écru"), 6, 1),
    (quick(:tomato, "July"), 7, 1),
    (quick(:tomato, "May"), 5, 31),
  ]

  orders = Calendar.all.map(calendar => {
    laid_out(History(calendar, []), wanted).map(it => it.verdict.variety.name).join(" ")
  })

  expect orders == ["May early Écru Zz Bb Aa July", "July May early Écru Zz Bb Aa"]
}

test "a sowing has the catalog's verdict for its own date" {
  bean = quick(:bean, "Bean")
  past = History(:northern, [mild_season(2020), mild_season(2024, frosts: [151])])
  planned = laid_out(past, [(bean, 5, 31), (bean, 6, 1)])
  expect planned.map(it => (it.verdict.ripe, it.verdict.is_kept)) == [(1, false), (2, true)]
  expect planned[1].verdict == Trial(past, [bean]).verdicts(152, every_season)[0]
}

test "a season with two losses is lost once, and one with a gap is in neither number" {
  var broken = mild_season(2023)
  broken.days[0] = :missing
  past = History(:northern, [
    mild_season(2020),
    mild_season(2021, frosts: [160]),
    mild_season(2022, frosts: [210]),
    broken,
  ])

  bean = quick(:bean, "Bean")
  whole = tally(past, laid_out(past, [(bean, 5, 1), (bean, 6, 1), (bean, 7, 1)]))
  expect (whole.ripe, whole.counted) == (1, 3)
  expect whole.setbacks.map(it => (it.year, it.losses.map(loss => Int(loss.sown))))
    == [(2021, [121, 152]), (2022, [182])]
}

// The window is from day 246, which is 3 September, to day 316. That's 50 days before 1 January.
test "the search for a date doesn't go round the year's end, and skips only the variety's own" {
  (bean, other) = (quick(:bean, "Bean"), quick(:bean, "Other"))
  past = History(:northern, [mild_season(2020, frosts: [0, 49, 98, 147, 196, 245])])
  planned = laid_out(past, [(bean, 1, 1), (bean, 9, 3), (other, 9, 4), (bean, 12, 31)])
  var sowings = Sowings()
  for it in planned { expect sowings.add(it.sowing) }
  offers =
    planned.filter(it => not it.verdict.is_kept).map(it => it.nearest_safe_day(:northern, sowings))
  expect offers == [some(247), some(316)]
}

test "in the cool valley, 22 varieties on their earliest safe dates all ripen in only 10 of 18" {
  past = history.from_readings(Place.valley.readings())
  kept = trial.kept(Trial(past, catalog.varieties).verdicts(144, Demand { ripe: 15, out_of: 18 }))
  planned = laid_out(past, kept.map(it => {
    date = past.calendar.month_day(it.window[0].first)
    (it.variety, Int(date.month), date.day)
  }))

  expect planned.size == 22 and planned.all(it => it.verdict.ripe >= 15)
  expect tally(past, planned).ripe == 10
}
