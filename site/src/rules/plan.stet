// How a grower's plan would have fared in the counted seasons.
import extra/text_order
import ./calendar { Calendar, Day, JobDay, year_length }
import ./catalog { Variety }
import ./growth { Outcome, grow, ripens }
import ./history { History, Season }
import ./reliability { Demand, ripe_count }
import ./sowings { Sowing, Sowings, Weeks, usual_weeks }
import ./trial { Trial, Verdict, is_reliable, is_true_verdict }

// A sowing, with its place in the growing year and the catalog's verdict for that day.
pub data Planned { sowing: Sowing, day: Day, verdict: Verdict }

// Lists the sowings by date, and then by crop and name.
pub fn lay_out(tried: Trial, sowings: Sowings, demand: Demand) -> List<Planned> {
  // Whatever the weather and the demand, each sowing of a known variety is there just once.
  claim is_permutation(
    result.map(it => it.sowing),
    sowings.all.filter(sowing => tried.has_variety(sowing.variety_id)),
  )

  // Each is on its own date, and has the very figures that the catalog has for that date.
  claim every it in result {
    tried.history.calendar.month_day(it.day) == it.sowing.date
      and it.verdict.variety.id() == it.sowing.variety_id
      and tried.verdicts(it.day, demand).has(it.verdict)
      and is_true_verdict(it.verdict, tried.history, it.day, demand)
  }

  claim every i in 1..result.size { result[i - 1].day <= result[i].day }

  var planned = List<Planned>()
  for sowing in sowings.all {
    day = tried.history.calendar.place_of(sowing.date)
    verdict = tried.verdict_for(sowing.variety_id, day, demand) else continue
    planned.push(Planned { sowing, day, verdict })
  }

  planned.sort_by(it => (Int(it.day), crop_and_name(it.verdict.variety)))
  planned
}

fn crop_and_name(variety: Variety) -> (Text, Text) {
  (text_order.sort_key(variety.crop.label), text_order.sort_key(variety.name))
}

// This is none for a crop that isn't started indoors.
pub fn Planned.weeks_indoors(self) -> Weeks? {
  usual = try usual_weeks(@verdict.variety.crop)
  @sowing.weeks else usual
}

pub fn Planned.indoor_start(self, calendar: Calendar) -> JobDay? {
  claim (result is not none) == (@verdict.variety.crop is :tomato | :pepper | :cabbage)
  claim if result is some(start) {
    usual_weeks(@verdict.variety.crop) is some(usual)
      and start == calendar.count_back(@day, 7 * (@sowing.weeks else usual))
  }

  // No plant is set out before it has been started.
  claim if result is some(start) { start.position() < @day }

  calendar.count_back(@day, 7 * try @weeks_indoors())
}

// The nearest date in a sowing's window that its variety doesn't have yet, or the earlier of two.
pub fn Planned.nearest_safe_day(self, calendar: Calendar, sowings: Sowings) -> Day? {
  claim @is_nearest(result, year_length, calendar, sowings)

  taken = sowings.all
    .filter(it => it.variety_id == @sowing.variety_id)
    .map(it => calendar.place_of(it.date))
  var best: Day? = none
  for day in 0..year_length {
    invariant @is_nearest(best, day, calendar, sowings)

    if not @verdict.window.any(span => span.has(day)) or taken.has(day) { continue }
    if best is some(earlier) and (earlier - @day).abs() <= (day - @day).abs() { continue }
    best = day
  }

  best
}

// Whether `found` is the answer among the days before `end`.
spec fn Planned.is_nearest(
  self,
  found: Day?,
  end: Int,
  calendar: Calendar,
  sowings: Sowings,
) -> Bool {
  if found is some(best) {
    best < end and @can_move_to(best, calendar, sowings) and every day in 0..end {
      if @can_move_to(day, calendar, sowings) {
        (best - @day).abs() < (day - @day).abs()
          or ((best - @day).abs() == (day - @day).abs() and best <= day)
      }
    }
  } else {
    every day in 0..end { not @can_move_to(day, calendar, sowings) }
  }
}

spec fn Planned.can_move_to(self, day: Int, calendar: Calendar, sowings: Sowings) -> Bool {
  @verdict.window.any(span => span.has(day)) and every it in sowings.all {
    it.variety_id != @sowing.variety_id or calendar.place_of(it.date) != day
  }
}

// Taking the offer never leaves her with a sowing that's still too risky, or with a refusal. The
// requirement is what `lay_out` claims of each sowing.
pub proof fn offers_can_be_taken(
  planned: Planned,
  past: History,
  sowings: Sowings,
  demand: Demand,
) {
  require is_true_verdict(planned.verdict, past, planned.day, demand)
  claim if planned.nearest_safe_day(past.calendar, sowings) is some(day) {
    is_reliable(planned.verdict.variety, past, day, demand) and every it in sowings.all {
      it.variety_id != planned.sowing.variety_id or it.date != past.calendar.month_day(day)
    }
  }
}

// A sowing that failed, and how it ended.
pub data Loss { variety: Variety, sown: Day, outcome: Outcome }

// A counted season in which something failed.
pub data Setback { key year: Int, losses: List<Loss> }

// Everything ripened in `ripe` of the `counted` seasons, and each of the others is a setback.
pub data Tally { ripe: Int, counted: Int, setbacks: List<Setback> }

spec fn Planned.ripens_in(self, season: Season) -> Bool {
  ripens(@verdict.variety.needs(), season, @day)
}

spec fn is_all_ripe(planned: [Planned], season: Season) -> Bool {
  every it in planned { it.ripens_in(season) }
}

pub fn tally(past: History, planned: [Planned]) -> Tally {
  claim result.counted == past.seasons.count(season => not season.days.has(:missing))
  claim result.ripe == past.counted.count(season => is_all_ripe(planned, season))
  claim result.setbacks
    == past.counted
      .filter(season => not is_all_ripe(planned, season))
      .map(season => Setback { year: season.year, losses: losses_in(season, planned) })

  // The whole plan never looks safer than the riskiest sowing in it.
  claim every it in planned {
    result.ripe <= ripe_count(it.verdict.variety.needs(), past.counted, it.day)
  }

  var setbacks = List<Setback>()
  for season in past.counted {
    losses = losses_in(season, planned)
    if not losses.is_empty() { setbacks.push(Setback { year: season.year, losses }) }
  }

  Tally { ripe: past.counted.size - setbacks.size, counted: past.counted.size, setbacks }
}

fn losses_in(season: Season, planned: [Planned]) -> List<Loss> {
  claim result.is_empty() == is_all_ripe(planned, season)
  claim result.map(loss => (loss.variety, loss.sown))
    == planned.filter(it => not it.ripens_in(season)).map(it => (it.verdict.variety, it.day))
  claim every loss in result {
    loss.outcome == grow(loss.variety.needs(), season, loss.sown)
  }

  var losses = List<Loss>()
  for it in planned {
    outcome = grow(it.verdict.variety.needs(), season, it.day)
    if outcome.fate != :ripe {
      losses.push(Loss { variety: it.verdict.variety, sown: it.day, outcome })
    }
  }

  losses
}

pub data Job { when: JobDay, variety: Variety, is_indoors: Bool }

// Lists what there is to do, from the earliest, and then by crop and name.
pub fn jobs(planned: [Planned], calendar: Calendar) -> List<Job> {
  // Each sowing goes outdoors once, and is started indoors once if it has a start.
  claim is_permutation(
    result,
    planned.filter_map(it => it.indoor_job(calendar)) + planned.map(it => it.outdoor_job()),
  )

  claim every i in 1..result.size { result[i - 1].when.position() <= result[i].when.position() }

  all = planned.filter_map(it => it.indoor_job(calendar)) + planned.map(it => it.outdoor_job())
  all.sorted_by(job => (job.when.position(), crop_and_name(job.variety)))
}

fn Planned.indoor_job(self, calendar: Calendar) -> Job? {
  claim result?.when == @indoor_start(calendar)
  claim if result is some(job) { job.variety == @verdict.variety and job.is_indoors }

  Job { when: try @indoor_start(calendar), variety: @verdict.variety, is_indoors: true }
}

fn Planned.outdoor_job(self) -> Job {
  claim result.when.position() == @day and result.variety == @verdict.variety
  claim not result.is_indoors

  Job { when: JobDay { day: @day }, variety: @verdict.variety, is_indoors: false }
}
