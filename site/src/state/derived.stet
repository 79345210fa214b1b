// All that follows from the grower's choices. Nothing here is stored.
import ../rules/history
import ../rules/plan
import ../rules/trial { Trial }
import ./choices
import ./own_sowings
import ./own_varieties
import ./own_weather

live own = if choices.prefers_own_weather { own_weather.weather } else { none }

// The made-up place that's in use, or none if the weather is the grower's own.
pub live place = if @own is none { some(choices.made_up_place) } else { none }

pub live past =
  history.from_readings(@own?.record.value.readings else choices.made_up_place.readings())

pub live calendar = @past.calendar
pub live counted = @past.counted.size
pub live needed = choices.demand.needed(@counted)

live tried = Trial(@past, own_varieties.all)

pub live verdicts = @tried.verdicts(choices.sown, choices.demand)
pub live kept = trial.kept(@verdicts)
pub live too_risky = trial.too_risky(@verdicts)
pub live kept_by_day = @tried.kept_by_day(choices.demand)

pub live sowings = plan.lay_out(@tried, own_sowings.saved, choices.demand)
pub live tally = plan.tally(@past, @sowings)
pub live jobs = plan.jobs(@sowings, @calendar)

// If her pick has gone, one of her own mustn't take its place, or a second press of Remove would
// delete that too.
pub live picked = @verdicts.first_where(it => it.variety.id() == choices.picked_id)
  else @verdicts.first_where(it => not own_varieties.is_own(it.variety))
  else @verdicts[0]
