// All that follows from the grower's choices. Nothing here is stored.
import ../rules/catalog
import ../rules/history
import ../rules/trial { Trial }
import ./choices

pub live past = history.from_readings(choices.place.readings())
pub live calendar = @past.calendar
pub live counted = @past.counted.size
pub live needed = choices.demand.needed(@counted)

live tried = Trial(@past, catalog.varieties)

pub live verdicts = @tried.verdicts(choices.sown, choices.demand)
pub live kept_by_day = @tried.kept_by_day(choices.demand)
