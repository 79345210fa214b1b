// How a grower's plan would have fared in the counted seasons.
import extra/text_order
import ./calendar { Day }
import ./catalog { Variety }
import ./reliability { Demand }
import ./sowings { Sowing, Sowings }
import ./trial { Trial, Verdict }

// A sowing, with its place in the growing year and the catalog's verdict for that day.
pub data Planned { sowing: Sowing, day: Day, verdict: Verdict }

// Lists the sowings by date, and then by crop and name.
pub fn lay_out(tried: Trial, sowings: Sowings, demand: Demand) -> List<Planned> {
  // Whatever the weather and the demand, each sowing of a known variety is there just once.
  claim is_permutation(
    result.map(it => it.sowing),
    sowings.all.filter(sowing => tried.has_variety(sowing.variety_id)),
  )

  // Each is on its own date, and has the very figures that the catalog has for that date.
  claim every it in result {
    tried.history.calendar.month_day(it.day) == it.sowing.date
      and it.verdict.variety.id() == it.sowing.variety_id
      and tried.verdicts(it.day, demand).has(it.verdict)
  }

  claim every i in 1..result.size { result[i - 1].day <= result[i].day }

  var planned = List<Planned>()
  for sowing in sowings.all {
    day = tried.history.calendar.place_of(sowing.date)
    verdict = tried.verdict_for(sowing.variety_id, day, demand) else continue
    planned.push(Planned { sowing, day, verdict })
  }

  planned.sort_by(it => (Int(it.day), crop_and_name(it.verdict.variety)))
  planned
}

fn crop_and_name(variety: Variety) -> (Text, Text) {
  (text_order.sort_key(variety.crop.label), text_order.sort_key(variety.name))
}
