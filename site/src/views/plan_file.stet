// The plan as a spreadsheet, written in the same way as the seed list.
import browser
import csv
import icons { Icon }
import ../rules/calendar { Calendar }
import ../rules/plan { Planned }
import ../state/derived
import ./wording

pub view PlanFileButton() {
  <button on.click={download()}><Icon name={icons.download}/>"Download my plan"</button>
}

fn download() {
  Files.download(File([plan_file(derived.sowings, derived.calendar)], "garden-plan.csv"))
}

fn plan_file(sowings: [Planned], calendar: Calendar) -> Text {
  var out = csv.Writer.for_people(',')
  out.write_row([
    "Crop", "Variety", "Start indoors", "Outdoors", "Seasons ripe", "Seasons counted",
    "Sure enough", "Earliest harvest", "Typical harvest", "Latest harvest",
  ])
  for planned in sowings {
    verdict = planned.verdict
    out.write_row([
      verdict.variety.crop.label,
      verdict.variety.name,
      planned.indoor_start(calendar).map(start => wording.job_date(calendar, start)) else "",
      calendar.short_date(planned.day),
      "{verdict.ripe}",
      "{verdict.counted}",
      if verdict.is_kept { "yes" } else { "no" },
      verdict.harvest.map(spread => calendar.short_date(spread.earliest)) else "",
      verdict.harvest.map(spread => calendar.short_date(spread.middle)) else "",
      verdict.harvest.map(spread => calendar.short_date(spread.latest)) else "",
    ])
  }

  out.take_text()
}
