// The varieties that are kept, as a spreadsheet to order seeds from.
import browser
import csv
import icons { Icon }
import ../rules/calendar { Calendar, Day }
import ../rules/trial { Verdict }
import ../state/choices
import ../state/derived
import ./wording

pub view SeedListButton() {
  <button disabled={derived.kept.is_empty()} on.click={download()}>
    <Icon name={icons.download}/>"Download my seed list"
  </button>
}

fn download() {
  Files.download(File([seed_list(derived.kept, derived.calendar, choices.sown)], "seed-list.csv"))
}

// The count is in two columns, since a spreadsheet would take "3/4" for a date. The text has no
// dashes, which an old one would garble.
fn seed_list(verdicts: [Verdict], calendar: Calendar, sown: Day) -> Text {
  var out = csv.Writer.for_people(',')
  out.write_row([
    "Crop", "Variety", "Sown", "Seasons ripe", "Seasons counted", "Sowing window",
    "Earliest harvest", "Latest harvest",
  ])
  for verdict in verdicts {
    spread = verdict.harvest else panic("a variety that's kept has ripened at least once")
    out.write_row([
      verdict.variety.crop.label,
      verdict.variety.name,
      calendar.short_date(sown),
      "{verdict.ripe}",
      "{verdict.counted}",
      wording.whole_window(calendar, verdict).replace("–", "to"),
      calendar.short_date(spread.earliest),
      calendar.short_date(spread.latest),
    ])
  }

  out.take_text()
}
