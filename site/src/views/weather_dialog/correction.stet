// The choice to correct her record with the new rows, on the dates where they disagree.
import time
import ../../rules/history
import ../../rules/units { Scale }
import ../../state/choices
import ../../weather/record { Given, Range, Record }
import ./remarks { Remarks, first_few, full_date, seasons_after }

// Of the `disputed` dates, `dates` are those whose readings would be taken from `offered`, in place
// of what she gave before.
pub view Correction(
  record: Record,
  offered: Record,
  disputed: [time.Date],
  dates: [time.Date],
  on.choose: Record,
) {
  live corrected = record.corrected_by(offered)
  live past = history.from_readings(@corrected.readings)
  live still_disputed = disputed.filter(date => not @corrected.readings.has(date))

  <div class="correction stack">
    <p role="status">
      "If what you gave before was wrong, these can correct it, and the rest are added as usual. That makes {seasons_after(@past, @still_disputed)}."
    </p>
    <Remarks lines={changes(record, offered, dates, choices.scale) + uncorrected(@still_disputed)}/>
    <button disabled={@past.counted.is_empty()} on.click={on.choose(@corrected)}>
      if dates.size == 1 {
        "Correct that day"
      } else {
        "Correct those {dates.size.with_commas()} days"
      }
    </button>
  </div>
}

fn changes(record: Record, offered: Record, dates: [time.Date], scale: Scale) -> List<Text> {
  lines = dates.map(date => {
    (had, given) = (record.given_on(date), offered.given_on(date))
    "On {full_date(date)} you had {describe(had, scale)}. These give {describe(given, scale)}."
  })

  first_few(lines, "days to correct")
}

fn uncorrected(disputed: [time.Date]) -> List<Text> {
  lines = disputed.map(date => "These have no reading to correct {full_date(date)} with.")
  first_few(lines, "days that would stay in dispute")
}

// As in "−1 °C to 21 °C", or "lows between −1 °C and 15 °C, and no high".
fn describe(given: Given, scale: Scale) -> Text {
  if given.lows is some(low)
      and given.highs is some(high)
      and low.least == low.most <= high.least == high.most {
    return "{scale.show(low.least)} to {scale.show(high.least)}"
  }

  "{describe_end("low", given.lows, scale)}, and {describe_end("high", given.highs, scale)}"
}

fn describe_end(end: Str, range: Range?, scale: Scale) -> Text {
  Range { least, most } = range else return "no {end}"
  if least == most { return "a {end} of {scale.show(least)}" }
  "{end}s between {scale.show(least)} and {scale.show(most)}"
}
