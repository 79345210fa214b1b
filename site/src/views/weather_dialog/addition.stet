// The choice to add the new rows to her record.
import time
import ../../rules/history
import ../../state/own_weather { OwnWeather }
import ../../weather/record { Record }
import ./remarks { Remarks, about_years, seasons_after, span_of }

// `disputed` are the dates on which `offered` disagrees with her record.
pub view Addition(hers: OwnWeather, offered: Record, disputed: [time.Date], on.choose: Record) {
  live joined = hers.record.value.joined(offered)
  live past = history.from_readings(@joined.readings)
  live is_usable = not offered.readings.is_empty()

  <div class="addition stack">
    if @is_usable {
      <p role="status">"Adding these makes {seasons_after(@past, disputed)}."</p>
      if not disputed.is_empty() {
        <p class="alert warning" role="alert">{dispute_warning(hers.name, disputed)}</p>
      }
      if @past.counted.is_empty() {
        <p class="alert danger" role="alert">
          "There would be nothing to count, so these can't be added."
        </p>
      }
      <Remarks lines={about_years(@past)}/>
    } else {
      <p class="alert danger" role="alert">
        "No row has a usable reading, so there's nothing to add."
      </p>
    }
    <button
      class="primary"
      disabled={not @is_usable or @past.counted.is_empty()}
      on.click={on.choose(@joined)}
    >
      "Add these to “{hers.name}”"
    </button>
  </div>
}

fn dispute_warning(record_name: Str, disputed: [time.Date]) -> Text {
  (how_many, them) = if disputed.size == 1 {
    ("", "That day")
  } else {
    ("{disputed.size.with_commas()} days from ", "Those days")
  }

  "These disagree with “{record_name}” on {how_many}{span_of(disputed)}. {them} would have no reading until corrected."
}
