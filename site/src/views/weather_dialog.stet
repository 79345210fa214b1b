// Takes the grower's own temperatures, and shows what was made of them before they're used.
import browser
import icons { Icon }
import time
import uploads
import widgets/dialog
import widgets/toasts
import ../rules/history { History }
import ../rules/units { Scale }
import ../state/choices
import ../state/own_weather { OwnWeather }
import ../weather/example
import ../weather/parsing/parse { Parsed, parse }
import ../weather/record { Given, Range, Record }
import ../weather/sheet { Findings }
import ./wording

const largest_file_megabytes = 30
const most_listed = 4

// Rows that were pasted have no file's name.
type Offer = nothing | refused(reason: Text) | understood(file_name: Text?, parsed: Parsed)

// The rows in the box, and the scale that she chose for them, if she did.
data Draft { rows: Text = "", scale: Scale? = none }

// This outlasts the dialog, since the rows may have been typed by hand.
var pasted = Draft {}

pub view WeatherDialog(on.close) {
  var offer = Offer.nothing
  var scale = Scale.celsius

  task resume { consider_pasted() }

  fn consider(file_name: Text?, text: Str, chosen: Scale? = none) {
    parsed = parse(text) catch problem {
      @offer = :refused(problem.message)
      return
    }

    @scale = chosen else parsed.likely_scale(choices.scale)
    @offer = :understood(file_name, parsed)
  }

  fn consider_pasted() {
    open_file.stop()
    if @pasted.rows.is_blank() {
      @pasted.scale = none
      @offer = :nothing
    } else {
      consider(none, @pasted.rows, chosen: @pasted.scale)
    }
  }

  action open_file(files: List<File>) {
    restart if running

    @offer = :nothing
    [file] = files else {
      @offer = :refused("Put all the years in one file, and choose just that one.")
      return
    }

    if Files.size(file) > largest_file_megabytes * 1_000_000 {
      @offer = :refused("That file is over {largest_file_megabytes} MB, which is too large.")
    } else if await Files.read_bytes(file) is some(bytes) {
      // An old spreadsheet's ° isn't UTF-8, and nothing that matters is lost with it.
      consider(Files.name(file), bytes.utf8_lossy())
    } else {
      @offer = :refused("That file couldn't be opened.")
    }
  }

  <dialog.Dialog class="weather-dialog stack" aria-label="Your temperatures" on.close={on.close()}>
    <h2>"Your temperatures"</h2>
    <p>
      if own_weather.weather is none {
        "Give a low and a high for every day of at least one whole year, from a weather service or your own thermometer. They stay in this browser."
      } else {
        "Give a low and a high for each day that you want to add, or for at least one whole year to replace what you have. They stay in this browser."
      }
    </p>
    <uploads.DropZone class="empty" on.files={open_file(value)}>
      <uploads.FileButton accept=".csv,.tsv,.txt" multiple={false} on.files={open_file(value)}>
        <Icon name={icons.upload}/>"Choose a CSV file"
      </uploads.FileButton>
      <small>"or drop one here"</small>
    </uploads.DropZone>
    <label>
      "Or paste rows from a spreadsheet"
      <textarea
        spellcheck="false"
        placeholder="date,low,high\n2024-01-01,-4.5,2.0\n2024-01-02,-6.1,0.5"
        value={edit @pasted.rows}
        on.input={consider_pasted()}
      ></textarea>
    </label>
    match @offer {
      :nothing => {}
      :refused(reason) => <p class="alert danger" role="alert">{reason}</p>
      :understood(file_name, parsed) => <Preview
        name={file_name else "Pasted readings"}
        parsed={parsed}
        scale={@scale}
        on.scale={
          @scale = value
          if file_name is none { @pasted.scale = value }
        }
        on.done={
          if file_name is none { @pasted = Draft {} }
          on.close()
        }
      />
    }
    <footer class="row">
      <button class="link" on.click={download_example()}>"Download an example"</button>
      if own_weather.weather is not none {
        <button
          class="link"
          on.click={
            own_weather.replace_with(none)
            on.close()
          }
        >
          "Forget my temperatures"
        </button>
      }
      <button class="end" on.click={on.close()}>"Close"</button>
    </footer>
  </dialog.Dialog>
}

view Preview(name: Str, parsed: Parsed, scale: Scale, on.scale: Scale, on.done) {
  live findings = parsed.sheet.findings(scale)
  live past = history.from_readings(@findings.readings)

  fn use_them() {
    own_weather.replace_with(OwnWeather(name, parsed.sheet.record(scale)))
    choices.set_place(none)
    choices.set_scale(scale)
    on.done()
  }

  <section class="preview stack" aria-label="What was found">
    <div class="row">
      <h3>{name}</h3>
      <select
        class="end"
        aria-label="Scale of the readings"
        value={scale}
        on.change={on.scale(value)}
      >
        for choice in Scale.all {
          <option value={choice.name}>"Read as {choice.symbol}"</option>
        }
      </select>
    </div>
    if own_weather.weather is some(hers) {
      <Remarks
        lines={
          dates_read(parsed, @findings) + how_read(parsed, @findings, scale) + flaws(@findings)
        }
      />
      <Addition hers={hers} offered={parsed.sheet.record(scale)} on.done={on.done()}/>
      <div class="replacement stack">
        <p role="status">
          if @past.counted.is_empty() {
            "On their own they have no whole year, so they can't replace your record."
          } else {
            "On their own: {wording.coverage(@past)}"
          }
        </p>
        <Remarks lines={about_years(@past)}/>
        <button disabled={@past.counted.is_empty()} on.click={use_them()}>
          "Use these in place of “{hers.name}”"
        </button>
      </div>
    } else {
      if @past.counted.is_empty() {
        <p class="alert danger" role="alert">
          "No year has a reading for every day, so there's nothing to count."
        </p>
      } else {
        <p role="status">{wording.coverage(@past)}</p>
      }
      <Remarks lines={how_read(parsed, @findings, scale) + about_years(@past) + flaws(@findings)}/>
      <button class="primary" disabled={@past.counted.is_empty()} on.click={use_them()}>
        "Use these temperatures"
      </button>
    }
  </section>
}

view Addition(hers: OwnWeather, offered: Record, on.done) {
  live joined = hers.record.value.joined(offered)
  live past = history.from_readings(@joined.readings)
  live disputed = hers.record.value.disputes(offered)
  live corrections = hers.record.value.corrections(offered)
  live is_usable = not offered.readings.is_empty()

  fn save(record: Record, notice: Str) {
    if not own_weather.amend(hers, record, notice) {
      return toasts.show("Nothing was added, since another tab has just changed your temperatures.")
    }

    choices.set_place(none)
    on.done()
  }

  <div class="addition stack">
    if @is_usable {
      <p role="status">"Adding these makes {seasons_after(@past, @disputed)}."</p>
      if not @disputed.is_empty() {
        <p class="alert warning" role="alert">{dispute_warning(hers.name, @disputed)}</p>
      }
      if @past.counted.is_empty() {
        <p class="alert danger" role="alert">
          "There would be nothing to count, so these can't be added."
        </p>
      }
      <Remarks lines={about_years(@past)}/>
    } else {
      <p class="alert danger" role="alert">
        "No row has a usable reading, so there's nothing to add."
      </p>
    }
    <button
      class="primary"
      disabled={not @is_usable or @past.counted.is_empty()}
      on.click={save(@joined, "The readings were added to “{hers.name}”.")}
    >
      "Add these to “{hers.name}”"
    </button>
  </div>
  if not @corrections.is_empty() {
    <Correction
      record={hers.record.value}
      offered={offered}
      dates={@corrections}
      on.choose={save(value, "“{hers.name}” was corrected.")}
    />
  }
}

// `dates` are those whose readings would be taken from `offered`, in place of what she gave before.
view Correction(record: Record, offered: Record, dates: [time.Date], on.choose: Record) {
  live corrected = record.corrected_by(offered)
  live past = history.from_readings(@corrected.readings)
  live disputed = record.disputes(offered).filter(date => not @corrected.readings.has(date))

  <div class="correction stack">
    <p role="status">
      "If what you gave before was wrong, these can correct it, and the rest are added as usual. That makes {seasons_after(@past, @disputed)}."
    </p>
    <Remarks lines={changes(record, offered, dates, choices.scale) + uncorrected(@disputed)}/>
    <button disabled={@past.counted.is_empty()} on.click={on.choose(@corrected)}>
      if dates.size == 1 {
        "Correct that day"
      } else {
        "Correct those {dates.size.with_commas()} days"
      }
    </button>
  </div>
}

fn changes(record: Record, offered: Record, dates: [time.Date], scale: Scale) -> List<Text> {
  lines = dates.map(date => {
    (had, given) = (record.given_on(date), offered.given_on(date))
    "On {full_date(date)} you had {describe(had, scale)}. These give {describe(given, scale)}."
  })

  first_few(lines, "days to correct")
}

fn uncorrected(disputed: [time.Date]) -> List<Text> {
  lines = disputed.map(date => "These have no reading to correct {full_date(date)} with.")
  first_few(lines, "days that would stay in dispute")
}

// As in "−1 °C to 21 °C", or "lows between −1 °C and 15 °C, and no high".
fn describe(given: Given, scale: Scale) -> Text {
  if given.lows is some(low)
      and given.highs is some(high)
      and low.least == low.most <= high.least == high.most {
    return "{scale.show(low.least)} to {scale.show(high.least)}"
  }

  "{describe_end("low", given.lows, scale)}, and {describe_end("high", given.highs, scale)}"
}

fn describe_end(end: Str, range: Range?, scale: Scale) -> Text {
  Range { least, most } = range else return "no {end}"
  if least == most { return "a {end} of {scale.show(least)}" }
  "{end}s between {scale.show(least)} and {scale.show(most)}"
}

// A year whose every reading is disputed has no season left, and is named all the same.
fn seasons_after(past: History, disputed: [time.Date]) -> Text {
  years = past.left_out().map(it => it.year) + disputed.map(date => past.calendar.year_of(date))
  names = Set.of(years.sorted()).map(year => past.calendar.year_name(year))
  which = if names.is_empty() { "no year" } else { wording.listed(names) }
  "{past.counted.size.with_noun("season", "seasons")}, with {which} left out"
}

fn dispute_warning(record_name: Str, disputed: [time.Date]) -> Text {
  (how_many, them) = if disputed.size == 1 {
    ("", "That day")
  } else {
    ("{disputed.size.with_commas()} days from ", "Those days")
  }

  "These disagree with “{record_name}” on {how_many}{span_of(disputed)}. {them} would have no reading until corrected."
}

// What a grower needs to see that the file was read rightly, and to mend it if it wasn't.
view Remarks(lines: [Text]) {
  if not lines.is_empty() {
    <ul class="remarks">
      for line in lines { <li>{line}</li> }
    </ul>
  }
}

fn dates_read(parsed: Parsed, findings: Findings) -> List<Text> {
  if findings.readings.is_empty() { return [] }
  span = "The readings are for {span_of(findings.readings.keys())}."
  if not parsed.is_order_guessed { return [span] }
  [span, "The dates were read with the day first. If that's wrong, write them as in 2024-05-31."]
}

// As in "1 January 2026 to 30 June 2026".
fn span_of(dates: [time.Date]) -> Text {
  (some(first), some(last)) = (dates.min(), dates.max()) else return ""
  if first == last { full_date(first) } else { "{full_date(first)} to {full_date(last)}" }
}

fn full_date(date: time.Date) -> Text {
  "{date.day} {time.month_names[date.month - 1]} {date.year}"
}

fn how_read(parsed: Parsed, findings: Findings, scale: Scale) -> List<Text> {
  var lines = List<Text>()
  if parsed.names is some(names) {
    lines.push("The lows are from “{names.low.trim()}”, and the highs from “{names.high.trim()}”.")
    if names.scale is some(stated) and stated != scale {
      lines.push("The header says {stated.symbol}, but you chose to read these as {scale.symbol}.")
    }
  }

  readings = findings.readings.values()
  if readings.map(it => it.low).min() is some(low)
      and readings.map(it => it.high).max() is some(high) {
    lines.push("The readings run from {scale.show(low)} to {scale.show(high)}.")
  }

  lines
}

fn about_years(past: History) -> List<Text> {
  var lines = List<Text>()
  if past.calendar == :southern {
    lines.push("January is warmer than July, so each season runs from July to June.")
  }

  gaps = past.left_out().map(season => wording.gap(past.calendar, season))
  lines + first_few(gaps, "years with gaps")
}

fn flaws(findings: Findings) -> List<Text> {
  lines = findings.skipped.map(skipped => "Line {skipped.line} {skipped.flaw.description}.")
  first_few(lines, "lines that were skipped")
}

fn first_few(lines: [Text], what: Str) -> List<Text> {
  if lines.size <= most_listed { return lines }
  lines[..most_listed - 1] + ["There are {lines.size - most_listed + 1} more {what}."]
}

fn download_example() {
  text = example.write(choices.made_up_place.readings(), choices.scale)
  Files.download(File([text], "made-up-temperatures.csv"))
}
