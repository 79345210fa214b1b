// Shows what was made of a file or of pasted rows, lays out her choices, and saves the one that she
// makes.
import widgets/toasts
import ../../rules/history
import ../../rules/units { Scale }
import ../../state/choices
import ../../state/own_weather { OwnWeather }
import ../../weather/parsing/parse { Parsed }
import ../../weather/record { Record }
import ../../weather/sheet { Findings }
import ./addition { Addition }
import ./correction { Correction }
import ./remarks { Remarks, about_years, first_few, span_of }
import ./replacement { Replacement }

pub view Preview(name: Str, parsed: Parsed, scale: Scale, on.scale: Scale, on.done) {
  live findings = parsed.sheet.findings(scale)
  live past = history.from_readings(@findings.readings)

  // If she has a record, the remarks on the reading go above all of her choices instead.
  live replacement_remarks = if own_weather.weather is none {
    how_read(parsed, @findings, scale) + about_years(@past) + flaws(@findings)
  } else {
    about_years(@past)
  }

  fn use_them() {
    own_weather.replace_with(OwnWeather(name, parsed.sheet.record(scale)))
    choices.set_place(none)
    choices.set_scale(scale)
    on.done()
  }

  <section class="preview stack" aria-label="What was found">
    <div class="row">
      <h3>{name}</h3>
      <select
        class="end"
        aria-label="Scale of the readings"
        value={scale}
        on.change={on.scale(value)}
      >
        for choice in Scale.all {
          <option value={choice.name}>"Read as {choice.symbol}"</option>
        }
      </select>
    </div>
    if own_weather.weather is some(hers) {
      <Remarks
        lines={
          dates_read(parsed, @findings) + how_read(parsed, @findings, scale) + flaws(@findings)
        }
      />
      <Amendments hers={hers} offered={parsed.sheet.record(scale)} on.done={on.done()}/>
    }
    <Replacement
      past={@past}
      replaced={own_weather.weather?.name}
      remarks={@replacement_remarks}
      on.choose={use_them()}
    />
  </section>
}

// The two choices that keep her record.
view Amendments(hers: OwnWeather, offered: Record, on.done) {
  live disputed = hers.record.value.disputes(offered)
  live corrections = hers.record.value.corrections(offered)

  fn save(record: Record, notice: Str) {
    if not own_weather.amend(hers, record, notice) {
      return toasts.show("Nothing was added, since another tab has just changed your temperatures.")
    }

    choices.set_place(none)
    on.done()
  }

  <Addition
    hers={hers}
    offered={offered}
    disputed={@disputed}
    on.choose={save(value, "The readings were added to “{hers.name}”.")}
  />
  if not @corrections.is_empty() {
    <Correction
      record={hers.record.value}
      offered={offered}
      disputed={@disputed}
      dates={@corrections}
      on.choose={save(value, "“{hers.name}” was corrected.")}
    />
  }
}

fn dates_read(parsed: Parsed, findings: Findings) -> List<Text> {
  if findings.readings.is_empty() { return [] }
  span = "The readings are for {span_of(findings.readings.keys())}."
  if not parsed.is_order_guessed { return [span] }
  [span, "The dates were read with the day first. If that's wrong, write them as in 2024-05-31."]
}

fn how_read(parsed: Parsed, findings: Findings, scale: Scale) -> List<Text> {
  var lines = List<Text>()
  if parsed.names is some(names) {
    lines.push("The lows are from “{names.low.trim()}”, and the highs from “{names.high.trim()}”.")
    if names.scale is some(stated) and stated != scale {
      lines.push("The header says {stated.symbol}, but you chose to read these as {scale.symbol}.")
    }
  }

  readings = findings.readings.values()
  if readings.map(it => it.low).min() is some(low)
      and readings.map(it => it.high).max() is some(high) {
    lines.push("The readings run from {scale.show(low)} to {scale.show(high)}.")
  }

  lines
}

fn flaws(findings: Findings) -> List<Text> {
  lines = findings.skipped.map(skipped => "Line {skipped.line} {skipped.flaw.description}.")
  first_few(lines, "lines that were skipped")
}
