// One variety in every past year. Each year is a row, where a wedge grows from the sowing date as
// the warmth adds up, and is the full height of the row when the variety is ripe.
import ../rules/calendar { Calendar, year_length }
import ../rules/growth { Needs, Outcome, running_warmth }
import ../rules/history { Season }
import ../rules/trial { Verdict }
import ../state/choices
import ../state/derived
import ./drawing { Layer, bands, dots, skyline }
import ./scrubber { Scrubber }

// A wedge's height is the percentage of the total that's been gathered.
const row_height = 100

pub view YearsChart(verdict: Verdict) {
  live needs = verdict.variety.needs()

  <div class="years" class.southern={derived.calendar == :southern}>
    <ol class="year-labels" aria-label="Year by year">
      for season in derived.past.seasons {
        outcome = outcome_in(verdict, season)
        <li data-fate={outcome?.fate}>
          <span>"{derived.calendar.year_name(season.year)} "</span>
          <span>{ending(derived.calendar, @needs, season, outcome)}</span>
        </li>
      }
    </ol>
    <p class="odds-label">"Ripe seasons by sowing date"</p>
    <Scrubber label="Sowing date for {verdict.variety.name}">
      for season in derived.past.seasons {
        <YearRow needs={@needs} season={season} outcome={outcome_in(verdict, season)}/>
      }
      <Odds verdict={verdict}/>
    </Scrubber>
  </div>
  <ul class="legend">
    <li><i class="swatch frost"></i>"Killing nights"</li>
    <li><i class="swatch leaf"></i>"Warmth"</li>
    <li><i class="swatch dot" data-fate="ripe"></i>"Ripe"</li>
    <li><i class="swatch dot" data-fate="late_frost"></i>"Late frost"</li>
    <li><i class="swatch dot" data-fate="early_frost"></i>"Early frost"</li>
  </ul>
}

// A season that's left out has no outcome.
fn outcome_in(verdict: Verdict, season: Season) -> Outcome? {
  verdict.outcomes.first_where(outcome => outcome.year == season.year)
}

fn ending(calendar: Calendar, needs: Needs, season: Season, found: Outcome?) -> Text {
  outcome = found else return "{season.missing_days().with_noun("day", "days")} missing"
  date = calendar.short_date(outcome.ended)
  match outcome.fate {
    :ripe => "Ripe {date}"
    :late_frost | :early_frost => "Frost {date}, {needs.percent_of(outcome.warmth)}%"
    :too_cool => "Too cool, {needs.percent_of(outcome.warmth)}%"
  }
}

view YearRow(needs: Needs, season: Season, outcome: Outcome?) {
  live frosts =
    bands(List.filled_by(year_length, day => needs.is_killed_by(season.drawn_on(day))), row_height)
  live gaps = bands(season.days.map(day => day == :missing), row_height)

  <div class="year-row" class.left-out={outcome is none} data-year={season.year}>
    <Layer height={row_height}>
      if outcome is some(grown) {
        <path class="killing-nights" d={@frosts}/>
        <path class="wedge" data-fate={grown.fate} d={wedge(needs, season, grown)}/>
        <path class="dots" data-fate={grown.fate} d={dots([(Int(grown.ended), row_height / 2)])}/>
      } else {
        <path class="gaps" d={@gaps}/>
      }
    </Layer>
  </div>
}

fn wedge(needs: Needs, season: Season, outcome: Outcome) -> Text {
  var path = "M{choices.sown} {row_height}"
  for days_since, warmth in running_warmth(needs, season, choices.sown, outcome) {
    path.add("L{choices.sown + days_since + 1} {row_height - needs.percent_of(warmth)}")
  }

  "{path}V{row_height}Z"
}

// The sowing window is wherever this reaches the line that's demanded.
view Odds(verdict: Verdict) {
  live counts = verdict.counts
  live enough = List.filled_by(year_length, day => {
    if verdict.window.any(span => span.has(day)) { @counts[day] } else { 0 }
  })

  <div class="odds">
    <Layer height={verdict.counted}>
      <path class="all-days" d={skyline(@counts, verdict.counted)}/>
      <path class="window" d={skyline(@enough, verdict.counted)}/>
      <path class="demanded" d="M0 {verdict.counted - derived.needed}H{year_length}"/>
    </Layer>
  </div>
}
