// The small charts in each row of the catalog.
import ../rules/growth { Fate, Outcome }
import ../rules/trial { Verdict }
import ../state/choices
import ../state/derived
import ./drawing { Layer, dots }

// One mark for each counted season, in order, colored by how it ended.
pub view SeasonPips(outcomes: [Outcome]) {
  <svg
    class="pips"
    viewBox="0 0 {4 * outcomes.size} 1"
    preserveAspectRatio="none"
    aria-hidden="true"
  >
    for fate in Fate.all { <path data-fate={fate} d={pips(outcomes, fate)}/> }
  </svg>
}

pub view PipLegend() {
  <ul class="legend">
    <li>"Each mark is a season:"</li>
    <li><i class="swatch pale-leaf"></i>"Ripe"</li>
    <li><i class="swatch" data-fate="late_frost"></i>"Late frost"</li>
    <li><i class="swatch" data-fate="early_frost"></i>"Early frost"</li>
    <li><i class="swatch" data-fate="too_cool"></i>"Too cool"</li>
  </ul>
}

fn pips(outcomes: [Outcome], fate: Fate) -> Text {
  var path = ""
  for position, outcome in outcomes {
    if outcome.fate == fate { path.add("M{4 * position} 0h3v1h-3Z") }
  }

  path
}

// The sowing window, the sowing date, and a dot for each season's harvest.
pub view YearStrip(verdict: Verdict) {
  live harvests = verdict.outcomes.filter(it => it.fate == :ripe).map(it => (Int(it.ended), 5))

  <div class="plot strip">
    <div class="initials" aria-hidden="true">
      for month in derived.calendar.months() {
        <span style.flex-grow={month.length} data-initial={month.initial()}></span>
      }
    </div>
    <Layer height={10}>
      for span in verdict.window {
        <rect class="window" x={span.first} y="1" width={span.length()} height="8"/>
      }
      if verdict.harvest is some(spread) {
        <rect
          class="spread"
          x={spread.earliest}
          y="1"
          width={spread.latest - spread.earliest + 1}
          height="8"
        />
      }
      <path class="dots" data-fate="ripe" d={dots(@harvests)}/>
      <path class="sown" d="M{choices.sown}.5 -1v12"/>
    </Layer>
  </div>
}
