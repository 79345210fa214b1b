// All that's known about the variety that's been picked from the catalog.
import icons { Icon }
import widgets/toasts
import ../rules/catalog { Start, Variety }
import ../rules/growth { Fate }
import ../rules/sowings { Sowing }
import ../rules/trial { Verdict }
import ../state/choices
import ../state/derived
import ../state/own_sowings
import ../state/own_varieties
import ./glyph { Glyph }
import ./wording
import ./years_chart { YearsChart }

pub view VarietyPanel(verdict: Verdict, on.remove, on.see_plan) {
  <article class="panel">
    <header>
      <Glyph crop={verdict.variety.crop}/>
      <div>
        <h2>{verdict.variety.name}</h2>
        <small>"{verdict.variety.crop.label}, {how_started(verdict.variety.crop.start)}"</small>
      </div>
      if verdict.is_kept {
        <span class="badge success">"Ripens in time"</span>
      } else {
        <span class="badge warning">"Too risky"</span>
      }
    </header>
    <p class="tally">
      <strong>"Ripe in {verdict.ripe} of {verdict.counted.with_noun("season", "seasons")}."</strong>
      {losses(verdict)}
    </p>
    <Facts verdict={verdict}/>
    <AddToPlan variety={verdict.variety} on.see_plan={on.see_plan()}/>
    <YearsChart verdict={verdict}/>
    if own_varieties.is_own(verdict.variety) {
      <button
        class="small"
        on.click={
          own_sowings.remove_with_variety(verdict.variety)
          on.remove()
        }
      >
        "Remove this variety"
      </button>
    }
  </article>
}

view AddToPlan(variety: Variety, on.see_plan) {
  live planned = derived.sowings.filter(it => it.sowing.variety_id == variety.id())
  live date_names = @planned.map(it => derived.calendar.short_date(it.day))

  fn add() {
    sowing = Sowing { variety_id: variety.id(), date: derived.calendar.month_day(choices.sown) }
    if not own_sowings.add(sowing) {
      toasts.show(wording.already_planned(variety.name, derived.calendar, choices.sown))
    }
  }

  <div class="add-to-plan">
    <button class="primary" on.click={add()}><Icon name={icons.plus}/>"Add to my plan"</button>
    <p>
      <span role="status">
        if not @date_names.is_empty() { "Planned for {wording.listed(@date_names)}. " }
      </span>
      if not @date_names.is_empty() {
        <button class="link" on.click={on.see_plan()}>"See my plan"</button>
      }
    </p>
  </div>
}

table how_started(start: Start) -> Str {
  :seeds  => "sown outdoors"
  :plants => "set out as young plants"
  :tubers => "planted as tubers"
}

fn losses(verdict: Verdict) -> Text {
  causes = [
    (Fate.late_frost, "a late frost"),
    (:early_frost, "an early frost"),
    (:too_cool, "want of warmth"),
  ]
  lost = causes.filter_map(((fate, cause)) => {
    count = verdict.outcomes.count(outcome => outcome.fate == fate)
    if count == 0 { none } else { some("{count} to {cause}") }
  })

  if lost.is_empty() { "" } else { " Lost {wording.listed(lost)}." }
}

view Facts(verdict: Verdict) {
  (needs, scale, calendar) = (verdict.variety.needs(), choices.scale, derived.calendar)

  <dl class="facts">
    <dt>"Needs"</dt>
    <dd>
      "{scale.degree_days(needs.total).with_commas()} degree-days above {scale.show(needs.base)}, and dies at {scale.show(needs.killed_at)}"
    </dd>
    <dt>{wording.verb(verdict.variety.crop.start)}</dt>
    <dd>
      if verdict.window.is_empty() {
        <BestChance verdict={verdict}/>
      } else {
        {wording.whole_window(calendar, verdict)}
      }
    </dd>
    <dt>"Harvest"</dt>
    <dd>
      if verdict.harvest is some(spread) {
        {wording.date_range(calendar, spread.earliest, spread.latest)}
        if spread.earliest != spread.latest {
          ", and typically {calendar.short_date(spread.middle)}"
        }
      } else {
        "None from this sowing date"
      }
    </dd>
  </dl>
}

view BestChance(verdict: Verdict) {
  if trial.best_day(verdict.counts) is some(day) {
    "No date is sure enough. The best is "
    <button class="link" on.click={choices.sow_on(day)}>{derived.calendar.short_date(day)}</button>
    ", with {verdict.counts[day]} of {verdict.counted}."
  } else {
    "No date would have ripened it."
  }
}
