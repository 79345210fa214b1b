// The grower's own plan, in which each sowing has its own date.
import ../rules/calendar { Calendar }
import ../rules/growth { Outcome }
import ../rules/plan { Job, Loss }
import ../state/derived
import ./controls { DemandSlider }
import ./glyph { Glyph }
import ./plan_file { PlanFileButton }
import ./sowings_table { SowingsTable }
import ./strips { PipLegend }
import ./wording { unbroken }

pub view PlanScreen(on.browse) {
  <div class="plan" tabindex="-1">
    if derived.sowings.is_empty() {
      <div class="empty">
        <p>
          "Your plan is empty. Pick a variety in the catalog, drag the sowing date to suit it, and press “Add to my plan”."
        </p>
        <button class="primary" on.click={on.browse()}>"Go to the catalog"</button>
      </div>
    } else {
      <section class="controls" aria-label="The whole plan">
        <Headline/>
        <DemandSlider lead="Each should ripen in at least"/>
      </section>
      <section class="plan-sowings">
        <header><h2>"Sowings"</h2><PlanFileButton/></header>
        <SowingsTable/>
        <PipLegend/>
      </section>
      <Jobs/>
      if not derived.tally.setbacks.is_empty() { <Setbacks/> }
    }
  </div>
}

view Headline() {
  live risky = derived.sowings.count(it => not it.verdict.is_kept)

  <hgroup>
    <h2 class="headline">
      "Everything ripened in "
      <strong>
        "{derived.tally.ripe} of {derived.tally.counted.with_noun("season", "seasons")}"
      </strong>
    </h2>
    <p class="risky-count">
      {derived.sowings.size.with_noun("sowing", "sowings")}
      if @risky > 0 { ", with {@risky} too risky" }
    </p>
  </hgroup>
}

view Jobs() {
  <section class="jobs">
    <h2>"Jobs"</h2>
    <ol>
      for position, job in derived.jobs key position {
        <li>
          <span class="job-date">{unbroken(wording.job_date(derived.calendar, job.when))}</span>
          <Glyph crop={job.variety.crop}/>
          <span>
            <span class="job">{describe(job)}</span>" "<small>{job.variety.crop.label}</small>
          </span>
        </li>
      }
    </ol>
  </section>
}

fn describe(job: Job) -> Text {
  if job.is_indoors { return "Start {job.variety.name} indoors" }
  "{wording.verb(job.variety.crop.start)} {job.variety.name}"
}

view Setbacks() {
  <section class="setbacks">
    <h2>"What failed, and why"</h2>
    <dl>
      for setback in derived.tally.setbacks {
        <div>
          <dt>{derived.calendar.year_name(setback.year)}</dt>
          for reason, names in by_cause(derived.calendar, setback.losses) {
            <dd><strong>"{reason}: "</strong>{wording.listed(names)}</dd>
          }
        </div>
      }
    </dl>
  </section>
}

// One frost often takes many sowings, so it's named once for all of them.
fn by_cause(calendar: Calendar, losses: [Loss]) -> Map<Text, List<Text>> {
  var names = Map<Text, List<Text>>()
  for loss in losses.sorted_by(it => it.outcome.ended) {
    crop = loss.variety.crop.label.lower_ascii()
    name = "{loss.variety.name} ({crop}, {unbroken(calendar.short_date(loss.sown))})"
    names.get_or_insert(cause(calendar, loss.outcome), []).push(name)
  }

  names
}

fn cause(calendar: Calendar, outcome: Outcome) -> Text {
  if outcome.fate == :too_cool { return "Too cool" }
  "Frost on {unbroken(calendar.short_date(outcome.ended))}"
}
