// The grower's own plan, in which each sowing has its own date.
import ../rules/calendar { Calendar }
import ../rules/garden { Job, Loss }
import ../rules/growth { Outcome }
import ../state/plan
import ./glyph { Glyph }
import ./plan_file { PlanFileButton }
import ./planner { DemandSlider }
import ./sowings_table { SowingsTable }
import ./strips { PipLegend }
import ./wording { unbroken }

pub view GardenPlan(on.browse) {
  <div class="garden" tabindex="-1">
    if plan.sowings.is_empty() {
      <div class="empty">
        <p>
          "Your plan is empty. Pick a variety in the catalog, drag the sowing date to suit it, and press “Add to my plan”."
        </p>
        <button class="primary" on.click={on.browse()}>"Go to the catalog"</button>
      </div>
    } else {
      <section class="planner" aria-label="The whole plan">
        <Headline/>
        <DemandSlider lead="Each should ripen in at least"/>
      </section>
      <section class="garden-sowings">
        <header><h2>"Sowings"</h2><PlanFileButton/></header>
        <SowingsTable/>
        <PipLegend/>
      </section>
      <Jobs/>
      if not plan.tally.setbacks.is_empty() { <Setbacks/> }
    }
  </div>
}

view Headline() {
  live risky = plan.sowings.count(it => not it.verdict.is_kept)

  <hgroup>
    <h2 class="headline">
      "Everything ripened in "
      <strong>"{plan.tally.ripe} of {plan.tally.counted.with_noun("season", "seasons")}"</strong>
    </h2>
    <p class="risky-count">
      {plan.sowings.size.with_noun("sowing", "sowings")}
      if @risky > 0 { ", with {@risky} too risky" }
    </p>
  </hgroup>
}

view Jobs() {
  <section class="jobs">
    <h2>"Jobs"</h2>
    <ol>
      for position, job in plan.jobs key position {
        <li>
          <span class="job-date">{unbroken(wording.job_date(plan.calendar, job.when))}</span>
          <Glyph crop={job.variety.crop}/>
          <span>
            <span class="job">{describe(job)}</span>" "<small>{job.variety.crop.label}</small>
          </span>
        </li>
      }
    </ol>
  </section>
}

fn describe(job: Job) -> Text {
  if job.is_indoors { return "Start {job.variety.name} indoors" }
  "{wording.verb(job.variety.crop.start)} {job.variety.name}"
}

view Setbacks() {
  <section class="setbacks">
    <h2>"What failed, and why"</h2>
    <dl>
      for setback in plan.tally.setbacks {
        <div>
          <dt>{plan.calendar.year_name(setback.year)}</dt>
          for reason, names in by_cause(plan.calendar, setback.losses) {
            <dd><strong>"{reason}: "</strong>{wording.listed(names)}</dd>
          }
        </div>
      }
    </dl>
  </section>
}

// One frost often takes many sowings, so it's named once for all of them.
fn by_cause(dates: Calendar, losses: [Loss]) -> Map<Text, List<Text>> {
  var names = Map<Text, List<Text>>()
  for loss in losses.sorted_by(it => it.outcome.ended) {
    crop = loss.variety.crop.label.lower_ascii()
    name = "{loss.variety.name} ({crop}, {unbroken(dates.short_date(loss.sown))})"
    names.get_or_insert(cause(dates, loss.outcome), []).push(name)
  }

  names
}

fn cause(dates: Calendar, outcome: Outcome) -> Text {
  if outcome.fate == :too_cool { return "Too cool" }
  "Frost on {unbroken(dates.short_date(outcome.ended))}"
}
