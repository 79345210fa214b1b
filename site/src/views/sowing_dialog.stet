// Changes a sowing. Nothing is saved until she says so, since the list would shift under her keys,
// and the way to a date may lead through one that's taken.
import time
import widgets/dialog
import ../rules/calendar { MonthDay }
import ../rules/plan { Planned }
import ../rules/sowings { Sowing, Weeks }
import ../state/derived
import ../state/own_sowings
import ./wording

pub view SowingDialog(planned: Planned, on.close, on.save: Sowing) {
  var day = planned.sowing.date.day
  var month: time.Month = planned.sowing.date.month
  var weeks_typed = planned.weeks_indoors().map(weeks => "{weeks}") else ""
  var problem: Text? = none

  live variety = planned.verdict.variety
  live is_started_indoors = planned.weeks_indoors() is not none

  fn submit() {
    date = MonthDay.checked(@month, @day)
      else return refuse("There's no {@day} {time.month_names[@month - 1]}.")

    weeks = read_weeks(@weeks_typed)
    if @is_started_indoors and weeks is none {
      return refuse("Give a whole number of weeks from 1 to 12.")
    }

    wanted = Sowing { ..planned.sowing, date, weeks }
    match own_sowings.revise(planned.sowing.date, wanted) {
      :made => on.save(wanted)
      :gone => refuse("This sowing has been moved or removed since you opened it.")
      :date_taken => refuse(
        wording.already_planned(@variety.name, derived.calendar, derived.calendar.place_of(date))
      )
    }
  }

  fn refuse(reason: Str) { @problem = reason }

  <dialog.AlertDialog
    class="sowing-dialog"
    aria-label="Change {@variety.name}"
    on.close={on.close()}
  >
    <form on.submit={submit()} on.input={@problem = none}>
      <h2>{@variety.name}</h2>
      <fieldset>
        <legend>"{wording.verb(@variety.crop.start)} on"</legend>
        <div class="row">
          <select aria-label="Day" autofocus value={edit @day}>
            for number in 1..=31 { <option value={number}>"{number}"</option> }
          </select>
          <select aria-label="Month" value={edit @month}>
            for it in derived.calendar.months() { <option value={it.number}>{it.name()}</option> }
          </select>
        </div>
        <small class="window-hint">
          if planned.verdict.window.is_empty() {
            "No date is sure enough."
          } else {
            "Its window is {wording.unbroken(wording.whole_window(derived.calendar, planned.verdict))}."
          }
        </small>
      </fieldset>
      if @is_started_indoors {
        <label>
          "Weeks indoors, from 1 to 12" <input inputmode="numeric" value={edit @weeks_typed}/>
        </label>
      }
      if @problem is some(reason) {
        <p class="alert danger" role="alert">{wording.unbroken(reason)}</p>
      }
      <footer>
        <button type="button" on.click={on.close()}>"Cancel"</button>
        <button class="primary">"Save"</button>
      </footer>
    </form>
  </dialog.AlertDialog>
}

fn read_weeks(typed: Str) -> Weeks? { Weeks.of(try typed.trim().to_int()) }
