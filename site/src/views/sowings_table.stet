// The sowings in the plan, each with the figures for its own date.
import fields
import icons { Icon }
import extra/data_table { Query }
import widgets/toasts
import ../rules/calendar { Day }
import ../rules/plan { Planned }
import ../rules/sowings { Sowing }
import ../rules/trial { Verdict }
import ../state/derived
import ../state/own_sowings
import ./glyph { Glyph }
import ./sowing_dialog { SowingDialog }
import ./strips { SeasonPips }
import ./wording { unbroken }

// The plan has an order of its own, so the table has nothing to sort by.
data Row { id: Text, position: Int }
Row is fields.Fields

const columns: List<data_table.Column> = [
  data_table.column("variety", "Variety", cell_class: "wrap", has_data: false),
  data_table.column("when", "When", cell_class: "wrap", has_data: false),
  data_table.column("ripe", "Ripened", has_data: false),
  data_table.column("harvest", "Harvest", has_data: false),
  data_table.actions_column("Change or remove", width: 130),
]

pub view SowingsTable() {
  var query = Query { page_size: 100 }
  var changing: Planned? = none

  live rows = List.filled_by(derived.sowings.size, position => {
    sowing = derived.sowings[position].sowing
    Row { id: "{sowing.date.month}-{sowing.date.day} {sowing.variety_id}", position }
  })

  live table = data_table.table(@rows, row => row.id, columns, @query, on.query: @query = value)

  // A sowing with a new date is a new row, which may be anywhere, so the focus follows it there.
  fn follow(sowing: Sowing) {
    @changing = none
    position = derived.sowings.find_where(it => it.sowing == sowing) else return
    @query.page = position / @query.page_size + 1
    Window.focus("change-sowing-{position}")
  }

  <data_table.Table table={@table} label="Sowings" class="sowings" cards={false}>
    view cell(row, field) {
      planned = derived.sowings.get(row.position) else return
      match field {
        "variety" => <NameCell planned={planned}/>
        "when" => <WhenCell planned={planned} on.move={follow(value)}/>
        "ripe" => <CountCell verdict={planned.verdict}/>
        "harvest" => <HarvestCell verdict={planned.verdict}/>
        else => <Buttons planned={planned} position={row.position} on.change={@changing = planned}/>
      }
    }
  </data_table.Table>
  if @table.page_count > 1 { <data_table.Footer table={@table}/> }
  if @changing is some(planned) {
    <SowingDialog planned={planned} on.close={@changing = none} on.save={follow(value)}/>
  }
}

view NameCell(planned: Planned) {
  variety = planned.verdict.variety

  <div class="variety">
    <Glyph crop={variety.crop}/>
    <div>
      <span class="name">{variety.name}</span>
      <small>{variety.crop.label}</small>
    </div>
  </div>
}

view WhenCell(planned: Planned, on.move: Sowing) {
  verb = wording.verb(planned.verdict.variety.crop.start)

  <span class="outdoors">
    "{verb} " <strong>{unbroken(derived.calendar.short_date(planned.day))}</strong>
  </span>
  if planned.indoor_start(derived.calendar) is some(start) {
    <small class="indoors">
      "Start indoors {unbroken(wording.job_date(derived.calendar, start))}"
    </small>
  }
  if not planned.verdict.is_kept { <Offer planned={planned} on.move={on.move(value)}/> }
}

view Offer(planned: Planned, on.move: Sowing) {
  live name = planned.verdict.variety.name

  fn move_to(day: Day) {
    wanted = Sowing { ..planned.sowing, date: derived.calendar.month_day(day) }
    if own_sowings.revise(planned.sowing.date, wanted) == :made {
      on.move(wanted)
    } else {
      toasts.show("{@name} wasn't moved, since another tab has just changed the plan.")
    }
  }

  <div class="offer">
    if planned.nearest_safe_day(derived.calendar, own_sowings.saved) is some(day) {
      (from, to) = (derived.calendar.short_date(planned.day), derived.calendar.short_date(day))
      <button class="small" aria-label="Move to {to}: {@name} on {from}" on.click={move_to(day)}>
        "Move to {unbroken(to)}"
      </button>
    } else if planned.verdict.window.is_empty() {
      <small>"No date is sure enough."</small>
    } else {
      <small>"Every date that's sure enough is already in your plan."</small>
    }
  </div>
}

view CountCell(verdict: Verdict) {
  <span class="count">"{verdict.ripe} of {verdict.counted}"</span>
  if not verdict.is_kept { <span class="badge warning">"Too risky"</span> }
  <SeasonPips outcomes={verdict.outcomes}/>
}

view HarvestCell(verdict: Verdict) {
  <span class="harvest-text" class.none={verdict.harvest is none}>
    {unbroken(wording.short_harvest(derived.calendar, verdict))}
  </span>
  if verdict.harvest is some(spread) {
    <small class="typical">
      "Typically {unbroken(derived.calendar.short_date(spread.middle))}"
    </small>
  }
}

view Buttons(planned: Planned, position: Int, on.change) {
  (variety, date) = (planned.verdict.variety, derived.calendar.short_date(planned.day))

  <button
    id="change-sowing-{position}"
    class="small"
    aria-label="Change {variety.name} on {date}"
    on.click={on.change()}
  >
    "Change"
  </button>
  <button
    class="ghost icon small"
    aria-label="Remove {variety.name} on {date}"
    on.click={own_sowings.remove(variety, planned.sowing.date, unbroken(date))}
  >
    <Icon name={icons.trash_2}/>
  </button>
}
