// The catalog, split into the varieties that ripen reliably enough and those that don't.
import fields
import icons { Icon }
import extra/data_table { Query }
import widgets/tabs
import ../rules/calendar { Day }
import ../rules/trial { Verdict }
import ../state/choices
import ../state/derived
import ./glyph { Glyph }
import ./seed_list { SeedListButton }
import ./strips { PipLegend, SeasonPips, YearStrip }
import ./variety_dialog { VarietyDialog }
import ./wording

type Shelf = kept | too_risky

// What the table sorts and searches by.
data Row { id: Text, name: Text, crop: Text, ripe: Int, harvest: Day? }
Row is fields.Fields

const columns: List<data_table.Column> = [
  data_table.column("name", "Variety", also_shows: ["crop"]),
  data_table.column("crop", "Crop", filter: true, hidden: true),
  data_table.column("ripe", "Ripened", searchable: false),
  data_table.column("harvest", "Sowing window and harvest", cell_class: "year", searchable: false),
]

fn row_of(verdict: Verdict) -> Row {
  Row {
    id: verdict.variety.id(),
    name: verdict.variety.name,
    crop: verdict.variety.crop.label,
    ripe: verdict.ripe,
    harvest: verdict.harvest?.middle,
  }
}

pub view CatalogTable(on.pick: Text) {
  var shelf = Shelf.kept
  var query = Query { page_size: 100 }
  var is_adding = false

  live rows = (if @shelf == :kept { derived.kept } else { derived.too_risky }).map(row_of)
  live table = data_table.table(@rows, row => row.id, columns, @query, on.query: @query = value)

  fn reveal_added(id: Str) {
    on.pick(id)
    @shelf = if derived.picked.is_kept { :kept } else { :too_risky }
    @query = Query { page_size: @query.page_size }
    @is_adding = false
  }

  <section class="catalog" aria-label="Catalog">
    <div class="catalog-top">
      <tabs.Tabs
        id="shelves"
        aria-label="Shelves"
        items={Shelf.all}
        selected={@shelf}
        on.select={@shelf = value}
      >
        view label(tab) {
          if tab == :kept {
            "Ripen in time ({derived.kept.size})"
          } else {
            "Too risky ({derived.too_risky.size})"
          }
        }
      </tabs.Tabs>
      <data_table.Search table={@table}/>
      <data_table.Filter table={@table} field="crop"/>
      <button on.click={@is_adding = true}><Icon name={icons.plus}/>"Add a variety"</button>
    </div>
    <tabs.Panel id="shelves">
      if @rows.is_empty() {
        <EmptyShelf shelf={@shelf}/>
      } else {
        <data_table.Table table={@table} label="Varieties" class="varieties" cards={false}>
          view cell(row, field) {
            <Cell id={row.id} field={field} on.pick={on.pick(row.id)}/>
          }
        </data_table.Table>
        if @table.page_count > 1 { <data_table.Footer table={@table}/> }
      }
    </tabs.Panel>
    <div class="catalog-bottom"><PipLegend/><SeedListButton/></div>
  </section>
  if @is_adding {
    <VarietyDialog on.close={@is_adding = false} on.add={reveal_added(value)}/>
  }
}

view Cell(id: Str, field: Str, on.pick) {
  verdict = derived.verdicts.first_where(it => it.variety.id() == id) else return

  match field {
    "name" => <NameCell verdict={verdict} on.pick={on.pick()}/>
    "ripe" => {
      <span class="count">"{verdict.ripe} of {verdict.counted}"</span>
      <SeasonPips outcomes={verdict.outcomes}/>
    }
    else => {
      <YearStrip verdict={verdict}/>
      <div class="dates">
        <span class="window-text" class.none={verdict.window.is_empty()}>
          {wording.short_window(derived.calendar, verdict)}
        </span>
        <span class="harvest-text" class.none={verdict.harvest is none}>
          {wording.short_harvest(derived.calendar, verdict)}
        </span>
      </div>
    }
  }
}

view NameCell(verdict: Verdict, on.pick) {
  variety = verdict.variety

  <div class="variety">
    <Glyph crop={variety.crop}/>
    <div>
      <button
        class="plain name row-link"
        aria-current={variety.id() == derived.picked.variety.id()}
        on.click={on.pick()}
      >
        {variety.name}
      </button>
      <small>
        "{variety.crop.label} · {variety.packet_days.with_noun("day", "days")}"
        if verdict.usual_days is some(days) { ", {days} here" }
      </small>
    </div>
  </div>
}

view EmptyShelf(shelf: Shelf) {
  <div class="empty">
    if shelf == :too_risky {
      <p>"Everything in the catalog ripens often enough from this date."</p>
    } else if trial.best_day(derived.kept_by_day) is some(day) {
      <p>"Nothing that's sown on this date ripens often enough."</p>
      <button class="primary" on.click={choices.sow_on(day)}>
        "Try {derived.calendar.long_date(day)}"
      </button>
    } else {
      <p>"Nothing ripens this often here, on any date. Try asking for fewer seasons."</p>
    }
  </div>
}
