// The page's title, and the choice of weather.
import ../rules/history { History }
import ../state/choices
import ../state/plan
import ../weather/made_up { Place }

pub view Masthead() {
  <header class="masthead">
    <div>
      <h1>"Seeds that ripen in time"</h1>
      <p class="muted">
        "Drag the sowing date, and see what past years would have ripened before the frost."
      </p>
    </div>
    <div class="source">
      <div class="row">
        <select aria-label="Weather" value={choices.place} on.change={choices.set_place(value)}>
          for place in Place.all {
            <option value={place.name}>"{place.label} (made up)"</option>
          }
        </select>
      </div>
      <p class="coverage">{coverage(plan.past)}</p>
    </div>
  </header>
}

// A longer list of years would crowd the page, and the year by year chart shows them all.
const most_years_named = 3

pub fn coverage(past: History) -> Text {
  counted = "{past.counted.size.with_noun("season", "seasons")} counted."
  names = past.left_out().map(season => past.calendar.year_name(season.year))
  which = match names {
    [] => return "{counted} No readings are missing from them."
    [only] => only
    [.., last] if names.size <= most_years_named =>
      "{names[..names.size - 1].join(", ")} and {last}"
    else => "{names.size} years"
  }

  "{counted} {which} left out for missing readings."
}
