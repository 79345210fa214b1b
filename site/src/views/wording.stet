// The sentences that more than one view says.
import ../rules/calendar { Calendar, nearest_day }
import ../rules/history { History, Season }

// A longer list of years would crowd the page.
const most_years_named = 3

pub fn coverage(past: History) -> Text {
  counted = "{past.counted.size.with_noun("season", "seasons")} counted."
  names = past.left_out().map(season => past.calendar.year_name(season.year))
  which = match names {
    [] => return counted
    [only] => only
    [.., last] if names.size <= most_years_named =>
      "{names[..names.size - 1].join(", ")} and {last}"
    else => "{names.size} years"
  }

  "{counted} {which} left out for missing readings."
}

pub fn gap(dates: Calendar, season: Season) -> Text {
  year = dates.year_name(season.year)
  first = season.days.find(:missing) else return "{year} is complete."
  date = dates.short_date(nearest_day(first))
  days = season.missing_days()
  if days == 1 { "{year} lacks {date}." } else { "{year} lacks {days} days, starting with {date}." }
}
