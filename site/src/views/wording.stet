// The sentences that more than one view says.
import ../rules/calendar { Calendar, Day, JobDay, nearest_day }
import ../rules/catalog { Start }
import ../rules/history { History, Season }
import ../rules/trial { Verdict }

// A longer list of years would crowd the page.
const most_years_named = 3

// As in "a, b and c".
pub fn listed(items: [Text]) -> Text {
  if items.size <= 1 { return items.join("") }
  "{items[..items.size - 1].join(", ")} and {items[items.size - 1]}"
}

pub fn coverage(past: History) -> Text {
  counted = "{past.counted.size.with_noun("season", "seasons")} counted."
  names = past.left_out().map(season => past.calendar.year_name(season.year))
  if names.is_empty() { return counted }
  which = if names.size <= most_years_named { listed(names) } else { "{names.size} years" }
  "{counted} {which} left out for missing readings."
}

pub fn gap(calendar: Calendar, season: Season) -> Text {
  year = calendar.year_name(season.year)
  first = season.days.find(:missing) else return "{year} is complete."
  date = calendar.short_date(nearest_day(first))
  days = season.missing_days()
  if days == 1 { "{year} lacks {date}." } else { "{year} lacks {days} days, starting with {date}." }
}

// Puts a no-break space after each number, so that a date such as "10 Jul" stays on one line. It's
// for the screen alone, since a spreadsheet wouldn't read that as a date.
pub fn unbroken(words: Str) -> Text {
  var text = "", follows_number = false
  for char in words.chars {
    text.push_char(if char == ' ' and follows_number { '\u{a0}' } else { char })
    follows_number = char.is_digit()
  }

  text
}

pub fn date_range(calendar: Calendar, first: Day, last: Day) -> Text {
  if first == last { return calendar.short_date(first) }
  "{calendar.short_date(first)} – {calendar.short_date(last)}"
}

// What a grower does outdoors on the sowing date.
pub table verb(start: Start) -> Str {
  :seeds  => "Sow"
  :plants => "Set out"
  :tubers => "Plant"
}

pub fn whole_window(calendar: Calendar, verdict: Verdict) -> Text {
  listed(verdict.window.map(span => date_range(calendar, span.first, span.last)))
}

// A window in several pieces is named by its longest, since the days between them aren't safe.
pub fn short_window(calendar: Calendar, verdict: Verdict) -> Text {
  longest = verdict.window.max_by(span => span.length()) else return "No date is sure enough"
  others = verdict.window.size - 1
  more = if others == 0 { "" } else { " (+{others.with_noun("spell", "spells")})" }
  "{verb(verdict.variety.crop.start)} {date_range(calendar, longest.first, longest.last)}{more}"
}

pub fn short_harvest(calendar: Calendar, verdict: Verdict) -> Text {
  spread = verdict.harvest else return "No harvest"
  "Ripe {date_range(calendar, spread.earliest, spread.latest)}"
}

pub fn already_planned(name: Str, calendar: Calendar, day: Day) -> Text {
  "{name} is already in your plan on {calendar.short_date(day)}, and can't have the same date twice."
}

pub fn job_date(calendar: Calendar, when: JobDay) -> Text {
  "{calendar.short_date(when.day)}{if when.is_year_before { ", the year before" } else { "" }}"
}
