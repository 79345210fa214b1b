// The preview's lists of remarks, and the wording that more than one of its parts uses.
import time
import ../../rules/history { History }
import ../wording

const most_listed = 4

// What a grower needs to see that the file was read rightly, and to mend it if it wasn't.
pub view Remarks(lines: [Text]) {
  if not lines.is_empty() {
    <ul class="remarks">
      for line in lines { <li>{line}</li> }
    </ul>
  }
}

pub fn first_few(lines: [Text], what: Str) -> List<Text> {
  if lines.size <= most_listed { return lines }
  lines[..most_listed - 1] + ["There are {lines.size - most_listed + 1} more {what}."]
}

pub fn about_years(past: History) -> List<Text> {
  var lines = List<Text>()
  if past.calendar == :southern {
    lines.push("January is warmer than July, so each season runs from July to June.")
  }

  gaps = past.left_out().map(season => wording.gap(past.calendar, season))
  lines + first_few(gaps, "years with gaps")
}

// A year whose every reading is disputed has no season left, and is named all the same.
pub fn seasons_after(past: History, disputed: [time.Date]) -> Text {
  years = past.left_out().map(it => it.year) + disputed.map(date => past.calendar.year_of(date))
  names = Set.of(years.sorted()).map(year => past.calendar.year_name(year))
  which = if names.is_empty() { "no year" } else { wording.listed(names) }
  "{past.counted.size.with_noun("season", "seasons")}, with {which} left out"
}

// As in "1 January 2026 to 30 June 2026".
pub fn span_of(dates: [time.Date]) -> Text {
  (some(first), some(last)) = (dates.min(), dates.max()) else return ""
  if first == last { full_date(first) } else { "{full_date(first)} to {full_date(last)}" }
}

pub fn full_date(date: time.Date) -> Text {
  "{date.day} {time.month_names[date.month - 1]} {date.year}"
}
