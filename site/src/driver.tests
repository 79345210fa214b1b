// Works the page as a grower would, and reads back what it shows, for the page's tests.
import test_tabs { BrowserTab, css, open_tab, role }
import ./farm { farm_rows }
import ./rules/calendar { Calendar }

pub const valley_coverage = "18 seasons counted. 2012 and 2019 left out for missing readings."

pub const paste_field = "Or paste rows from a spreadsheet"
pub const add_button = "Add these to “farm.csv”"
pub const replace_button = "Use these in place of “farm.csv”"

// The weather dialog has to be open.
pub fn drop_file(tab: BrowserTab, name: Str, text: Str) {
  tab.add_file(name, "text/csv", text.bytes)
  tab.drop_files(css(".drop-zone"), [name])
}

// Opens the weather dialog, and stops at the preview. The text is pasted, unless it's given the
// name of a file.
pub fn offer_weather(tab: BrowserTab, text: Str, file: Str? = none) {
  tab.click("Use my own")
  if file is some(name) { drop_file(tab, name, text) } else { tab.paste(paste_field, text) }
}

// Makes the text her record, in place of any that she has.
pub fn use_weather(tab: BrowserTab, text: Str, file: Str? = none) {
  offer_weather(tab, text, file)
  tab.click(css(".preview button", showing: "Use these"))
}

// Adds the text to the record that `open_farm` gave her.
pub fn add_weather(tab: BrowserTab, text: Str, file: Str? = none) {
  offer_weather(tab, text, file)
  tab.click(add_button)
}

// Her record is called farm.csv, and is the farm's unless other rows are given. The date starts on
// 24 May, and the demand at all four of the farm's counted seasons.
pub fn open_farm(text: Str? = none) -> BrowserTab {
  tab = open_tab("/")
  use_weather(tab, text else farm_rows(), file: "farm.csv")
  tab
}

pub fn coverage(tab: BrowserTab) -> Text { tab.texts(css(".coverage")).join("") }

// What the preview says that adding would make.
pub fn promised(tab: BrowserTab) -> Text { tab.texts(css(".addition [role=status]")).join("") }

pub fn weather_shown(tab: BrowserTab) -> Text {
  tab.texts(css(".source option[value='{tab.value("Weather")}']")).join("")
}

// Whether the preview warns that the rows disagree with farm.csv on just that date.
pub fn warns_of(tab: BrowserTab, date: Str) -> Bool {
  tab.texts(role(:alert)).any(it => it.starts_with("These disagree with “farm.csv” on {date}."))
}

pub fn corrections_shown(tab: BrowserTab) -> List<Text> { tab.texts(css(".correction li")) }

pub fn names_shown(tab: BrowserTab) -> List<Text> { tab.texts(css(".varieties .name")) }

// Picks a variety from whichever shelf it's on.
pub fn pick(tab: BrowserTab, name: Str) {
  if not names_shown(tab).has(name) { tab.click(css(".catalog [role=tab][aria-selected=false]")) }
  tab.click(css(".varieties .name", text: name))
}

// Picks Provider, and gives its count.
pub fn provider(tab: BrowserTab) -> Text {
  pick(tab, "Provider")
  tab.texts(css(".tally strong")).join("")
}

// How each year ended for the variety that's picked.
pub fn years_shown(tab: BrowserTab) -> List<Text> { tab.texts(css(".year-labels li")) }

// The variety dialog has to be open.
pub fn fill_in_variety(tab: BrowserTab, name: Str, crop: Str, days: Str) {
  tab.type("Name", name)
  tab.type(css("dialog select"), crop)
  tab.type("Days to maturity on the packet", days)
}

pub fn add_variety(tab: BrowserTab, name: Str, crop: Str, days: Str) {
  show_catalog(tab)
  tab.click("Add a variety")
  fill_in_variety(tab, name, crop, days)
  tab.click("Add it")
}

// How far across the sowing date's chart the middle of a day is.
pub fn pixel_of(tab: BrowserTab, day: Int) -> F64 {
  tab.bounding_box("Sowing date").width * (F64(day) + 0.5) / 366.0
}

pub fn move_date(tab: BrowserTab, days: Int) {
  for _ in 0..days.abs() / 7 {
    tab.press_in("Sowing date", if days > 0 { "pageup" } else { "pagedown" })
  }

  for _ in 0..days.abs() % 7 {
    tab.press_in("Sowing date", if days > 0 { "right" } else { "left" })
  }
}

pub fn click_beside_dialog(tab: BrowserTab) {
  tab.point_at(css("dialog"), -40.0, 20.0)
  tab.pointer_down()
  tab.pointer_up()
}

// Whether all of it lies within a window of that size, with nothing cut off.
pub fn is_in_sight(tab: BrowserTab, target: Str, width: Int, height: Int) -> Bool {
  box = tab.bounding_box(target)
  0.0 <= box.x
    and box.x + box.width <= F64(width)
    and 0.0 <= box.y
    and box.y + box.height <= F64(height)
    and not tab.overflows_horizontally(target)
}

pub fn show_catalog(tab: BrowserTab) { tab.click("Catalog") }

pub fn show_plan(tab: BrowserTab) { tab.click(css("[role=tab]", showing: "My plan")) }

// Adds a variety on a date of the northern year, and opens the plan.
pub fn add_sowing(tab: BrowserTab, name: Str, date: Str) {
  show_catalog(tab)
  day = List.filled_by(366, it => Calendar.northern.short_date(it)).find(date)
    else panic("that's a date")
  tab.point_at("Sowing date", pixel_of(tab, day), 40.0)
  tab.pointer_down()
  tab.pointer_up()
  pick(tab, name)
  tab.click("Add to my plan")
  show_plan(tab)
}

// Each sowing in the plan, as in "Provider, Sow 24 May, 3 of 4, Too risky".
pub fn sowings_shown(tab: BrowserTab) -> List<Text> {
  List.filled_by(tab.count(css(".sowings .name")), row => {
    tab.texts(css(".sowings tbody tr:nth-child({row + 1}) :is(.name, .outdoors, .count, .badge)"))
      .join(", ")
  })
}

pub fn plan_headline(tab: BrowserTab) -> Text { tab.texts(css(".plan .headline")).join("") }

pub fn jobs_shown(tab: BrowserTab) -> List<Text> {
  (dates, jobs) = (tab.texts(css(".job-date")), tab.texts(css(".job")))
  List.filled_by(jobs.size, i => "{dates[i]}: {jobs[i]}")
}
