// A farm whose seasons can be worked out by hand, for the page's tests.
//
// From 1 April to 31 October, each day runs from 15 °C to 25 °C, which gives a tender crop ten
// degree-days. Every other night falls to −10 °C, which kills every crop. On top of that:
// - 2021 has a frost of −1 °C on 31 May
// - 2022 has one on 10 September
// - 2023 has no reading for 25 December, so it's left out
// - 2024 has a cool June, from 10 °C to 20 °C, which gives five degree-days a day
// - 2025 has nothing unusual
import test_tabs { BrowserTab, css, open_tab }
import time
import ./rules/calendar { Calendar }

fn low_and_high(date: time.Date) -> Text {
  match (date.year, date.month, date.day) {
    (2021, 5, 31) | (2022, 9, 10) => "-1,21"
    (2023, 12, 25) => ","
    (2024, 6, _) => "10,20"
    else => plain_day(date)
  }
}

pub fn plain_day(date: time.Date) -> Text {
  if 4 <= date.month <= 10 { "15,25" } else { "-10,0" }
}

pub fn rows(first_year: time.Year, last_year: time.Year, cells: fn(time.Date) -> Text) -> Text {
  dates = time.Date { year: first_year, month: 1, day: 1 }.through(time.Date {
    year: last_year,
    month: 12,
    day: 31,
  })

  "date,low,high\n" + dates.map(date => "{date},{cells(date)}").join("\n")
}

pub fn farm_rows() -> Text { rows(2021, 2025, low_and_high) }

pub fn offer_file(tab: BrowserTab, name: Str, text: Str) {
  tab.add_file(name, "text/csv", text.bytes)
  tab.drop_files(css(".drop-zone"), [name])
}

pub fn open_record(name: Str, text: Str) -> BrowserTab {
  tab = open_tab("/")
  tab.click("Use my own")
  offer_file(tab, name, text)
  tab.click("Use these temperatures")
  tab
}

// The date starts on 24 May, and the demand at all four of the counted seasons.
pub fn open_farm() -> BrowserTab { open_record("farm.csv", farm_rows()) }

pub fn move_date(tab: BrowserTab, days: Int) {
  for _ in 0..days.abs() / 7 {
    tab.press_in("Sowing date", if days > 0 { "pageup" } else { "pagedown" })
  }

  for _ in 0..days.abs() % 7 {
    tab.press_in("Sowing date", if days > 0 { "right" } else { "left" })
  }
}

pub fn click_beside_dialog(tab: BrowserTab) {
  tab.point_at(css("dialog"), -40.0, 20.0)
  tab.pointer_down()
  tab.pointer_up()
}

// Whether all of it lies within a window of that size, with nothing cut off.
pub fn is_in_sight(tab: BrowserTab, target: Str, width: Int, height: Int) -> Bool {
  box = tab.bounding_box(target)
  0.0 <= box.x
    and box.x + box.width <= F64(width)
    and 0.0 <= box.y
    and box.y + box.height <= F64(height)
    and not tab.overflows_horizontally(target)
}

pub fn show_catalog(tab: BrowserTab) { tab.click("Catalog") }

pub fn show_plan(tab: BrowserTab) { tab.click(css("[role=tab]", showing: "My plan")) }

// Adds a variety on a date of the northern year, from whichever shelf it's on, and opens the plan.
pub fn add_sowing(tab: BrowserTab, name: Str, date: Str) {
  show_catalog(tab)
  day = List.filled_by(366, it => Calendar.northern.short_date(it)).find(date)
    else panic("that's a date")
  tab.point_at(
    "Sowing date",
    tab.bounding_box("Sowing date").width * (F64(day) + 0.5) / 366.0,
    40.0,
  )
  tab.pointer_down()
  tab.pointer_up()
  if not tab.texts(css(".varieties .name")).has(name) {
    tab.click(css(".catalog [role=tab][aria-selected=false]"))
  }

  tab.click(css(".varieties .name", text: name))
  tab.click("Add to my plan")
  show_plan(tab)
}

// Each sowing in the plan, as in "Provider, Sow 24 May, 3 of 4, Too risky".
pub fn sowings_shown(tab: BrowserTab) -> List<Text> {
  List.filled_by(tab.count(css(".sowings .name")), row => {
    tab.texts(css(".sowings tbody tr:nth-child({row + 1}) :is(.name, .outdoors, .count, .badge)"))
      .join(", ")
  })
}

pub fn plan_headline(tab: BrowserTab) -> Text { tab.texts(css(".garden .headline")).join("") }

pub fn jobs_shown(tab: BrowserTab) -> List<Text> {
  (dates, jobs) = (tab.texts(css(".job-date")), tab.texts(css(".job")))
  List.filled_by(jobs.size, i => "{dates[i]}: {jobs[i]}")
}
