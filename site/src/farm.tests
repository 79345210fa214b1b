// A farm whose seasons can be worked out by hand, for the page's tests.
//
// From 1 April to 31 October, each day runs from 15 °C to 25 °C, which gives a tender crop ten
// degree-days. Every other night falls to −10 °C, which kills every crop. On top of that:
// - 2021 has a frost of −1 °C on 31 May
// - 2022 has one on 10 September
// - 2023 has no reading for 25 December, so it's left out
// - 2024 has a cool June, from 10 °C to 20 °C, which gives five degree-days a day
// - 2025 has nothing unusual
import time

pub const frosty_row = "2021-05-31,-1,21"

// This disagrees with the farm's frost.
pub const mild_row = "2021-05-31,15,25"

pub const farm_coverage = "4 seasons counted. 2023 left out for missing readings."

fn low_and_high(date: time.Date) -> Text {
  match (date.year, date.month, date.day) {
    (2021, 5, 31) | (2022, 9, 10) => "-1,21"
    (2023, 12, 25) => ","
    (2024, 6, _) => "10,20"
    else => plain_day(date)
  }
}

pub fn plain_day(date: time.Date) -> Text {
  if 4 <= date.month <= 10 { "15,25" } else { "-10,0" }
}

pub fn rows(first_year: time.Year, last_year: time.Year, cells: fn(time.Date) -> Text) -> Text {
  dates = time.Date { year: first_year, month: 1, day: 1 }.through(time.Date {
    year: last_year,
    month: 12,
    day: 31,
  })

  "date,low,high\n" + dates.map(date => "{date},{cells(date)}").join("\n")
}

pub fn farm_rows() -> Text { rows(2021, 2025, low_and_high) }

pub fn plain_year(year: time.Year) -> Text { rows(year, year, plain_day) }

// The farm with a plain 2026, all but its 31 May. A frost on that night gives Provider 3 of 5.
pub fn gapped_farm_rows() -> Text {
  rest = plain_year(2026).lines()[1..].filter(line => not line.starts_with("2026-05-31"))
  "{farm_rows()}\n{rest.join("\n")}"
}

// Two seasons, from July 2021 to June 2023, with the farm's winter from May to September.
pub fn southern_rows() -> Text {
  dates =
    time.Date { year: 2021, month: 7, day: 1 }.through(time.Date { year: 2023, month: 6, day: 30 })
  dates.map(date => "{date},{if 5 <= date.month <= 9 { "-10,0" } else { "15,25" }}").join("\n")
}
