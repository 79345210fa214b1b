import time
import ../../rules/history { Reading }
import ../results { kept }

test "text that isn't weather is refused with a reason" {
  expect parse("") fails Unreadable.no_columns
  expect parse("date,rain,sun\n2020-05-01,3,12") fails Unreadable.no_columns
  expect parse(
    "date,shed min temp,field min temp,max\n2020-05-01,8,-3,12"
  ) fails Unreadable.many_columns
  expect parse("date,low,high,high\n2020-05-01,3,22,12") fails Unreadable.many_columns
  expect parse("date,low,high\nMonday,3,12") fails Unreadable.no_dates
  expect parse("2026-02-29,3,12") fails Unreadable.no_dates
  expect parse("date,low,high\n\"2020-05-01,3,12") fails Unreadable.not_csv
}

test "no cells can make the reader panic" (date: Text, low: Text, high: Text, scale: Scale) {
  parsed = parse("date,low,high\n2020-05-01,{low},{high}\n{date},1,2") catch _ { return }
  _ = history.from_readings(parsed.sheet.findings(scale).readings)
}

test "two columns that could be the date are only refused if they disagree" {
  header = each("Date,Low,High,Date", "Obs Date,Low,High,Date entered", "Day,Low,High,Date entered")
  expect kept("{header}\n2020-05-01,3,12,2020-05-01") == ["2020-05-01 3 °C 12 °C"]
  expect parse("{header}\n2020-05-01,3,12,2020-05-02") fails Unreadable.many_dates
}

test "rows under a second header aren't read as the first one says" {
  for header in ["date,low °F,high °F", "date,high,low", "date,rain,sun"] {
    expect parse(
      "date,low °C,high °C\n2026-05-30,5,15\n{header}\n2026-05-31,30,48"
    ) fails Unreadable.two_headers
  }
}

test "a second header that changes nothing, or has no rows, doesn't get the file refused" {
  year = "date,low,high\n" + "2020-05-01,3,12\n".repeat(365)
  for ending in ["Date,Min °C,Max °C\n2020-05-01,3,12", ",Max,Min\nYear,12,3"] {
    expect kept(year + ending) == ["2020-05-01 3 °C 12 °C"]
  }
}

type Heading = missing | in_names | on_second_line
data Section { heading: Heading, scale: Scale, is_high_first: Bool }

// A night of −5 °C on the given day of May.
fn Section.text(self, day: Int) -> Text {
  (low, high) = if @scale == :celsius { ("-5", "5") } else { ("23", "41") }
  (names, cells) = if @is_high_first {
    ("high #,low #", "{high},{low}")
  } else {
    ("low #,high #", "{low},{high}")
  }

  header = match @heading {
    :missing => ""
    :in_names => "date,{names.replace("#", @scale.symbol)}\n"
    :on_second_line => "date,{names.replace(" #", "")}\n,{@scale.symbol},{@scale.symbol}\n"
  }

  "{header}2020-05-{day},{cells}\n"
}

test "files that are joined end to end are refused, or each is read as its own header says" (
  first: Section,
  second: Section,
  shown: Scale,
) {
  if second.heading == :missing { return }
  text = first.text(1) + second.text(2)
  if first == second {
    expect parse(text).sheet.findings(first.scale).readings.size == 2
  }

  parsed = parse(text) catch _ { return }
  readings = parsed.sheet.findings(parsed.likely_scale(shown)).readings
  for day, section in [first, second] {
    if section.heading == :missing { continue }
    expect readings.get(time.Date { year: 2020, month: 5, day: day + 1 })
      == Reading { low: -450, high: 450 }
  }
}
