import ./parse { parse }

// A hundred days, of which some have the first high and the rest have the second.
fn scale_of(count: Int, high: Int, usual: Int) -> Scale {
  lines = List.filled_by(100, day => "2020-05-01,0,{if day < count { high } else { usual }}")
  parse(lines.join("\n")).likely_scale(:celsius)
}

test "a cold place's Fahrenheit is noticed, and a few slips or marks don't look like it" {
  expect scale_of(10, 55, usual: 30) == :fahrenheit
  expect scale_of(2, 55, usual: 30) == :celsius
  expect scale_of(50, 999, usual: 30) == :celsius and scale_of(50, 48, usual: 30) == :celsius
}

test "a header that says °F is believed, even of a cold place" {
  expect parse("date,low °F,high °F\n2020-05-01,25,45").likely_scale(:celsius) == :fahrenheit
}

test "blank days don't make Fahrenheit look like Celsius" {
  expect parse("2020-05-01,25,58" + "\n2020-05-02,,".repeat(20)).likely_scale(:celsius)
    == :fahrenheit
}

test "lines with no reading never change the guess at the scale" (
  high: u8,
  count: u8,
  shown: Scale,
) {
  text = "2020-05-01,0,{high}"
  filler = each("2020-05-02,,", "2020-05-02,-99,-99", "2020-05-02,999,999", "Total,55,55")
  expect parse(text + "\n{filler}".repeat(count)).likely_scale(shown)
    == parse(text).likely_scale(shown)
}

test "fewer than 365 rows that look like °C take the scale that's shown" (shown: Scale) {
  winter_day = "2023-12-25,14,32\n"
  expect parse(winter_day).likely_scale(shown) == shown
  expect parse("date,low,high\n" + winter_day.repeat(364)).likely_scale(shown) == shown
  expect parse(winter_day + "2023-12-26,,\n".repeat(364)).likely_scale(shown) == shown
  expect parse(winter_day.repeat(365)).likely_scale(shown) == :celsius
}

test "a row that names its scale or can only be °F doesn't take the one that's shown" (
  shown: Scale,
) {
  expect parse("date,low °C,high °C\n2023-12-25,14,32").likely_scale(shown) == :celsius
  expect parse("date,low °F,high °F\n2023-12-25,14,32").likely_scale(shown) == :fahrenheit
  expect parse("2023-07-25,59,77").likely_scale(shown) == :fahrenheit
}
