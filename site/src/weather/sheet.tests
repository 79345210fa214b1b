import random
import ./parsing/parse { parse }
import ./parsing/unreadable { Unreadable }

// Each reading as text, in °C.
fn kept(text: Str, scale: Scale = :celsius) -> List<Text> {
  parse(text).sheet.findings(scale).readings.map((date, reading) => {
    "{date} {Scale.celsius.show(reading.low)} {Scale.celsius.show(reading.high)}"
  })
}

fn flaws(text: Str) -> List<(Int, Flaw)> {
  parse(text).sheet.findings(:celsius).skipped.map(skipped => (skipped.line, skipped.flaw))
}

test "files are read with any of the usual separators, with a header or without" {
  texts = [
    "date,low,high\n2020-05-31,-1.5,12\n",
    "Datum;Tmax;Tmin\r\n31.05.2020;12,0;-1,5\r\n;;\r\n",
    "5/31/2020\t-1.5\t12",
    "2020-05-31, 12, -1.5",
    "latitude,longitude,elevation\n46.5,9.8,1700\n\ntime,temperature_2m_min,temperature_2m_max\n2020-05-31,-1.5,12",
    "\"NAME\",\"DATE\",\"TMAX\",\"TMIN\"\n\"STOWE, VT\",\"2020-05-31\",\"12\",\"-1.5\"",
  ]

  for text in texts {
    expect kept(text) == ["2020-05-31 −1.5 °C 12 °C"] and flaws(text).is_empty()
  }
}

test "one date that can only be month first settles the order of the rest" {
  expect kept("5/6/2020,1,2\n5/13/2020,1,2") == ["2020-05-06 1 °C 2 °C", "2020-05-13 1 °C 2 °C"]
}

test "dates that could be either way are read day first" {
  expect kept("5/6/2020,1,2") == ["2020-06-05 1 °C 2 °C"]
  expect kept("5/6/2020,1,2\n13/5/2020,1,2") == ["2020-06-05 1 °C 2 °C", "2020-05-13 1 °C 2 °C"]
}

test "the order is only called a guess where the other would give other dates, and as many" {
  expect parse("5/6/2020,1,2").is_order_guessed
  for text in ["2020-06-05,1,2", "5/5/2020,1,2", "5/6/2020,1,2\n5/13/2020,1,2", "13/5/2020,1,2"] {
    expect not parse(text).is_order_guessed
  }
}

test "with no header, one reversed line doesn't turn the others round" {
  text = "2020-05-01,3,12\n2020-05-02,12,3\n2020-05-03,4,12"
  expect kept(text) == ["2020-05-01 3 °C 12 °C", "2020-05-03 4 °C 12 °C"]
  expect flaws(text) == [(2, :reversed)]
}

test "the mark that a spreadsheet puts before UTF-8 doesn't lose the first line" {
  for header in ["", "date,low,high\n"] {
    expect kept("\u{feff}{header}2020-05-01,3,12") == ["2020-05-01 3 °C 12 °C"]
  }
}

test "a line that's cut short or has a mark for no reading gives nothing, in either order" {
  for header in ["date,low,high", "date,high,low"] {
    text = "{header}\n2020-05-01,3\n2020-05-02,3,999\n2020-05-03,3,-99\n2020-05-04"
    expect kept(text).is_empty() and flaws(text).map(it => it.1) == List.filled(4, Flaw.no_reading)
  }
}

// A hundred days, of which some have the first high and the rest have the second.
fn scale_of(count: Int, high: Int, usual: Int) -> Scale {
  lines = List.filled_by(100, day => "2020-05-01,0,{if day < count { high } else { usual }}")
  parse(lines.join("\n")).likely_scale(:celsius)
}

test "a cold place's Fahrenheit is noticed, and a few slips or marks don't look like it" {
  expect scale_of(10, 55, usual: 30) == :fahrenheit
  expect scale_of(2, 55, usual: 30) == :celsius
  expect scale_of(50, 999, usual: 30) == :celsius and scale_of(50, 48, usual: 30) == :celsius
}

test "a header that says °F is believed, even of a cold place" {
  expect parse("date,low °F,high °F\n2020-05-01,25,45").likely_scale(:celsius) == :fahrenheit
}

test "blank days don't make Fahrenheit look like Celsius" {
  expect parse("2020-05-01,25,58" + "\n2020-05-02,,".repeat(20)).likely_scale(:celsius)
    == :fahrenheit
}

test "lines with no reading never change the guess at the scale" (
  high: u8,
  count: u8,
  shown: Scale,
) {
  text = "2020-05-01,0,{high}"
  filler = each("2020-05-02,,", "2020-05-02,-99,-99", "2020-05-02,999,999", "Total,55,55")
  expect parse(text + "\n{filler}".repeat(count)).likely_scale(shown)
    == parse(text).likely_scale(shown)
}

test "fewer than 365 rows that look like °C take the scale that's shown" (shown: Scale) {
  winter_day = "2023-12-25,14,32\n"
  expect parse(winter_day).likely_scale(shown) == shown
  expect parse("date,low,high\n" + winter_day.repeat(364)).likely_scale(shown) == shown
  expect parse(winter_day + "2023-12-26,,\n".repeat(364)).likely_scale(shown) == shown
  expect parse(winter_day.repeat(365)).likely_scale(shown) == :celsius
}

test "a row that names its scale or can only be °F doesn't take the one that's shown" (
  shown: Scale,
) {
  expect parse("date,low °C,high °C\n2023-12-25,14,32").likely_scale(shown) == :celsius
  expect parse("date,low °F,high °F\n2023-12-25,14,32").likely_scale(shown) == :fahrenheit
  expect parse("2023-07-25,59,77").likely_scale(shown) == :fahrenheit
}

test "a doubtful reading is left missing, and its line is named" {
  text = """
    date,low,high
    2020-05-01,,12
    2020-05-02,-9999,12
    2020-05-03,14,12
    2020-05-32,3,12
    2020-05-05,3
    2020-05-06,NaN,12
    2020-05-07,3,12
    """

  expect kept(text) == ["2020-05-07 3 °C 12 °C"]
  expect flaws(text) == [
    (2, :no_reading), (3, :no_reading), (4, :reversed), (5, :no_date), (6, :no_reading),
    (7, :no_reading),
  ]
}

test "a row that a stray comma has shifted isn't believed" {
  text = "date,low,high\n2020-05-01,-1,5,12\n2020-05-02,3,12,"
  expect kept(text) == ["2020-05-02 3 °C 12 °C"] and flaws(text) == [(2, :extra_cells)]
}

test "a date may be repeated, but one with two different readings has none" {
  expect kept("2020-05-01,3,12\n2020-05-01,3,12") == ["2020-05-01 3 °C 12 °C"]
  text = "2020-05-01,3,12\n2020-05-01,-3,12\n2020-05-01,3,12"
  expect kept(text).is_empty() and flaws(text) == [(2, :conflict)]
}

test "a frost on a line that's skipped isn't hidden by a mild line for the same date" {
  frosty = "2020-05-01,{each("-3,", "-3,999", "12,-3", "-3,5,12")}"
  expect kept("date,low,high\n{frosty}\n2020-05-01,3,12").is_empty()
  expect flaws("date,low,high\n{frosty}\n2020-05-01,3,12") == [(2, :conflict)]
  expect kept("date,low,high\n2020-05-01,3,12\n{frosty}").is_empty()
}

test "a line that's skipped doesn't spoil a whole reading that it agrees with" {
  text = "date,low,high\n2020-05-01,{each(",", "3,", "-99,12")}\n2020-05-01,3,12"
  expect kept(text) == ["2020-05-01 3 °C 12 °C"] and flaws(text) == [(2, :no_reading)]
}

test "two columns that could be the date are only refused if they disagree" {
  header = each("Date,Low,High,Date", "Obs Date,Low,High,Date entered", "Day,Low,High,Date entered")
  expect kept("{header}\n2020-05-01,3,12,2020-05-01") == ["2020-05-01 3 °C 12 °C"]
  expect parse("{header}\n2020-05-01,3,12,2020-05-02") fails Unreadable.many_dates
}

test "text that isn't weather is refused with a reason" {
  expect parse("") fails Unreadable.no_columns
  expect parse("date,rain,sun\n2020-05-01,3,12") fails Unreadable.no_columns
  expect parse(
    "date,shed min temp,field min temp,max\n2020-05-01,8,-3,12"
  ) fails Unreadable.many_columns
  expect parse("date,low,high,high\n2020-05-01,3,22,12") fails Unreadable.many_columns
  expect parse("date,low,high\nMonday,3,12") fails Unreadable.no_dates
  expect parse("2026-02-29,3,12") fails Unreadable.no_dates
  expect parse("date,low,high\n\"2020-05-01,3,12") fails Unreadable.not_csv
}

test "no cells can make the reader panic" (date: Text, low: Text, high: Text, scale: Scale) {
  parsed = parse("date,low,high\n2020-05-01,{low},{high}\n{date},1,2") catch _ { return }
  _ = history.from_readings(parsed.sheet.findings(scale).readings)
}

// No list could have everything that a station measures, so some of these are on none.
table Measured | word: Str {
  inside       | "Inside"
  soil         | "Soil"
  greenhouse   | "Greenhouse"
  concrete     | "Concrete"
  normal       | "Normal"
  wet_bulb     | "Wet Bulb"
}

type Spelling = before | between | joined | snake

fn column_name(spelling: Spelling, word: Str, end: Str) -> Text {
  match spelling {
    :before => "{word} {end} Temp"
    :between => "{end} {word} Temperature (°C)"
    :joined => "{word}Temp{end}"
    :snake => "{word}_temperature_2m_{end}".lower_ascii()
  }
}

test "the air's columns are read, whatever else is measured and wherever it stands" (
  spelling: Spelling,
  others: List<(Measured, Spelling)>,
  seed: Int,
) {
  air = each("", "Air", "Outdoor")
  var cells: List<(Text, Text)> = [
    ("Date", "2020-05-01"),
    (column_name(spelling, air, "Min"), "-3"),
    (column_name(spelling, air, "Max"), "12"),
  ]

  for (other, its_spelling) in others {
    cells.push((column_name(its_spelling, other.word, "Min"), "8"))
    cells.push((column_name(its_spelling, other.word, "Max"), "22"))
  }

  var rng = random.new(seed)
  rng.shuffle(edit cells)
  text = "{cells.map(it => it.0).join(",")}\n{cells.map(it => it.1).join(",")}"
  expect kept(text) == ["2020-05-01 −3 °C 12 °C"]
}

// The ways that a header states a scale, where # stands for its letter and * for its name.
const scale_spellings: List<Text> = [
  " °#", " (°#)", "°#", " º#", " \u{fffd}#", " #", "#", " (#)", " [#]", "_#", " deg#", " (deg #)",
  " degrees #", "Degrees#", " *", "*", " (*)", " sign", "sign",
]

fn stating(name: Str, spelling: Str, scale: Scale) -> Text {
  (letter, word, sign) = if scale == :celsius {
    ("C", "Celsius", "℃")
  } else {
    ("F", "Fahrenheit", "℉")
  }

  name + spelling.replace("#", letter).replace("*", word).replace("sign", sign)
}

fn with_capitals(header: Str) -> List<Text> { [header, header.lower_ascii(), header.upper_ascii()] }

const name_pairs: List<(Text, Text)> = [
  ("Low", "High"), ("TMIN", "TMAX"), ("Min Temperature", "Max Temperature"), ("MinTemp", "MaxTemp"),
  ("temp_min", "temp_max"), ("Shed Min Temp", "Shed Max Temp"),
  ("Plot C Min Temp", "Plot C Max Temp"), ("Min Temp (Bed F)", "Max Temp (Bed F)"),
]

test "a header's scale is taken whatever is shown, however it's spelled and whatever it follows" {
  (scale, shown) = each((Scale.celsius, Scale.fahrenheit), (Scale.fahrenheit, Scale.celsius))
  (low, high) = each(name_pairs)
  spelling = each(scale_spellings)
  header =
    each(with_capitals("Date,{stating(low, spelling, scale)},{stating(high, spelling, scale)}"))
  expect parse("{header}\n2026-05-31,30,48").likely_scale(shown) == scale
}

test "the rarer names of the scales are understood" (shown: Scale) {
  (word, scale) = each(
    ("Celcius", Scale.celsius),
    ("Centigrade", Scale.celsius),
    ("Farenheit", Scale.fahrenheit),
    ("Fahr", Scale.fahrenheit),
  )

  expect parse("Date,Low ({word}),High\n2026-05-31,30,48").likely_scale(shown) == scale
}

test "a letter after a sensor is only its scale at the very end of the name" (shown: Scale) {
  expect parse("Date,Min Temp Sensor F,Max Temp Sensor F\n2026-05-31,30,48").likely_scale(shown)
    == :fahrenheit
  expect parse("Date,Min Temp (Sensor F),Max Temp (Sensor F)\n2026-05-31,30,48").likely_scale(shown)
    == shown
}

test "a header that states no scale isn't given one" (shown: Scale) {
  (low, high) = each(
    name_pairs
      + [("Min Temp at 5 ft", "Max Temp at 5 ft"), ("Min Temp of Roof", "Max Temp of Roof")]
  )
  header = each(with_capitals("Date,{low},{high}"))
  expect parse("{header}\n2026-05-31,30,48").likely_scale(shown) == shown
}

test "a low and a high that state both scales between them are never read" {
  (one, other) = (each(scale_spellings), each(scale_spellings))
  (celsius, fahrenheit) = (stating("Low", one, :celsius), stating("High", other, :fahrenheit))
  header = each("{celsius},{fahrenheit}", "{stating("{celsius} /", other, :fahrenheit)},High")
  expect parse("Date,{header}\n2026-05-31,30,48") fails Unreadable.two_scales
}

test "a scale that's on a line of its own under the names is the header's" {
  expect parse("Date,Low,High\n,°F,°F\n2026-05-31,30,48").likely_scale(:celsius) == :fahrenheit
  expect flaws("Date,Low,High\n,°F,°F\n2026-05-31,30,48").is_empty()
  expect parse("Date,Low,High\n,°C,°F\n2026-05-31,-1,48") fails Unreadable.two_scales
}

test "rows under a second header aren't read as the first one says" {
  for header in ["date,low °F,high °F", "date,high,low", "date,rain,sun"] {
    expect parse(
      "date,low °C,high °C\n2026-05-30,5,15\n{header}\n2026-05-31,30,48"
    ) fails Unreadable.two_headers
  }
}

test "a second header that changes nothing, or has no rows, doesn't get the file refused" {
  year = "date,low,high\n" + "2020-05-01,3,12\n".repeat(365)
  for ending in ["Date,Min °C,Max °C\n2020-05-01,3,12", ",Max,Min\nYear,12,3"] {
    expect kept(year + ending) == ["2020-05-01 3 °C 12 °C"]
  }
}

test "a frost above the header isn't hidden by a mild line below it" {
  text = "2026-05-31,-1,9,frost\ndate,low,high,note\n2026-05-31,15,25,"
  expect kept(text).is_empty() and flaws(text) == [(1, :conflict)]
}

type Heading = missing | in_names | on_second_line
data Section { heading: Heading, scale: Scale, is_high_first: Bool }

// A night of −5 °C on the given day of May.
fn Section.text(self, day: Int) -> Text {
  (low, high) = if @scale == :celsius { ("-5", "5") } else { ("23", "41") }
  (names, cells) = if @is_high_first {
    ("high #,low #", "{high},{low}")
  } else {
    ("low #,high #", "{low},{high}")
  }

  header = match @heading {
    :missing => ""
    :in_names => "date,{names.replace("#", @scale.symbol)}\n"
    :on_second_line => "date,{names.replace(" #", "")}\n,{@scale.symbol},{@scale.symbol}\n"
  }

  "{header}2020-05-{day},{cells}\n"
}

test "files that are joined end to end are refused, or each is read as its own header says" (
  first: Section,
  second: Section,
  shown: Scale,
) {
  if second.heading == :missing { return }
  text = first.text(1) + second.text(2)
  if first == second {
    expect parse(text).sheet.findings(first.scale).readings.size == 2
  }

  parsed = parse(text) catch _ { return }
  readings = parsed.sheet.findings(parsed.likely_scale(shown)).readings
  for day, section in [first, second] {
    if section.heading == :missing { continue }
    expect readings.get(time.Date { year: 2020, month: 5, day: day + 1 })
      == Reading { low: -450, high: 450 }
  }
}

test "a dated line with a temperature is used or named, wherever it stands" (
  above: u8,
  has_title: Bool,
) {
  var lines = List.filled_by(4, day => "2020-05-0{day + 1},3,12,dry")
  lines.insert(above % 4, "date,low,high,note")
  if has_title { lines.insert(0, "Elm Farm,46.5,9.8,1700") }
  text = lines.join("\n")
  expect kept(text).size + flaws(text).size == 4
}

test "with no header, a bad line is skipped and named in the same way wherever it stands" {
  bad = each(
    "2026-02-29,0,1",
    "31/31/2026,0,1",
    "26-05-30,0,1",
    "May 30,0,1",
    ",0,1",
    "2026-O5-30,NA,1",
    "2026-02-29,NA,NA",
    "20260229,,",
    "2026-02-29",
    "2026-05-30,1",
    "2026-05-30,-1,5,12",
  )

  separator = each(",", ";", "\t")
  good = List.filled_by(each(1, 3), day => "2026-06-0{day + 1},-1,12")
  (last, expected) = (good + [bad], kept(good.join("\n")))
  [(_, flaw)] = flaws(last.join("\n")) else panic("only the bad line is skipped")
  for position in 0..=good.size {
    text = (good[..position] + [bad] + good[position..]).join("\n").replace(",", separator)
    expect kept(text) == expected and flaws(text) == [(position + 1, flaw)]
  }
}

test "a first line that may name other columns isn't skipped as a bad row" {
  first = each("date,rain,sun", "2026,rain,sun", "Date,10,20", "Soil,,", "日付,雨量,日照")
  expect parse("{first}\n2026-05-31,3,12") fails Unreadable.no_columns
  expect parse("2026-05-29,3,12,9\n2026-05-30,3,12,9\n2026-05-31,3,12") fails Unreadable.no_columns
}
