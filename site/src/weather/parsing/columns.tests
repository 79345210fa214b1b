import random
import test_tabs { css, open_tab }
import ../../driver { add_button, offer_weather, open_farm, provider, use_weather }
import ../../farm { gapped_farm_rows, rows }
import ../results { flaws, kept }
import ./parse { parse }

fn found(header: Str) -> (Int, Int, Int)? {
  columns = try from_header(header.split(',').list().map(cell => "{cell}"))
  (columns.date, columns.low, columns.high)
}

test "the headers that weather services write are recognized" {
  expect found("date,low,high") == (0, 1, 2)
  expect found("STATION,NAME,DATE,PRCP,TMAX,TMAX_ATTRIBUTES,TMIN,TMIN_ATTRIBUTES") == (2, 6, 4)
  expect found("Climate ID,Date/Time,Max Temp Flag,Max Temp (°C),Min Temp (°C)") == (1, 4, 3)
  expect found("time,temperature_2m_max (°F),temperature_2m_min (°F)") == (0, 2, 1)
  expect found("Datum, Minimum °C , Maximum °C") == (0, 1, 2)
  expect found("Date,Max °F,Max °C,Min °C,Min °F") == (0, 3, 2)
  expect found("fecha,Temperatura minima,Temperatura maxima") == (0, 1, 2)
  expect found("DATE,MonthlyMinimumTemperature,DailyMinimumDryBulbTemperature,TMAX") == (0, 2, 3)
  expect found("STAID,DATE,TX,TN") == (1, 3, 2)
}

test "another measurement isn't taken for the air's temperature" {
  expect found("date,min humidity,max humidity") is none
  expect found("date,Inside Temp Low,Indoor Temp High,Out Lo,Out Hi") is none
  expect found("date,Mean of min and max temp,hours temp below 0,min,max") == (0, 3, 4)
  expect found("date,soil temp min,apparent_temperature_max,tempmin,tempmax") == (0, 3, 4)
  for other in ["dew point", "feels like", "grass", "water", "time of", "quality of"] {
    expect found("date,{other} min temp,{other} max temp,min temp,max temp") == (0, 3, 4)
  }

  expect found("min and max temperatures for Elm Farm") is none
}

test "the temperature at noon isn't taken for the low" {
  expect found("Date,Overnight Low,Temp at noon,High") == (0, 1, 3)
  expect found("Date,Lowest,Temp at noon,Max Temp") == (0, 1, 3)
}

test "a column that's called just the date is the date" {
  expect found("Date read,Date,Low,High") == (1, 2, 3)
  expect found("Time,Date,Low,High") == (1, 2, 3)
}

// `elsewhere` may or may not be the garden, and the header doesn't say. No list could have
// everything that a station measures, so the page knows none of those words.
type Whose = garden | elsewhere | under_cover | not_air

table Source | word: Str         | whose: Whose {
  unnamed    | ""                | :garden
  air        | "Air"             | :garden
  outdoor    | "Outdoor"         | :garden
  outside    | "Outside Air"     | :garden
  orchard    | "Orchard"         | :elsewhere
  shed       | "Shed"            | :elsewhere
  willow     | "Willow Terminal" | :elsewhere
  concrete   | "Concrete"        | :elsewhere
  normal     | "Normal"          | :elsewhere
  greenhouse | "Greenhouse"      | :under_cover
  polytunnel | "Polytunnel"      | :under_cover
  inside     | "Inside"          | :not_air
  wet_bulb   | "Wet Bulb"        | :not_air
  soil       | "Soil"            | :not_air
  humidity   | "Humidity"        | :not_air
}

type Holds = low | high | noon
type Style = short | long | between | joined | snake | at_two_meters | in_fahrenheit
data Column { source: Source, holds: Holds, style: Style }

fn Column.name(self) -> Text {
  (word, short, long) = match @holds {
    :low => (@source.word, "Low", "Min")
    :high => (@source.word, "High", "Max")
    :noon => return "{@source.word} Temp at noon"
  }

  match @style {
    :short => "{word} {short}"
    :long => "{word} {long} Temp"
    :between => "{long} {word} Temperature (°C)"
    :joined => "{word}Temp{long}"
    :snake => "{word}_{short}est_temperature".lower_ascii()
    :at_two_meters => "{word}_temperature_2m_{long}".lower_ascii()
    :in_fahrenheit => "{word} {long} Temp °F"
  }
}

fn expect_true_to_header(columns: [Column]) {
  layout = from_header(["Date"] + columns.map(it => it.name())) catch _ { return }
  Columns { low, high, .. } = layout else return
  expect columns[low - 1].holds == :low and columns[high - 1].holds == :high
  (one, other) = (columns[low - 1].source, columns[high - 1].source)
  expect one == other or (one.whose == :garden and other.whose == :garden)
  for taken in [columns[low - 1], columns[high - 1]] {
    expect taken.source.whose is :garden | :elsewhere

    // A place that may not be the garden is only taken if the file has no other.
    expect taken.source.whose == :garden or columns.all(it => {
      it.holds != taken.holds or it.source == taken.source or it.source.whose == :not_air
    })
  }
}

test "any header is refused, or gives the low and the high of a place that can only be the garden" (
  columns: List<Column>,
) {
  for count in 0..=columns.size { expect_true_to_header(columns[..count]) }
}

fn pair(source: Source, style: Style) -> List<Column> {
  [Column { source, holds: :low, style }, Column { source, holds: :high, style }]
}

test "a plain name wins over any other, and no two places are mixed up" (
  style: Style,
  other_style: Style,
) {
  for source in Source.all {
    for other in Source.all {
      columns = pair(other, other_style) + pair(source, style)
      expect_true_to_header(columns)
      if source.whose == :garden and other.whose != :garden {
        expect found("Date,{columns.map(it => it.name()).join(",")}") == (0, 3, 4)
      }
    }
  }
}

test "the air's columns are read, whatever else is measured and wherever it stands" (
  style: Style,
  others: List<(Source, Style)>,
  seed: Int,
) {
  air = pair(each(Source.all.filter(it => it.whose == :garden)), style)
  var cells: List<(Text, Text)> = [
    ("Date", "2020-05-01"),
    (air[0].name(), "-3"),
    (air[1].name(), "12"),
  ]
  for (source, its_style) in others {
    if source.whose == :garden { continue }
    other = pair(source, its_style)
    cells.append([(other[0].name(), "8"), (other[1].name(), "22")])
  }

  var rng = random.new(seed)
  rng.shuffle(edit cells)
  text = "{cells.map(it => it.0).join(",")}\n{cells.map(it => it.1).join(",")}"
  expect kept(text) == ["2020-05-01 −3 °C 12 °C"]
}

test "the plainest name for the date is taken, wherever it stands" {
  date = each("Date", "DATE", "Date/Time", "datetime")
  other = each("Time", "Date read", "Date entered", "Day", "Station")
  expect found("{date},{other},Low,High") == (0, 2, 3)
    and found("{other},{date},Low,High") == (1, 2, 3)
}

test "a header that leaves doubt about a column is refused with the reason" {
  for header in [
    "date,Orchard Low,Orchard High,Shed Min Temp,Shed Max Temp",
    "date,Out Lo,Out Hi,Shed Min Temp,Shed Max Temp",
    "date,Field Min Temp °F,Field Max Temp °F,Shed Min Temp °C,Shed Max Temp °C",
    "date,Low,High,Outdoor Low,Outdoor High",
  ] {
    expect found(header) fails Unreadable.many_columns
  }

  for header in ["date,GreenHouse Min Temp,GreenHouse Max Temp", "date,Shed Min Temp,High"] {
    expect found(header) fails Unreadable.not_outdoors
  }
}

test "a name that isn't plain is still read where nothing else could be meant" {
  for header in [
    "date,Station Min Temp,Station Max Temp,Min Humidity,Max Gust,Min %,Indoor Low",
    "date,Shed Min Temp °C,Shed Max Temp °C,Shed Min Temp °F,Shed Max Temp °F",
    "date,Overnight Low Temp,High Temp",
    "date,Min Temp (night),Max Temp (day)",
    "date,Day Min Temp,Day Max Temp",
    "date,Min Temp (to 9am),Max Temp (from 9am)",
    "date,Min Temp (observed),Max Temp",
    "date,Temp Mins,Temp Maxes",
    "date,Garden Low,Garden High,Greenhouse Min Temp,Greenhouse Max Temp",
    "date,Température minimale,Température maximale,Humidité minimale",
    "date,Lufttemperatur Minimum,Lufttemperatur Maximum,Luftfeuchte Minimum",
  ] {
    expect found(header) == (0, 1, 2)
  }
}

test "a scale that's on a line of its own under the names is the header's" {
  expect parse("Date,Low,High\n,°F,°F\n2026-05-31,30,48").likely_scale(:celsius) == :fahrenheit
  expect flaws("Date,Low,High\n,°F,°F\n2026-05-31,30,48").is_empty()
  expect parse("Date,Low,High\n,°C,°F\n2026-05-31,-1,48") fails Unreadable.two_scales
}

test "with no header, one reversed line doesn't turn the others round" {
  text = "2020-05-01,3,12\n2020-05-02,12,3\n2020-05-03,4,12"
  expect kept(text) == ["2020-05-01 3 °C 12 °C", "2020-05-03 4 °C 12 °C"]
  expect flaws(text) == [(2, :reversed)]
}

test "with no header, a bad line is skipped and named in the same way wherever it stands" {
  bad = each(
    "2026-02-29,0,1",
    "31/31/2026,0,1",
    "26-05-30,0,1",
    "May 30,0,1",
    ",0,1",
    "2026-O5-30,NA,1",
    "2026-02-29,NA,NA",
    "20260229,,",
    "2026-02-29",
    "2026-05-30,1",
    "2026-05-30,-1,5,12",
  )

  separator = each(",", ";", "\t")
  good = List.filled_by(each(1, 3), day => "2026-06-0{day + 1},-1,12")
  (last, expected) = (good + [bad], kept(good.join("\n")))
  [(_, flaw)] = flaws(last.join("\n")) else panic("only the bad line is skipped")
  for position in 0..=good.size {
    text = (good[..position] + [bad] + good[position..]).join("\n").replace(",", separator)
    expect kept(text) == expected and flaws(text) == [(position + 1, flaw)]
  }
}

test "a first line that may name other columns isn't skipped as a bad row" {
  first = each("date,rain,sun", "2026,rain,sun", "Date,10,20", "Soil,,", "日付,雨量,日照")
  expect parse("{first}\n2026-05-31,3,12") fails Unreadable.no_columns
  expect parse("2026-05-29,3,12,9\n2026-05-30,3,12,9\n2026-05-31,3,12") fails Unreadable.no_columns
}

// README.md gives these as a limit.
test "three rare names aren't read" {
  expect found("date,NightTimeMinTemp,DayTimeMaxTemp") is none
  expect found("date,Min Temp Wind Farm,Max Temp Wind Farm") is none
  expect found("date,Min Temp °C (Orchard F),Max Temp °C (Orchard F)") fails Unreadable.two_scales
}

test "the outdoor columns are added, and not the greenhouse's" with test_tabs {
  text = each(
    "Date,Outdoor Low,Outdoor High,Greenhouse Min Temp,Greenhouse Max Temp\n2026-05-31,-1,12,8,20",
    "Date,Greenhouse Min Temp,Greenhouse Max Temp,Outdoor Low,Outdoor High\n2026-05-31,8,20,-1,12",
  )

  tab = open_farm(gapped_farm_rows())
  offer_weather(tab, text, file: "new.csv")
  expect tab.is_visible("The lows are from “Outdoor Low”, and the highs from “Outdoor High”.")
  tab.click(add_button)
  expect provider(tab) == "Ripe in 3 of 5 seasons."
}

test "a home station's indoor columns aren't taken for the garden's" with test_tabs {
  header = "Date,Low Inside Temp,High Inside Temp,Low Temp,High Temp"
  tab = open_tab("/")
  use_weather(tab, rows(2025, 2025, _ => "18,22,-9,3").replace("date,low,high", header))
  expect tab.texts(css(".headline strong")) == ["0 of 36"]
}
