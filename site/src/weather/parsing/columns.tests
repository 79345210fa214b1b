fn found(header: Str) -> (Int, Int, Int)? {
  columns = try from_header(header.split(',').list().map(cell => "{cell}"))
  (columns.date, columns.low, columns.high)
}

test "the headers that weather services write are recognized" {
  expect found("date,low,high") == (0, 1, 2)
  expect found("STATION,NAME,DATE,PRCP,TMAX,TMAX_ATTRIBUTES,TMIN,TMIN_ATTRIBUTES") == (2, 6, 4)
  expect found("Climate ID,Date/Time,Max Temp Flag,Max Temp (°C),Min Temp (°C)") == (1, 4, 3)
  expect found("time,temperature_2m_max (°F),temperature_2m_min (°F)") == (0, 2, 1)
  expect found("Datum, Minimum °C , Maximum °C") == (0, 1, 2)
  expect found("Date,Max °F,Max °C,Min °C,Min °F") == (0, 3, 2)
  expect found("fecha,Temperatura minima,Temperatura maxima") == (0, 1, 2)
  expect found("DATE,MonthlyMinimumTemperature,DailyMinimumDryBulbTemperature,TMAX") == (0, 2, 3)
  expect found("STAID,DATE,TX,TN") == (1, 3, 2)
}

test "another measurement isn't taken for the air's temperature" {
  expect found("date,min humidity,max humidity") is none
  expect found("date,Inside Temp Low,Indoor Temp High,Out Lo,Out Hi") is none
  expect found("date,Mean of min and max temp,hours temp below 0,min,max") == (0, 3, 4)
  expect found("date,soil temp min,apparent_temperature_max,tempmin,tempmax") == (0, 3, 4)
  for other in ["dew point", "feels like", "grass", "water", "time of", "quality of"] {
    expect found("date,{other} min temp,{other} max temp,min temp,max temp") == (0, 3, 4)
  }

  expect found("min and max temperatures for Elm Farm") is none
}

test "the temperature at noon isn't taken for the low" {
  expect found("Date,Overnight Low,Temp at noon,High") == (0, 1, 3)
  expect found("Date,Lowest,Temp at noon,Max Temp") == (0, 1, 3)
}

test "a column that's called just the date is the date" {
  expect found("Date read,Date,Low,High") == (1, 2, 3)
  expect found("Time,Date,Low,High") == (1, 2, 3)
}

// `elsewhere` may or may not be the garden, and the header doesn't say.
type Whose = garden | elsewhere | under_cover | not_air

table Source | word: Str         | whose: Whose {
  unnamed    | ""                | :garden
  outdoor    | "Outdoor"         | :garden
  outside    | "Outside Air"     | :garden
  orchard    | "Orchard"         | :elsewhere
  shed       | "Shed"            | :elsewhere
  willow     | "Willow Terminal" | :elsewhere
  greenhouse | "Greenhouse"      | :under_cover
  polytunnel | "Polytunnel"      | :under_cover
  soil       | "Soil"            | :not_air
  humidity   | "Humidity"        | :not_air
}

type Holds = low | high | noon
type Style = short | long | joined | snake | in_fahrenheit
data Column { source: Source, holds: Holds, style: Style }

fn Column.name(self) -> Text {
  (word, short, long) = match @holds {
    :low => (@source.word, "Low", "Min")
    :high => (@source.word, "High", "Max")
    :noon => return "{@source.word} Temp at noon"
  }

  match @style {
    :short => "{word} {short}"
    :long => "{word} {long} Temp"
    :joined => "{word}Temp{long}"
    :snake => "{word}_{short}est_temperature".lower_ascii()
    :in_fahrenheit => "{word} {long} Temp °F"
  }
}

fn expect_true_to_header(columns: [Column]) {
  layout = from_header(["Date"] + columns.map(it => it.name())) catch _ { return }
  Columns { low, high, .. } = layout else return
  expect columns[low - 1].holds == :low and columns[high - 1].holds == :high
  (one, other) = (columns[low - 1].source, columns[high - 1].source)
  expect one == other or (one.whose == :garden and other.whose == :garden)
  for taken in [columns[low - 1], columns[high - 1]] {
    expect taken.source.whose is :garden | :elsewhere

    // A place that may not be the garden is only taken if the file has no other.
    expect taken.source.whose == :garden or columns.all(it => {
      it.holds != taken.holds or it.source == taken.source or it.source.whose == :not_air
    })
  }
}

test "any header is refused, or gives the low and the high of a place that can only be the garden" (
  columns: List<Column>,
) {
  for count in 0..=columns.size { expect_true_to_header(columns[..count]) }
}

fn pair(source: Source, style: Style) -> List<Column> {
  [Column { source, holds: :low, style }, Column { source, holds: :high, style }]
}

test "a plain name wins over any other, and no two places are mixed up" (
  style: Style,
  other_style: Style,
) {
  for source in Source.all {
    for other in Source.all {
      columns = pair(other, other_style) + pair(source, style)
      expect_true_to_header(columns)
      if source.whose == :garden and other.whose != :garden {
        expect found("Date,{columns.map(it => it.name()).join(",")}") == (0, 3, 4)
      }
    }
  }
}

test "the plainest name for the date is taken, wherever it stands" {
  date = each("Date", "DATE", "Date/Time", "datetime")
  other = each("Time", "Date read", "Date entered", "Day", "Station")
  expect found("{date},{other},Low,High") == (0, 2, 3)
    and found("{other},{date},Low,High") == (1, 2, 3)
}

test "a header that leaves doubt about a column is refused with the reason" {
  for header in [
    "date,Orchard Low,Orchard High,Shed Min Temp,Shed Max Temp",
    "date,Out Lo,Out Hi,Shed Min Temp,Shed Max Temp",
    "date,Field Min Temp °F,Field Max Temp °F,Shed Min Temp °C,Shed Max Temp °C",
    "date,Low,High,Outdoor Low,Outdoor High",
  ] {
    expect found(header) fails Unreadable.many_columns
  }

  for header in ["date,GreenHouse Min Temp,GreenHouse Max Temp", "date,Shed Min Temp,High"] {
    expect found(header) fails Unreadable.not_outdoors
  }
}

test "a name that isn't plain is still read where nothing else could be meant" {
  for header in [
    "date,Station Min Temp,Station Max Temp,Min Humidity,Max Gust,Min %,Indoor Low",
    "date,Shed Min Temp °C,Shed Max Temp °C,Shed Min Temp °F,Shed Max Temp °F",
    "date,Overnight Low Temp,High Temp",
    "date,Min Temp (night),Max Temp (day)",
    "date,Day Min Temp,Day Max Temp",
    "date,Min Temp (to 9am),Max Temp (from 9am)",
    "date,Min Temp (observed),Max Temp",
    "date,Temp Mins,Temp Maxes",
    "date,Garden Low,Garden High,Greenhouse Min Temp,Greenhouse Max Temp",
    "date,Température minimale,Température maximale,Humidité minimale",
    "date,Lufttemperatur Minimum,Lufttemperatur Maximum,Luftfeuchte Minimum",
  ] {
    expect found(header) == (0, 1, 2)
  }
}
