fn found(header: Str) -> (Int, Int, Int)? {
  columns = try from_header(header.split(',').list().map(cell => "{cell}"))
  (columns.date, columns.low, columns.high)
}

test "the headers that weather services write are recognized" {
  expect found("date,low,high") == (0, 1, 2)
  expect found("STATION,NAME,DATE,PRCP,TMAX,TMAX_ATTRIBUTES,TMIN,TMIN_ATTRIBUTES") == (2, 6, 4)
  expect found("Climate ID,Date/Time,Max Temp Flag,Max Temp (°C),Min Temp (°C)") == (1, 4, 3)
  expect found("time,temperature_2m_max (°F),temperature_2m_min (°F)") == (0, 2, 1)
  expect found("Datum, Minimum °C , Maximum °C") == (0, 1, 2)
  expect found("Date,Max °F,Max °C,Min °C,Min °F") == (0, 3, 2)
  expect found("fecha,Temperatura minima,Temperatura maxima") == (0, 1, 2)
  expect found("DATE,MonthlyMinimumTemperature,DailyMinimumDryBulbTemperature,TMAX") == (0, 2, 3)
  expect found("STAID,DATE,TX,TN") == (1, 3, 2)
}

test "another measurement isn't taken for the air's temperature" {
  expect found("date,min humidity,max humidity") is none
  expect found("date,Inside Temp Low,Indoor Temp High,Out Lo,Out Hi") is none
  expect found("date,Mean of min and max temp,hours temp below 0,min,max") == (0, 3, 4)
  expect found("date,soil temp min,apparent_temperature_max,tempmin,tempmax") == (0, 3, 4)
  for other in ["dew point", "feels like", "grass", "water", "time of", "quality of"] {
    expect found("date,{other} min temp,{other} max temp,min temp,max temp") == (0, 3, 4)
  }

  expect found("min and max temperatures for Elm Farm") is none
}

test "dates are read in the usual forms" {
  for cell in [
    "2020-03-04", "2020/3/4", "20200304", "4.3.2020", " 04/03/2020 09:00", "2020-03-04T00:00",
  ] {
    expect date(cell, :day_first) == time.Date.of(2020, 3, 4)
  }

  expect date("3/4/2020", :month_first) == time.Date.of(2020, 3, 4)
  for cell in ["", "2021-02-29", "4/3/20", "0220-03-04", "2920-03-04", "March", "2020-03"] {
    expect date(cell, :day_first) is none
  }
}

test "numbers are read as people write them" {
  expect [" -1.5", "−1,5", "-1.50"].all(cell => number(cell) == -1.5)
  expect ["", "NA", "M"].all(cell => number(cell) is none)
}

test "the temperature at noon isn't taken for the low" {
  expect found("Date,Overnight Low,Temp at noon,High") == (0, 1, 3)
  expect found("Date,Lowest,Temp at noon,Max Temp") == (0, 1, 3)
}

test "a column that's called just the date is the date" {
  expect found("Date read,Date,Low,High") == (1, 2, 3)
  expect found("Time,Date,Low,High") == (1, 2, 3)
}
