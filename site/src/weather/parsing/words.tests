import test_tabs { css, role }
import ../../driver { add_weather, offer_weather, open_farm, provider }
import ../../farm { gapped_farm_rows }
import ./parse { parse }
import ./unreadable { Unreadable }

// The ways that a header states a scale, where # stands for its letter and * for its name.
const scale_spellings: List<Text> = [
  " °#", " (°#)", "°#", " º#", " \u{fffd}#", " #", "#", " (#)", " [#]", "_#", " deg#", " (deg #)",
  " degrees #", "Degrees#", " *", "*", " (*)", " sign", "sign",
]

fn stating(name: Str, spelling: Str, scale: Scale) -> Text {
  (letter, word, sign) = if scale == :celsius {
    ("C", "Celsius", "℃")
  } else {
    ("F", "Fahrenheit", "℉")
  }

  name + spelling.replace("#", letter).replace("*", word).replace("sign", sign)
}

fn with_capitals(header: Str) -> List<Text> { [header, header.lower_ascii(), header.upper_ascii()] }

const name_pairs: List<(Text, Text)> = [
  ("Low", "High"), ("TMIN", "TMAX"), ("Min Temperature", "Max Temperature"), ("MinTemp", "MaxTemp"),
  ("temp_min", "temp_max"), ("Shed Min Temp", "Shed Max Temp"),
  ("Plot C Min Temp", "Plot C Max Temp"), ("Min Temp (Bed F)", "Max Temp (Bed F)"),
]

test "a header's scale is taken whatever is shown, however it's spelled and whatever it follows" {
  (scale, shown) = each((Scale.celsius, Scale.fahrenheit), (Scale.fahrenheit, Scale.celsius))
  (low, high) = each(name_pairs)
  spelling = each(scale_spellings)
  header =
    each(with_capitals("Date,{stating(low, spelling, scale)},{stating(high, spelling, scale)}"))
  expect parse("{header}\n2026-05-31,30,48").likely_scale(shown) == scale
}

test "the rarer names of the scales are understood" (shown: Scale) {
  (word, scale) = each(
    ("Celcius", Scale.celsius),
    ("Centigrade", Scale.celsius),
    ("Farenheit", Scale.fahrenheit),
    ("Fahr", Scale.fahrenheit),
  )

  expect parse("Date,Low ({word}),High\n2026-05-31,30,48").likely_scale(shown) == scale
}

test "a letter after a sensor is only its scale at the very end of the name" (shown: Scale) {
  expect parse("Date,Min Temp Sensor F,Max Temp Sensor F\n2026-05-31,30,48").likely_scale(shown)
    == :fahrenheit
  expect parse("Date,Min Temp (Sensor F),Max Temp (Sensor F)\n2026-05-31,30,48").likely_scale(shown)
    == shown
}

test "a letter is only a plot's label where it's written as one" {
  for name in ["Min Temp Plot C", "Min Temp Plot-C", "plot_c_min_temp"] {
    expect scales_in(words_in(name)).is_empty()
  }

  for name in ["Min Temp Plot (C)", "Min Temp Plot °C", "MinTempPlotC", "min_temp_plot_c"] {
    expect scales_in(words_in(name)) == [Scale.celsius]
  }
}

test "a header that states no scale isn't given one" (shown: Scale) {
  (low, high) = each(
    name_pairs
      + [("Min Temp at 5 ft", "Max Temp at 5 ft"), ("Min Temp of Roof", "Max Temp of Roof")]
  )
  header = each(with_capitals("Date,{low},{high}"))
  expect parse("{header}\n2026-05-31,30,48").likely_scale(shown) == shown
}

test "a low and a high that state both scales between them are never read" {
  (one, other) = (each(scale_spellings), each(scale_spellings))
  (celsius, fahrenheit) = (stating("Low", one, :celsius), stating("High", other, :fahrenheit))
  header = each("{celsius},{fahrenheit}", "{stating("{celsius} /", other, :fahrenheit)},High")
  expect parse("Date,{header}\n2026-05-31,30,48") fails Unreadable.two_scales
}

test "a frost in °F is found under each spelling of the header" with test_tabs {
  header =
    each("date,low ℉,high ℉", "Date,Min TemperatureF,Max TemperatureF", "Date,MinTempF,MaxTempF")
  tab = open_farm(gapped_farm_rows())
  add_weather(tab, "{header}\n2026-05-31,30,48", file: "new.csv")
  expect provider(tab) == "Ripe in 3 of 5 seasons."
}

test "a header in ℃ is read in °C, though the page shows °F" with test_tabs {
  tab = open_farm(gapped_farm_rows())
  tab.click("°F")
  offer_weather(tab, "date,low ℃,high ℃\n2026-05-31,-1,12")
  expect tab.is_visible("The readings run from −1 °C to 12 °C.")
}

test "a low and a high in different scales are refused, and she's told why" with test_tabs {
  tab = open_farm()
  offer_weather(tab, "Date,Low °F,High °F,Low °C\n2026-10-01,41,55,5")
  expect tab.count(css(".preview")) == 0
  expect tab.has_text(role(:alert), "The header gives both °C and °F")
}
