test "the two scales agree exactly" {
  expect Scale.fahrenheit.temperature(32.0) == celsius(0)
  expect Scale.fahrenheit.temperature(50.0) == celsius(10)
  expect Scale.fahrenheit.temperature(28.4) == celsius(-2)
  expect Scale.fahrenheit.warmth(900) == Scale.celsius.warmth(500)
}

test "every tenth of a degree is kept as it was written" (scale: Scale) {
  for tenths in -600..=600 {
    degrees = F64(tenths) / 10.0
    temperature = scale.temperature(degrees) else panic("that's in range")
    expect (scale.degrees(temperature) - degrees).abs() < 0.000001
  }
}

test "a station's marks for no reading aren't temperatures" (scale: Scale) {
  for mark in [-99.0, -99.9, -9999.0, 999.9, 1e300] { expect scale.temperature(mark) is none }
}

test "a temperature is believed from −70 °C to 60 °C" {
  believed = [-70.1, -70.0, 60.0, 60.1].map(it => Scale.celsius.temperature(it) is not none)
  expect believed == [false, true, true, false]
}

test "a finer reading goes to the nearest step" {
  expect [-0.006, -0.005, 0.005, 0.006].map(it => Scale.celsius.temperature(it) else 99)
    == [-1, 0, 0, 1]
}

test "part of a degree-day isn't shown as a whole one" (scale: Scale) {
  expect scale.degree_days(scale.warmth(10) - 1) == 9
}

test "temperatures are shown with a real minus sign, and never as minus zero" {
  expect Scale.celsius.show(-225) == "−2.5 °C"
  expect Scale.celsius.show(-9) == "−0.1 °C"
  expect Scale.celsius.show(-1) == "0 °C"
  expect Scale.fahrenheit.show(celsius(-2)) == "28.4 °F"
}
