import ./results { flaws, kept }

test "a line that's cut short or has a mark for no reading gives nothing, in either order" {
  for header in ["date,low,high", "date,high,low"] {
    text = "{header}\n2020-05-01,3\n2020-05-02,3,999\n2020-05-03,3,-99\n2020-05-04"
    expect kept(text).is_empty() and flaws(text).map(it => it.1) == List.filled(4, Flaw.no_reading)
  }
}

test "a doubtful reading is left missing, and its line is named" {
  text = """
    date,low,high
    2020-05-01,,12
    2020-05-02,-9999,12
    2020-05-03,14,12
    2020-05-32,3,12
    2020-05-05,3
    2020-05-06,NaN,12
    2020-05-07,3,12
    """

  expect kept(text) == ["2020-05-07 3 °C 12 °C"]
  expect flaws(text) == [
    (2, :no_reading), (3, :no_reading), (4, :reversed), (5, :no_date), (6, :no_reading),
    (7, :no_reading),
  ]
}

test "a row that a stray comma has shifted isn't believed" {
  text = "date,low,high\n2020-05-01,-1,5,12\n2020-05-02,3,12,"
  expect kept(text) == ["2020-05-02 3 °C 12 °C"] and flaws(text) == [(2, :extra_cells)]
}

test "a date may be repeated, but one with two different readings has none" {
  expect kept("2020-05-01,3,12\n2020-05-01,3,12") == ["2020-05-01 3 °C 12 °C"]
  text = "2020-05-01,3,12\n2020-05-01,-3,12\n2020-05-01,3,12"
  expect kept(text).is_empty() and flaws(text) == [(2, :conflict)]
}

test "a frost on a line that's skipped isn't hidden by a mild line for the same date" {
  frosty = "2020-05-01,{each("-3,", "-3,999", "12,-3", "-3,5,12")}"
  expect kept("date,low,high\n{frosty}\n2020-05-01,3,12").is_empty()
  expect flaws("date,low,high\n{frosty}\n2020-05-01,3,12") == [(2, :conflict)]
  expect kept("date,low,high\n2020-05-01,3,12\n{frosty}").is_empty()
}

test "a line that's skipped doesn't spoil a whole reading that it agrees with" {
  text = "date,low,high\n2020-05-01,{each(",", "3,", "-99,12")}\n2020-05-01,3,12"
  expect kept(text) == ["2020-05-01 3 °C 12 °C"] and flaws(text) == [(2, :no_reading)]
}

test "a frost above the header isn't hidden by a mild line below it" {
  text = "2026-05-31,-1,9,frost\ndate,low,high,note\n2026-05-31,15,25,"
  expect kept(text).is_empty() and flaws(text) == [(1, :conflict)]
}
