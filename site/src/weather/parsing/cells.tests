test "dates are read in the usual forms" {
  for cell in [
    "2020-03-04", "2020/3/4", "20200304", "4.3.2020", " 04/03/2020 09:00", "2020-03-04T00:00",
  ] {
    expect date(cell, :day_first) == time.Date.of(2020, 3, 4)
  }

  expect date("3/4/2020", :month_first) == time.Date.of(2020, 3, 4)
  for cell in ["", "2021-02-29", "4/3/20", "0220-03-04", "2920-03-04", "March", "2020-03"] {
    expect date(cell, :day_first) is none
  }
}

test "numbers are read as people write them" {
  expect [" -1.5", "−1,5", "-1.50"].all(cell => number(cell) == -1.5)
  expect ["", "NA", "M"].all(cell => number(cell) is none)
}
