test "a growing year has each of its dates once, in order" (calendar: Calendar) {
  for year in [1899, 1900, 1999, 2000, 2023, 2024] {
    first = time.Date.of(year, calendar.first_month, 1) else panic("that's a date")
    last = first.plus_months(12)?.plus_days(-1) else panic("that's a date")
    var dates = List<time.Date>()
    for day in 0..year_length {
      if calendar.date(year, day) is some(date) { dates.push(date) }
    }

    expect dates == first.through(last)
    expect dates.all(date => calendar.year_of(date) == year)
  }
}

test "days are named from January in the north, and from July in the south" {
  expect Calendar.northern.short_date(0) == "1 Jan"
  expect Calendar.northern.short_date(60) == "1 Mar"
  expect Calendar.all.all(calendar => calendar.short_date(calendar.leap_day) == "29 Feb")
  expect Calendar.northern.long_date(high_summer) == "15 July"
  expect Calendar.southern.short_date(0) == "1 Jul"
  expect Calendar.southern.short_date(365) == "30 Jun"
}

test "a southern season is named for both of its years" {
  expect Calendar.northern.year_name(1999) == "1999"
  expect Calendar.southern.year_name(1999) == "1999–00"
  expect Calendar.southern.year_name(2024) == "2024–25"
}

test "a date has another place in the south, and the same name" {
  june = MonthDay { month: 6, day: 1 }
  expect Calendar.all.map(calendar => Int(calendar.place_of(june))) == [152, 336]
  for day in 0..year_length {
    date = Calendar.northern.month_day(day)
    expect Calendar.southern.short_date(Calendar.southern.place_of(date))
      == Calendar.northern.short_date(day)
  }
}

// Neither 2022 nor 2023 has 29 February.
test "counting back agrees with the dates of common years" (calendar: Calendar) {
  for day in 0..year_length {
    from = calendar.date(2022, day) else calendar.date(2022, day + 1) else panic("that's 1 March")
    for days in [7, 35, 84] {
      expected = from.plus_days(-days) else panic("that's a date")
      found = calendar.count_back(day, days)
      expect calendar.date(if found.is_year_before { 2021 } else { 2022 }, found.day) == expected
    }
  }
}
