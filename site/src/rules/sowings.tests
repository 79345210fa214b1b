fn in_june(variety_id: Str, day: Int) -> Sowing {
  Sowing { variety_id, date: MonthDay { month: 6, day } }
}

test "a variety may have several dates and a date several varieties, but no pair comes twice" {
  var sowings = Sowings()
  wanted = [in_june("bean/A", 1), in_june("bean/A", 2), in_june("pea/A", 1)]
  for sowing in wanted { expect sowings.add(sowing) }
  for sowing in wanted { expect not sowings.add(sowing) }
  expect sowings.all == wanted
}

test "saved text with a repeated sowing, or a date that no year has, isn't read" {
  leap = `{"variety_id":"bean/A","date":{"month":2,"day":29}}`
  expect json.try_decode<Sowings>("\{\"all\":[{leap}]}") is not none
  expect json.try_decode<Sowings>("\{\"all\":[{leap},{leap}]}") is none
  expect json.try_decode<Sowings>("\{\"all\":[{leap.replace("29", "30")}]}") is none
}

test "a sowing can't move onto its variety's other date, or move once it has gone" {
  var sowings = Sowings { all: [in_june("bean/A", 1), in_june("bean/A", 2), in_june("pea/A", 3)] }
  first = MonthDay { month: 6, day: 1 }
  expect sowings.revise(first, in_june("bean/A", 2)) == :date_taken
  expect sowings.revise(first, in_june("bean/A", 1)) == :made
  expect sowings.revise(first, in_june("bean/A", 3)) == :made
  expect sowings.revise(first, in_june("bean/A", 4)) == :gone
  expect sowings.all == [in_june("bean/A", 3), in_june("bean/A", 2), in_june("pea/A", 3)]
}
