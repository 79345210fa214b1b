import ../results { flaws, kept }
import ./parse { parse }

test "one date that can only be month first settles the order of the rest" {
  expect kept("5/6/2020,1,2\n5/13/2020,1,2") == ["2020-05-06 1 °C 2 °C", "2020-05-13 1 °C 2 °C"]
}

test "dates that could be either way are read day first" {
  expect kept("5/6/2020,1,2") == ["2020-06-05 1 °C 2 °C"]
  expect kept("5/6/2020,1,2\n13/5/2020,1,2") == ["2020-06-05 1 °C 2 °C", "2020-05-13 1 °C 2 °C"]
}

test "the order is only called a guess where the other would give other dates, and as many" {
  expect parse("5/6/2020,1,2").is_order_guessed
  for text in ["2020-06-05,1,2", "5/5/2020,1,2", "5/6/2020,1,2\n5/13/2020,1,2", "13/5/2020,1,2"] {
    expect not parse(text).is_order_guessed
  }
}

test "a dated line with a temperature is used or named, wherever it stands" (
  above: u8,
  has_title: Bool,
) {
  var lines = List.filled_by(4, day => "2020-05-0{day + 1},3,12,dry")
  lines.insert(above % 4, "date,low,high,note")
  if has_title { lines.insert(0, "Elm Farm,46.5,9.8,1700") }
  text = lines.join("\n")
  expect kept(text).size + flaws(text).size == 4
}
