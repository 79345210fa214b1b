import ../rules/units { Scale }
import ./example
import ./parsing/parse { parse }

// The lows of May 2020, in °C, once some lines have been added to a record of the 1st and the 2nd.
fn lows_after_adding(lines: Str, scale: Scale = :celsius) -> List<Text> {
  hers = parse("2020-05-01,-5,10\n2020-05-02,5,10").sheet.record(:celsius)
  readings = hers.joined(parse("date,low,high\n{lines}").sheet.record(scale)).readings
  readings.map((date, reading) => "{date.day}: {Scale.celsius.show(reading.low)}").sorted()
}

test "new dates are added to a record, and one that agrees changes nothing, in either scale" {
  expected: List<Text> = ["1: −5 °C", "2: 5 °C", "3: 0 °C"]
  expect lows_after_adding("2020-05-03,0,10\n2020-05-01,-5,10") == expected
  expect lows_after_adding("2020-05-03,32,50\n2020-05-01,23,50", scale: :fahrenheit) == expected
}

test "a line that disagrees with the record leaves its date with no reading, even if it's skipped" {
  cells = each("3,10", "-9,10", "-5,11", "-9,", "10,-5", "-9,5,10")
  expect lows_after_adding("2020-05-01,{cells}") == ["2: 5 °C"]
  expect lows_after_adding("2020-05-01,-5,10\n2020-05-01,{cells}") == ["2: 5 °C"]
}

test "a blank or a mark for no reading takes nothing from the record" {
  expect lows_after_adding("2020-05-01,{each(",", "-5,", "-99,999")}") == ["1: −5 °C", "2: 5 °C"]
}

// There are few dates and temperatures, so that they often meet. A cell of 0 is left blank.
type Few = Int where 0 <= it <= 3

fn few_lines(rows: [(Few, Few, Few)]) -> List<Text> {
  rows.map(((day, low, high)) => "2020-05-0{day + 1},{low},{high}".replace(",0", ","))
}

// The first row keeps a file that has no others from being refused.
fn record_of(lines: [Text]) -> Record {
  parse("date,low,high\n2020-06-01,1,2\n{lines.join("\n")}").sheet.record(:celsius)
}

// An older version of the page saved her readings, and nothing of the other dates.
type Change = add | correct | add_to_readings_alone

test "after any adds and corrections, she has what the lines that still stand give in one file" (
  files: List<(List<(Few, Few, Few)>, Change)>,
) {
  // Long runs of adds are rare among the drawn changes.
  is_only_adding = each(false, true)
  var hers = record_of([]), standing = List<Text>()
  for (rows, change) in files {
    offered = record_of(few_lines(rows))
    match if is_only_adding { Change.add } else { change } {
      :add => hers = hers.joined(offered)
      :correct => {
        hers = hers.corrected_by(offered)
        standing.retain(line => not offered.readings.any((date, _) => line.starts_with("{date}")))
      }
      :add_to_readings_alone => {
        standing = example.write(hers.readings, :celsius).lines()[1..].map(line => "{line}")
        hers = Record { readings: hers.readings }.joined(offered)
      }
    }

    standing.append(few_lines(rows))
    expect hers == record_of(standing)
  }
}
