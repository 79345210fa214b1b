// What's made of a file's text, in a form that the tests can compare.
import ../rules/units { Scale }
import ./parsing/parse { parse }
import ./sheet { Flaw }

// Each reading as text, in °C.
pub fn kept(text: Str, scale: Scale = :celsius) -> List<Text> {
  parse(text).sheet.findings(scale).readings.map((date, reading) => {
    "{date} {Scale.celsius.show(reading.low)} {Scale.celsius.show(reading.high)}"
  })
}

pub fn flaws(text: Str) -> List<(Int, Flaw)> {
  parse(text).sheet.findings(:celsius).skipped.map(skipped => (skipped.line, skipped.flaw))
}
