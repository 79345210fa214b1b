import ./made_up { Place }
import ./sheet { parse }

test "the made-up years read back exactly, and their scale is guessed" (scale: Scale) {
  readings = Place.upland.readings()
  sheet = parse(write(readings, scale))
  expect sheet.likely_scale(:celsius) == scale
  expect sheet.findings(scale).readings == readings
}

test "any readings read back, with their scale" (scale: Scale, first: Reading, second: Reading) {
  readings = Map.of(
    [(1, first), (2, second)],
    ((day, reading)) => (time.Date { year: 2020, month: 5, day }, reading),
  )
  sheet = parse(write(readings, scale))
  expect sheet.likely_scale(:celsius) == scale
  expect sheet.findings(scale).readings == readings
}
