import ./made_up { Place }
import ./parsing/parse { parse }

test "the made-up years read back exactly, and their scale is guessed" (scale: Scale) {
  readings = Place.upland.readings()
  parsed = parse(write(readings, scale))
  expect parsed.likely_scale(:celsius) == scale
  expect parsed.sheet.findings(scale).readings == readings
}

test "any readings read back, with their scale" (scale: Scale, first: Reading, second: Reading) {
  readings = Map.of(
    [(1, first), (2, second)],
    ((day, reading)) => (time.Date { year: 2020, month: 5, day }, reading),
  )
  parsed = parse(write(readings, scale))
  expect parsed.likely_scale(:celsius) == scale
  expect parsed.sheet.findings(scale).readings == readings
}
