// Temperatures and warmth, as whole numbers, so that a night of exactly 32 °F is exactly 0 °C and
// no rounding can decide a season.

// A Temperature counts steps of 1/90 °C from freezing. A tenth of a degree is then a whole number
// of steps on both scales.
pub const steps_per_celsius = 90

// The range is -70 °C to 60 °C. It leaves out the -99 and 999 that stations write for "no reading".
pub type Temperature = Int where -70 * steps_per_celsius <= it <= 60 * steps_per_celsius

// Warmth counts half steps that last a day, since it comes from the mean of two temperatures.
pub type Warmth = Int where it >= 0

pub table Scale | symbol: Str | steps: Int | freezing: Int {
  celsius       | "°C"        | 90         | 0
  fahrenheit    | "°F"        | 50         | 32
}

pub fn celsius(degrees: Int) -> Temperature { degrees * steps_per_celsius }

// Returns none for a number that no thermometer outdoors would show.
pub fn Scale.temperature(self, degrees: F64) -> Temperature? {
  steps = (degrees - F64(@freezing)) * F64(@steps)
  Temperature.of(try steps.round().to_int())
}

pub fn Scale.degrees(self, temperature: Temperature) -> F64 {
  F64(temperature) / F64(@steps) + F64(@freezing)
}

// Shows a temperature to a tenth of a degree, as in "−2.5 °C" or "50 °F".
pub fn Scale.show(self, temperature: Temperature) -> Text {
  tenths = (@degrees(temperature) * 10.0).round().to_int_clamped(-9999, 9999)
  sign = if tenths < 0 { "−" } else { "" }
  fraction = if tenths % 10 == 0 { "" } else { ".{tenths.abs() % 10}" }
  "{sign}{tenths.abs() / 10}{fraction} {@symbol}"
}

pub fn Scale.warmth(self, degree_days: u16) -> Warmth { 2 * @steps * degree_days }

// Rounds down, so that a season is never shown with warmth that it didn't have.
pub fn Scale.degree_days(self, warmth: Warmth) -> Int { warmth / (2 * @steps) }

pub proof fn degree_days_read_back(scale: Scale, degree_days: u16) {
  claim scale.degree_days(scale.warmth(degree_days)) == degree_days
}

// Five degrees Celsius are nine Fahrenheit, in a temperature and in a total.
pub proof fn scales_agree(fives: u8) {
  claim Scale.celsius.steps == celsius(1) and 9 * Scale.fahrenheit.steps == celsius(5)
  claim Scale.celsius.warmth(5 * u16(fives)) == Scale.fahrenheit.warmth(9 * u16(fives))
}
