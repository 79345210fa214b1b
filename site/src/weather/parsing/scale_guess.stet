// Guesses the scale of rows whose header doesn't state one.
import ../../rules/units { Scale }
import ../sheet { Row }

const days_in_a_year = 365

// `shown` is the scale that the page is showing.
pub fn guess_scale(rows: [Row], shown: Scale) -> Scale {
  // Wherever anything grows, plenty of days pass 50 °F and hardly any pass 50 °C.
  highs = rows
    .filter_map(row => if row.date is none { none } else { row.high })
    .filter(high => Scale.all.any(scale => scale.temperature(high) is not none))
  if 20 * highs.count(high => high > 50.0) > highs.size { return :fahrenheit }

  // Less than a year may be all winter, whose days in °F look like °C.
  if highs.size < days_in_a_year { shown } else { :celsius }
}
