// Writes readings as CSV, for the example that a grower can download.
import csv
import time
import ../rules/history { Reading }
import ../rules/units { Scale }

// Two decimal places tell every Temperature apart, so the text reads back exactly.
pub fn write(readings: Map<time.Date, Reading>, scale: Scale) -> Text {
  var out = csv.Writer.for_programs(',')
  out.write_row(["date", "low {scale.symbol}", "high {scale.symbol}"])
  for date, reading in readings {
    (low, high) = (scale.degrees(reading.low), scale.degrees(reading.high))
    out.write_row(["{date}", low.to_fixed(2), high.to_fixed(2)])
  }

  out.take_text()
}
