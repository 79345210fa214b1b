// Shapes for the charts. Each chart is a year wide, at one unit to a day, and is stretched to fit.
import ../rules/calendar { Calendar, year_length }

// How far across a chart the middle of a day is, as a percentage.
pub fn across(day: Int) -> F64 { (F64(day) + 0.5) * 100.0 / F64(year_length) }

// A filled outline that stands on `floor`, and is as high on each day as that day's value.
pub fn skyline(values: [Int], floor: Int) -> Text {
  var path = "M0 {floor}", level = 0
  for day, value in values {
    if value != level { path.add("H{day}V{floor - value}") }
    level = value
  }

  "{path}H{values.size}V{floor}Z"
}

expect skyline([0, 2, 2, 1], 3) == "M0 3H1V1H3V2H4V3Z"

// A stripe of full height on each day that's marked.
pub fn bands(marks: [Bool], height: Int) -> Text {
  skyline(marks.map(is_marked => if is_marked { height } else { 0 }), height)
}

// A dot in the middle of each day, at the height that's given with it.
pub fn dots(points: [(Int, Int)]) -> Text { points.map(((day, y)) => "M{day}.5 {y}h0").join("") }

// The chart's own units run from 0 at the top to `height` at the bottom.
pub view Layer(height: Int, children: view(), ...svg) {
  <svg
    class="layer"
    viewBox="0 0 {year_length} {height}"
    preserveAspectRatio="none"
    aria-hidden="true"
    ...
  >
    children()
  </svg>
}

pub view MonthLines(calendar: Calendar) {
  <Layer height={1}>
    <path
      class="month-lines"
      d={calendar.months()[1..].map(month => "M{month.first} 0V1").join("")}
    />
  </Layer>
}

pub view MonthNames(calendar: Calendar) {
  <div class="month-names" aria-hidden="true">
    for month in calendar.months() {
      <span style.flex-grow={month.length}>{month.short_name()}</span>
    }
  </div>
}
