// Lays the sowing date over a chart of the year, to be dragged or moved by the keys.
import ../rules/calendar { Day, nearest_day, year_length }
import ../state/choices
import ../state/derived
import ./drawing { MonthLines, MonthNames, across }

data Drag { pointer: Int, started_on: Day }

pub view Scrubber(label: Str, children: view()) {
  var drag: Drag? = none

  fn grab(pointer: PointerEvent) {
    if pointer.button != 0 or @drag is not none { return }
    @drag = Drag { pointer: pointer.id, started_on: choices.sown }
    follow(pointer)
  }

  fn follow(pointer: PointerEvent) {
    if @drag?.pointer != pointer.id or pointer.width <= 0.0 { return }
    day = (pointer.x / pointer.width * F64(year_length)).floor().to_int_clamped(0, year_length - 1)
    choices.sow_on(nearest_day(day))
  }

  fn release(pointer: PointerEvent) {
    if @drag?.pointer == pointer.id { @drag = none }
  }

  // A finger that turns out to be scrolling the page shouldn't leave the date changed.
  fn abandon() {
    held = replace(edit @drag, none) else return
    choices.sow_on(held.started_on)
  }

  fn step(key: KeyEvent) {
    days = days_for(key.key) else return
    if key.alt or key.ctrl or key.meta { return }
    key.prevent_default()
    choices.sow_on(nearest_day(choices.sown + days))
  }

  <div
    class="scrubber"
    class.dragging={@drag is not none}
    role="slider"
    tabindex="0"
    aria-label={label}
    aria-valuemin="0"
    aria-valuemax={year_length - 1}
    aria-valuenow={choices.sown}
    aria-valuetext={derived.calendar.long_date(choices.sown)}
    on.pointerdown={grab(event)}
    on.pointermove={follow(event)}
    on.pointerup={release(event)}
    on.pointercancel={if @drag?.pointer == event.id { abandon() }}
    on.keydown={if event.key == "Escape" { abandon() } else { step(event) }}
  >
    <div class="plot">
      <MonthLines calendar={derived.calendar}/>
      children()
    </div>
    <MonthNames calendar={derived.calendar}/>
    <div class="sowing-line" style.left="{across(choices.sown)}%">
      <span class="handle">{derived.calendar.short_date(choices.sown)}</span>
    </div>
  </div>
}

table days_for(key: Str) -> Int? {
  "ArrowLeft" or "ArrowDown" => -1
  "ArrowRight" or "ArrowUp"  => 1
  "PageDown"                 => -7
  "PageUp"                   => 7
  "Home"                     => -year_length
  "End"                      => year_length
  else                       => none
}
