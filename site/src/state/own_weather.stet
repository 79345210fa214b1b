// The grower's own temperatures, which are saved in her browser and go nowhere else.
import json { Json }
import storage
import time
import widgets/toasts
import ../rules/history { Reading }
import ../weather/record { Given, Record }

pub data OwnWeather {
  name: Text,
  readings: Map<time.Date, Reading>,
  unsettled: Map<time.Date, Given> = Map(),
}

pub fn OwnWeather.new(name: Str, record: Record) -> OwnWeather {
  OwnWeather { name, readings: record.readings, unsettled: record.unsettled }
}

pub fn OwnWeather.record(self) -> Record { Record { readings: @readings, unsettled: @unsettled } }

data Saved { weather: OwnWeather? = none }
Saved is Json

live store = storage.slot("weather", Saved {})

pub live weather = @store.value.weather

// These two are the only ways to change them, so none are dropped without the offer of an Undo.
pub fn replace_with(replacement: OwnWeather?) {
  previous = copy @weather
  @store.set(Saved { weather: replacement })
  if previous is none { return }

  what = if replacement is none { "forgotten" } else { "replaced" }
  offer_undo("Your temperatures were {what}.", previous, replacement)
}

// `record` is `hers` with new lines added, and `notice` says so. Returns false, and changes
// nothing, if another tab has changed her record since.
pub fn extend(hers: OwnWeather, record: Record, notice: Str) -> Bool {
  extended = OwnWeather(hers.name, record)
  is_made = @store.change(saved => {
    if saved.weather != hers { return false }
    saved.weather = extended
    true
  })

  if is_made { offer_undo(notice, copy hers, extended) }
  is_made
}

action offer_undo(notice: Text, previous: OwnWeather?, replacement: OwnWeather?) {
  overlap if running

  if not await toasts.show_with_button(notice, "Undo") { return }
  if @weather is none or @weather == replacement {
    @store.set(Saved { weather: previous })
  } else {
    toasts.show("The temperatures that you've given since were kept.")
  }
}
