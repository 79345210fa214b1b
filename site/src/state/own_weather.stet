// The grower's own temperatures, which are saved in her browser and go nowhere else.
import json { Json }
import storage
import time
import widgets/toasts
import ../rules/history { Reading }

pub data OwnWeather { name: Text, readings: Map<time.Date, Reading> }

data Saved { weather: OwnWeather? = none }
Saved is Json

live store = storage.slot("weather", Saved {})

pub live weather = @store.value.weather

// These two are the only ways to change them, so none are dropped without the offer of an Undo.
pub fn replace_with(replacement: OwnWeather?) {
  previous = copy @weather
  @store.set(Saved { weather: replacement })
  if previous is none { return }

  what = if replacement is none { "forgotten" } else { "replaced" }
  offer_undo("Your temperatures were {what}.", previous, replacement)
}

// `readings` are those of `record` with the new ones added. Returns false, and changes nothing, if
// another tab has changed her record since.
pub fn extend(record: OwnWeather, readings: Map<time.Date, Reading>) -> Bool {
  extended = OwnWeather { name: record.name, readings }
  is_made = @store.change(saved => {
    if saved.weather != record { return false }
    saved.weather = extended
    true
  })

  if is_made {
    offer_undo("The readings were added to “{record.name}”.", copy record, extended)
  }

  is_made
}

action offer_undo(notice: Text, previous: OwnWeather?, replacement: OwnWeather?) {
  overlap if running

  if not await toasts.show_with_button(notice, "Undo") { return }
  if @weather is none or @weather == replacement {
    @store.set(Saved { weather: previous })
  } else {
    toasts.show("The temperatures that you've given since were kept.")
  }
}
