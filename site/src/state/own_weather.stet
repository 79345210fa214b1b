// The grower's own temperatures, which are saved in her browser and go nowhere else.
import format
import json { Json }
import storage
import widgets/toasts
import ../weather/record { Record }

// The record's fields are saved beside its name, as they always have been.
pub data OwnWeather { name: Text, record: format.Flat<Record> }

pub fn OwnWeather.new(name: Str, record: Record) -> OwnWeather {
  OwnWeather { name, record: format.Flat(record) }
}

data Saved { weather: OwnWeather? = none }
Saved is Json

live store = storage.slot("weather", Saved {})

pub live weather = @store.value.weather

// These two are the only ways to change them, so none are dropped without the offer of an Undo.
pub fn replace_with(replacement: OwnWeather?) {
  previous = copy @weather
  @store.set(Saved { weather: replacement })
  if previous is none { return }

  what = if replacement is none { "forgotten" } else { "replaced" }
  offer_undo("Your temperatures were {what}.", previous, replacement)
}

// Saves an add or a correction. `record` is what that made of `hers`, and `notice` says which it
// was. Returns false, and changes nothing, if another tab has changed her record since.
pub fn amend(hers: OwnWeather, record: Record, notice: Str) -> Bool {
  amended = OwnWeather(hers.name, record)
  is_made = @store.change(saved => {
    if saved.weather != hers { return false }
    saved.weather = amended
    true
  })

  if is_made { offer_undo(notice, copy hers, amended) }
  is_made
}

action offer_undo(notice: Text, previous: OwnWeather?, replacement: OwnWeather?) {
  overlap if running

  if not await toasts.show_with_button(notice, "Undo") { return }
  if @weather is none or @weather == replacement {
    @store.set(Saved { weather: previous })
  } else {
    toasts.show("The temperatures that you've given since were kept.")
  }
}
