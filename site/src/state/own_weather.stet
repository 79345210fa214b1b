// The grower's own temperatures, which are saved in her browser and go nowhere else.
import json { Json }
import storage
import time
import widgets/toasts
import ../rules/history { Reading }

pub data OwnWeather { name: Text, readings: Map<time.Date, Reading> }

data Saved { weather: OwnWeather? = none }
Saved is Json

live store = storage.slot("weather", Saved {})

pub live weather = @store.value.weather

// This is the only way to change them, so none are dropped without the offer of an Undo.
pub action replace_with(replacement: OwnWeather?) {
  overlap if running

  previous = copy @weather
  @store.set(Saved { weather: replacement })
  if previous is none { return }

  what = if replacement is none { "forgotten" } else { "replaced" }
  if not await toasts.show_with_button("Your temperatures were {what}.", "Undo") { return }
  if @weather is none or @weather == replacement {
    @store.set(Saved { weather: previous })
  } else {
    toasts.show("The temperatures that you've given since were kept.")
  }
}
