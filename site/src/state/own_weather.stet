// The grower's own temperatures, which are saved in her browser and go nowhere else.
import json { Json }
import storage
import time
import ../rules/history { Reading }

pub data OwnWeather { name: Text, readings: Map<time.Date, Reading> }

data Saved { weather: OwnWeather? = none }
Saved is Json

live store = storage.slot("weather", Saved {})

pub live weather = @store.value.weather

pub fn keep(replacement: OwnWeather?) { @store.set(Saved { weather: replacement }) }
