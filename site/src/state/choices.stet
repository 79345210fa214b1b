// What the grower has chosen, which is saved in her browser.
import json { Json }
import storage
import ../rules/calendar { Day }
import ../rules/reliability { Demand }
import ../rules/units { Scale }
import ../weather/made_up { Place }

const late_may: Day = 144

data Choices {
  sown: Day = late_may,
  demand: Demand = Demand { ripe: 4, out_of: 5 },
  scale: Scale = :celsius,
  place: Place = :valley,
  prefers_own_weather: Bool = false,
  picked_id: Text = "tomato/Moskvich",
}

Choices is Json

live store = storage.slot("choices", Choices {}, shows_notice: false)

pub live sown = @store.value.sown
pub live demand = @store.value.demand
pub live scale = @store.value.scale
pub live made_up_place = @store.value.place
pub live picked_id = @store.value.picked_id
pub live prefers_own_weather = @store.value.prefers_own_weather

pub fn sow_on(day: Day) { @store.change(it => it.sown = day) }

pub fn set_demand(wanted: Demand) { @store.change(it => it.demand = wanted) }

pub fn set_scale(wanted: Scale) { @store.change(it => it.scale = wanted) }

pub fn pick(id: Str) { @store.change(it => it.picked_id = id) }

// None stands for the grower's own temperatures.
pub fn set_place(wanted: Place?) {
  @store.change(it => {
    it.place = wanted else it.place
    it.prefers_own_weather = wanted is none
  })
}
