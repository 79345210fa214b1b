// The sowings in the grower's plan, which are saved in her browser.
import storage
import widgets/toasts
import ../rules/calendar { MonthDay }
import ../rules/catalog { Variety }
import ../rules/sowings { Revision, Sowing, Sowings }
import ./own_varieties

live store = storage.slot("sowings", Sowings())

pub live saved = @store.value

// Returns false if its variety already has that date.
pub fn add(sowing: Sowing) -> Bool { @store.change(it => it.add(sowing)) }

pub fn revise(from: MonthDay, wanted: Sowing) -> Revision {
  @store.change(it => it.revise(from, wanted))
}

// These two are the only ways to remove sowings, so none goes without the offer of an Undo.
pub action remove(variety: Variety, date: MonthDay, date_name: Text) {
  overlap if running

  removed = @store.change(it => it.remove(variety.id(), date))
  if await toasts.show_with_button(
    "Removed {variety.name} on {date_name} from your plan.",
    "Undo",
  ) {
    restore(variety, removed)
  }
}

pub action remove_with_variety(variety: Variety) {
  overlap if running

  removed = @store.change(it => it.remove(variety.id(), none))
  own_varieties.remove(variety.id())
  too = if removed.is_empty() {
    ""
  } else {
    " and its {removed.size.with_noun("sowing", "sowings")}"
  }

  if await toasts.show_with_button("Removed {variety.name}{too}.", "Undo") {
    // If she has added it again since, that one stays.
    _ = own_varieties.add(variety)
    restore(variety, removed)
  }
}

fn restore(variety: Variety, removed: [Sowing]) {
  variety_id = own_varieties.current(variety)?.id()
    else return toasts.show("{variety.name} has been removed since, so its sowing can't come back.")

  for sowing in removed {
    if not add(Sowing { ..sowing, variety_id }) {
      toasts.show("The sowing of {variety.name} that you've put on that date since was kept.")
    }
  }
}
