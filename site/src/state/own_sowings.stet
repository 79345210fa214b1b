// The sowings in the grower's plan, which are saved in her browser.
import storage
import ../rules/sowings { Sowing, Sowings }

live store = storage.slot("sowings", Sowings())

pub live saved = @store.value

// Returns false if its variety already has that date.
pub fn add(sowing: Sowing) -> Bool { @store.change(it => it.add(sowing)) }
