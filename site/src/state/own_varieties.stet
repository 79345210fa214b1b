// The varieties that the grower has added, which are saved in her browser.
import json { Json }
import storage
import unicode
import ../rules/catalog { Variety }

data Saved { varieties: List<Variety> = [] }
Saved is Json

live store = storage.slot("varieties", Saved {})

// Hers come first. One that a later catalog has too is listed once, since an id names one row.
pub live all = @store.value.varieties + catalog.varieties.filter(it => not is_own(it))

pub fn is_own(variety: Variety) -> Bool {
  @store.value.varieties.any(own => own.id() == variety.id())
}

// Returns false if its crop already has a variety of that name.
pub fn add(variety: Variety) -> Bool {
  @store.change(saved => {
    if (saved.varieties + catalog.varieties).any(it => is_namesake(it, variety)) { return false }
    saved.varieties.insert(0, variety)
    true
  })
}

pub fn remove(id: Str) {
  @store.change(saved => saved.varieties.retain(it => it.id() != id))
}

// She may have removed a variety and added it again since, perhaps with other capitals.
pub fn current(variety: Variety) -> Variety? {
  if @all.any(it => it.id() == variety.id()) { return variety }
  @all.first_where(it => is_namesake(it, variety))
}

fn is_namesake(one: Variety, other: Variety) -> Bool {
  one.crop == other.crop and unicode.name_key(one.name) == unicode.name_key(other.name)
}
