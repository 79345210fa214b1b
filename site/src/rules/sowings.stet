// What a grower means to sow, and when. Nothing here depends on the weather or on her demand.
import json { Json }
import ./calendar { MonthDay }

pub data Sowing { variety_id: Text, date: MonthDay }
pub Sowing is Json

pub fn Sowing.clashes_with(self, other: Sowing) -> Bool {
  @variety_id == other.variety_id and @date == other.date
}

// A variety never has the same date twice.
pub type Sowings { pub readonly all: List<Sowing> = [] }
  // allow(slow-guard): each sowing is added by hand, so there are few.
  claim every later in 0..@all.size {
    every earlier in 0..later {
      @all[earlier].variety_id != @all[later].variety_id or @all[earlier].date != @all[later].date
    }
  }

pub Sowings is Json

pub fn Sowings.new() -> Sowings { Sowings {} }

// Returns false if the variety already has that date.
pub fn Sowings.add(edit self, sowing: Sowing) -> Bool {
  claim result == not (old @all).any(it => it.clashes_with(sowing))
  claim @all == if result { old @all + [sowing] } else { old @all }

  if @all.any(it => it.clashes_with(sowing)) { return false }
  @all.push(sowing)
  true
}
