// What a grower means to sow, and when. Nothing here depends on the weather or on her demand.
import json { Json }
import ./calendar { MonthDay }
import ./catalog { Crop }

pub type Weeks = Int where 1 <= it <= 12

// How long a crop is indoors before it's set out.
pub table usual_weeks(crop: Crop) -> Weeks? {
  :tomato  => 6
  :pepper  => 8
  :cabbage => 5
  else     => none
}

claim every crop: Crop { (usual_weeks(crop) is not none) == (crop.start == :plants) }

// Where `weeks` is none, the crop's usual weeks hold.
pub data Sowing { variety_id: Text, date: MonthDay, weeks: Weeks? = none }
pub Sowing is Json

fn Sowing.clashes_with(self, other: Sowing) -> Bool {
  @variety_id == other.variety_id and @date == other.date
}

// A variety never has the same date twice.
pub type Sowings { pub readonly all: List<Sowing> = [] }
  // allow(slow-guard): each sowing is added by hand, so there are few.
  claim every later in 0..@all.size {
    every earlier in 0..later {
      @all[earlier].variety_id != @all[later].variety_id or @all[earlier].date != @all[later].date
    }
  }

pub Sowings is Json

pub fn Sowings.new() -> Sowings { Sowings {} }

// Returns false if the variety already has that date.
pub fn Sowings.add(edit self, sowing: Sowing) -> Bool {
  claim result
    == every it in old @all { it.variety_id != sowing.variety_id or it.date != sowing.date }
  claim @all == if result { old @all + [sowing] } else { old @all }

  if @all.any(it => it.clashes_with(sowing)) { return false }
  @all.push(sowing)
  true
}

pub type Revision = made | date_taken | gone

// Puts `wanted` in the place of its variety's sowing on `from`.
pub fn Sowings.revise(edit self, from: MonthDay, wanted: Sowing) -> Revision {
  spec is_there = (old @all).any(it => it.is_meant_by(wanted.variety_id, from))
  spec is_taken = wanted.date != from and (old @all).any(it => it.clashes_with(wanted))
  claim result == if not is_there { :gone } else if is_taken { :date_taken } else { :made }

  // A refusal changes nothing, and otherwise only that one sowing changes.
  claim @all.size == old @all.size
  claim every i, it in old @all {
    @all[i] == if result == :made and it.is_meant_by(wanted.variety_id, from) { wanted } else { it }
  }

  position = @all.find_where(it => it.is_meant_by(wanted.variety_id, from)) else return :gone
  if wanted.date != from and @all.any(it => it.clashes_with(wanted)) { return :date_taken }
  @all[position] = wanted
  :made
}

// Returns the sowings that went, which are the variety's on that date, or on any if none is given.
pub fn Sowings.remove(edit self, variety_id: Str, date: MonthDay?) -> List<Sowing> {
  claim result == (old @all).filter(it => it.is_meant_by(variety_id, date))
  claim @all == (old @all).filter(it => not it.is_meant_by(variety_id, date))

  // What stays is just the other varieties' sowings, and this one's on other dates.
  claim every it in old @all {
    @all.has(it) == (it.variety_id != variety_id or (date is some(day) and it.date != day))
  }

  removed = @all.filter(it => it.is_meant_by(variety_id, date))
  @all.retain(it => not it.is_meant_by(variety_id, date))
  removed
}

fn Sowing.is_meant_by(self, variety_id: Str, date: MonthDay?) -> Bool {
  @variety_id == variety_id and (date is none or date == @date)
}
