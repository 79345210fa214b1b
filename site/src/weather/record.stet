// All that a grower's lines have said of each date, so that later lines can be held to it.
import time
import ../rules/history { Reading }
import ../rules/units { Temperature }

pub data Range { least: Temperature, most: Temperature } where least <= most

// The believable lows and highs that were given for one date. The ends of each range are enough to
// tell whether a line disagrees, and take no more room however many lines there were.
pub data Given { lows: Range? = none, highs: Range? = none }

pub fn Given.of(low: Temperature?, high: Temperature?) -> Given {
  Given { lows: range_of(low), highs: range_of(high) }
}

fn range_of(temperature: Temperature?) -> Range? {
  only = try temperature
  Range { least: only, most: only }
}

pub fn Given.joined(self, other: Given) -> Given {
  claim every reading: Reading {
    result.allows(reading) == (@allows(reading) and other.allows(reading))
  }

  Given { lows: spanning(@lows, other.lows), highs: spanning(@highs, other.highs) }
}

fn spanning(one: Range?, other: Range?) -> Range? {
  (some(a), some(b)) = (one, other) else return one else other
  Range { least: min(a.least, b.least), most: max(a.most, b.most) }
}

// Whether no other low and no other high was given.
pub fn Given.allows(self, reading: Reading) -> Bool {
  not @disagrees_with(Given.of(reading.low, reading.high))
}

// This alone decides what disagrees, between two lines of a file as between a file and her record.
fn Given.disagrees_with(self, other: Given) -> Bool {
  differ(@lows, other.lows) or differ(@highs, other.highs)
}

fn differ(one: Range?, other: Range?) -> Bool {
  one is some(a) and other is some(b) and (a.least != b.most or a.most != b.least)
}

// `unsettled` has the dates whose lines were half-filled, faulty or at odds, and gave no reading.
pub data Record { readings: Map<time.Date, Reading>, unsettled: Map<time.Date, Given> = Map() }

pub fn Record.given_on(self, date: time.Date) -> Given {
  reading = @readings.get(date) else return @unsettled.get(date) else Given {}
  Given.of(reading.low, reading.high)
}

fn Record.dates(self) -> List<time.Date> {
  claim every date: time.Date {
    result.has(date) == (@readings.has(date) or @unsettled.has(date))
  }

  @readings.keys() + @unsettled.keys()
}

// The record that the lines of both would make in one file.
pub fn Record.joined(self, other: Record) -> Record {
  // Nothing that either was told is forgotten.
  claim every date: time.Date {
    result.given_on(date) == @given_on(date).joined(other.given_on(date))
  }

  // A date has a reading exactly when one of them had it, and neither was told otherwise.
  claim every date: time.Date {
    every reading: Reading {
      (result.readings.get(date) == reading)
        == ((@readings.get(date) == reading or other.readings.get(date) == reading)
          and @given_on(date).allows(reading)
          and other.given_on(date).allows(reading))
    }
  }

  dates = @dates() + other.dates()
  var readings = Map<time.Date, Reading>(), unsettled = Map<time.Date, Given>()
  for at, date in dates {
    invariant every done: time.Date {
      readings.get(done) == if dates[..at].has(done) { @agreed(other, done) } else { none }
    }

    invariant every done: time.Date {
      unsettled.get(done)
        == if dates[..at].has(done) and @agreed(other, done) is none {
          some(@given_on(done).joined(other.given_on(done)))
        } else {
          none
        }
    }

    if @agreed(other, date) is some(reading) {
      readings[date] = reading
    } else {
      unsettled[date] = @given_on(date).joined(other.given_on(date))
    }
  }

  Record { readings, unsettled }
}

fn Record.agreed(self, other: Record, date: time.Date) -> Reading? {
  reading = @readings.get(date) else try other.readings.get(date)
  if @given_on(date).allows(reading) and other.given_on(date).allows(reading) {
    reading
  } else {
    none
  }
}

// The dates on which `other` disagrees with this record, from the earliest.
pub fn Record.disputes(self, other: Record) -> List<time.Date> {
  // No reading is lost by joining without being named here.
  claim every date, _ in @readings { @joined(other).readings.has(date) or result.has(date) }
  claim every date, reading in other.readings {
    result.has(date) == not @given_on(date).allows(reading)
  }

  other.dates().filter(date => @given_on(date).disagrees_with(other.given_on(date))).sorted()
}

// The disputed dates that `other` could settle. Half a line, or two at odds, can't settle one.
pub fn Record.corrections(self, other: Record) -> List<time.Date> {
  claim every date: time.Date {
    result.has(date)
      == (other.readings.get(date) is some(reading) and not @given_on(date).allows(reading))
  }

  @disputes(other).filter(date => other.readings.has(date))
}

// Joins the two, but where they disagree, `other`'s readings take the place of what was given.
pub fn Record.corrected_by(self, other: Record) -> Record {
  claim every date, reading in other.readings { result.readings.get(date) == reading }

  // Nothing is forgotten of any date but those that she's asked about.
  claim every date: time.Date {
    if not @corrections(other).has(date) {
      result.given_on(date) == @joined(other).given_on(date)
        and result.readings.get(date) == @joined(other).readings.get(date)
    }
  }

  var corrected = @joined(other)
  spec joined = corrected
  for date, reading in other.readings {
    invariant every day: time.Date {
      if other.readings.has(day) and not _rest.has(day) {
        corrected.readings.get(day) == other.readings.get(day)
      } else {
        corrected.readings.get(day) == joined.readings.get(day)
          and corrected.unsettled.get(day) == joined.unsettled.get(day)
      }
    }

    corrected.readings[date] = reading
    _ = corrected.unsettled.swap_remove(date)
  }

  corrected
}
