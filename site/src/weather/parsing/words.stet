// Splits a column's name into its words, and finds the scales among them.
import ../../rules/units { Scale }
import ./vocabulary { Meaning, meaning_of, parts }

pub data Word { text: Text, meaning: Meaning }

// The words are in lower case. "MinTemp(℉)", "min_temp_f" and "MINTEMPF" all have the same three.
// A place and its label, as in "Plot C", are one word, so that the letter isn't taken for a scale.
pub fn words_in(name: Str) -> List<Word> {
  spelled = name.replace("℃", "°C").replace("℉", "°F").replace("%", " percent ").replace("é", "e")
  var words = List<Word>()
  for word in spaced(spelled).words() {
    if word.size == 1 and words.last() is some(place) and is_label(name, place, word) {
      words[words.size - 1] = Word { text: "{place.text} {word}", meaning: :unknown }
    } else {
      for text in parts_of(word) { words.push(Word { text, meaning: meaning_of(text) }) }
    }
  }

  words
}

// Whether a letter that follows `place` is its label, and so can't be a scale.
fn is_label(name: Str, place: Word, letter: Str) -> Bool {
  lower = name.trim().lower_ascii()
  can_have_label = match place.meaning {
    :plot => true

    // A name that ends as "Min Temp Sensor F" does is more likely to be giving its scale.
    :garden | :source => not lower.ends_with(letter)
    else => false
  }

  // The words have lost their punctuation, so this looks at the name. A label is written in one of
  // three ways: "Plot C", "Plot-C" or "plot_c_min_temp". The other ways are those of a scale, as in
  // "Plot (C)", "Plot °C", "MinTempPlotC" and, with no underscore after it, "min_temp_plot_c".
  can_have_label
    and [" {letter}", "-{letter}", "_{letter}_"].any(label => lower.contains(place.text + label))
}

// Leaves only lower-case letters and spaces, with a space wherever a capital starts a word.
fn spaced(name: Str) -> Text {
  var text = ""
  for at, byte in name.bytes {
    if starts_word(name.bytes, at) { text.push(' ') }
    text.push(if byte is 'a'..='z' | 'A'..='Z' { byte } else { ' ' })
  }

  text.lower_ascii()
}

// Both "MinTemp" and "GHMin" have two words, but "TMINf" doesn't have "TMI".
fn starts_word(name: [u8], at: Size) -> Bool {
  name[at] is 'A'..='Z'
    and (name[..at] is [.., 'a'..='z'] or name[at + 1..] is ['a'..='z', 'a'..='z', ..])
}

// A word is only cut if it's about a temperature, so that "willow" has no low in it.
fn parts_of(word: Str) -> List<Text> {
  var cut: Text = word
  for part in parts {
    // The capitals keep a part from being cut again.
    if cut.contains(part) { cut = cut.replace(part, " {part.upper_ascii()} ") }
  }

  pieces = cut.lower_ascii().words().list().map(piece => "{piece}")
  is_known = pieces.all(piece => parts.has(piece) or piece is "t" | "c" | "f")
  if is_known or word.contains("temp") { pieces } else { [word] }
}

pub fn scales_in(words: [Word]) -> List<Scale> {
  Scale.all.filter(scale => words.any(word => scale_named(word.meaning) == scale))
}

table scale_named(meaning: Meaning) -> Scale? {
  :celsius    => Scale.celsius
  :fahrenheit => Scale.fahrenheit
  else        => none
}

pub fn Word.is_unit(self) -> Bool { @meaning is :degrees | :celsius | :fahrenheit }

// Whether a cell states a scale and nothing else, as "°F" and "deg C" do.
pub fn is_scale(cell: Str) -> Bool {
  words = words_in(cell)
  words.all(word => word.is_unit()) and not scales_in(words).is_empty()
}
