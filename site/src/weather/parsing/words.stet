// Splits a column's name into its words, and finds the scales among them.
import ../../rules/units { Scale }

table spellings(scale: Scale) -> List<Text> {
  :celsius    => ["c", "celsius", "celcius", "centigrade"]
  :fahrenheit => ["f", "fahrenheit", "farenheit", "fahr"]
}

const plots: List<Text> = ["area", "bed", "block", "plot", "row", "site", "zone"]
const sources: List<Text> = ["channel", "field", "garden", "probe", "sensor", "station"]

// These are found inside a word such as "mintempf". Each comes before any that it contains.
const parts: List<Text> = [
  "temperature", "temperatura", "temperatuur", "temperatur", "temp", "minimum", "min", "maximum",
  "max", "lowest", "low", "highest", "high", "air", "outdoor", "outside", "drybulb", "daily",
  "degrees", "degree", "deg", "celsius", "fahrenheit",
]

// The words are in lower case. "MinTemp(℉)", "min_temp_f" and "MINTEMPF" all have the same three.
pub fn words_in(name: Str) -> List<Text> {
  spelled = name.replace("℃", "°C").replace("℉", "°F").replace("%", " percent ").replace("é", "e")
  var words = List<Text>()
  for word in spaced(spelled).words() {
    if word.size == 1 and words.last() is some(place) and is_label(name, place, word) {
      words[words.size - 1] = "{place} {word}"
    } else {
      words.append(parts_of(word))
    }
  }

  words
}

// The letter of "Plot C" or "(Sensor F)" isn't a scale, but that of "Min Temp Sensor F" is.
fn is_label(name: Str, place: Text, letter: Str) -> Bool {
  lower = name.trim().lower_ascii()
  (plots.has(place) or (sources.has(place) and not lower.ends_with(letter)))
    and ["{place} {letter}", "{place}-{letter}", "{place}_{letter}_"].any(it => lower.contains(it))
}

// Leaves only lower-case letters and spaces, with a space wherever a capital starts a word.
fn spaced(name: Str) -> Text {
  var text = ""
  for at, byte in name.bytes {
    if starts_word(name.bytes, at) { text.push(' ') }
    text.push(if byte is 'a'..='z' | 'A'..='Z' { byte } else { ' ' })
  }

  text.lower_ascii()
}

// Both "MinTemp" and "GHMin" have two words, but "TMINf" doesn't have "TMI".
fn starts_word(name: [u8], at: Size) -> Bool {
  name[at] is 'A'..='Z'
    and (name[..at] is [.., 'a'..='z'] or name[at + 1..] is ['a'..='z', 'a'..='z', ..])
}

// A word is only cut if it's about a temperature, so that "willow" has no low in it.
fn parts_of(word: Str) -> List<Text> {
  var cut: Text = word
  for part in parts {
    // The capitals keep a part from being cut again.
    if cut.contains(part) { cut = cut.replace(part, " {part.upper_ascii()} ") }
  }

  pieces = cut.lower_ascii().words().list().map(piece => "{piece}")
  is_known = pieces.all(piece => parts.has(piece) or piece is "t" | "c" | "f")
  if is_known or word.contains("temp") { pieces } else { [word] }
}

pub fn scales_in(words: [Text]) -> List<Scale> {
  Scale.all.filter(scale => words.any(word => spellings(scale).has(word)))
}

// Whether a cell states a scale and nothing else, as "°F" and "deg C" do.
pub fn is_scale(cell: Str) -> Bool {
  words = words_in(cell)
  words.all(is_unit) and not scales_in(words).is_empty()
}

pub fn is_temperature(word: Text) -> Bool { word.starts_with("temp") }

pub fn is_unit(word: Text) -> Bool {
  word is "deg" | "degree" | "degrees" or not scales_in([word]).is_empty()
}
