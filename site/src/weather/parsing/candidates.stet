// Judges how well a column's name fits the low or the high, and picks the one that fits best.
import ./unreadable { Unreadable }
import ./vocabulary { Meaning }
import ./words { Word, scales_in, words_in }

// An end of the day's range, and the meanings of the words that go with it.
pub table End | named: Meaning | perhaps: Meaning | opposite: Meaning | usual_hours: Meaning {
  low         | :low           | :perhaps_low     | :high             | :night
  high        | :high          | :perhaps_high    | :low              | :day
}

// How surely a name means that end of the garden's air temperature, from the least sure:
// - `unclear`, as in "Orchard Low", "Out Lo" or "Min and Max Temp", may be something else. It's
//   never read, but it keeps a name that's no surer of its place from being read instead.
// - `elsewhere`, as in "Shed Min Temp", is that temperature, at a place that may be the garden.
// - `likely`, as in "Overnight Low" or "Garden Low", has other words, but names no other place.
// - `plain`, as in "Low", "TMIN" or "Outdoor Min Temp °F", has no others.
type Fit = unclear | elsewhere | likely | plain

// A column that may hold one end. `qualifiers` are the words that set it apart from a bare "Low".
pub type Candidate {
  pub readonly position: Size,
  pub readonly words: List<Word>,
  qualifiers: List<Word>,
  fit: Fit,
}

// The columns that may hold that end. It's none unless one of them is clear enough to read.
pub fn candidates_for(end: End, cells: [Text]) -> List<Candidate>? {
  var found = List<Candidate>()
  for position, cell in cells {
    words = words_in(cell)
    if not (has(words, end.named) or has(words, end.perhaps)) or has(words, :not_air) { continue }

    qualifiers = words.filter(word => {
      not (word.meaning == end.named or word.meaning is :temperature | :filler or word.is_unit())
    })

    found.push(Candidate { position, words, qualifiers, fit: fit_of(end, words, qualifiers) })
  }

  if found.any(it => it.fit != :unclear) { found } else { none }
}

fn has(words: [Word], meaning: Meaning) -> Bool { words.any(word => word.meaning == meaning) }

fn fit_of(end: End, words: [Word], qualifiers: [Word]) -> Fit {
  if qualifiers.all(word => word.meaning == :outdoors) { return :plain }
  if qualifiers.all(word => stays_in_garden(word) or word.meaning == end.usual_hours) {
    return :likely
  }

  is_just_this_end = has(words, end.named) and not has(words, end.opposite)
  if is_just_this_end and has(words, :temperature) { :elsewhere } else { :unclear }
}

fn stays_in_garden(word: Word) -> Bool { word.meaning is :outdoors | :garden | :harmless }

// Fails if another name could as well be meant. One name in both scales leaves no doubt, and then
// it's the one in Celsius.
pub fn likeliest(all: [Candidate]) -> Candidate fails Unreadable {
  best_fit = all.max_by(it => Int(it.fit))?.fit
  best = all.filter(it => it.fit == best_fit)
  rivals = all.filter(it => it.fit == best_fit or (it.fit == :unclear and best_fit == :elsewhere))
  if rivals.any(it => it.qualifiers != best[0].qualifiers) { fail Unreadable.many_columns }

  metric = best.filter(it => not scales_in(it.words).has(:fahrenheit))
  [only] = (if metric.is_empty() { best } else { metric }) else fail Unreadable.many_columns
  only
}

// Where it was measured, which is empty for the garden.
pub fn Candidate.place(self) -> Text {
  @qualifiers
    .filter(word => not (stays_in_garden(word) or word.meaning is :night | :day))
    .map(word => word.text)
    .join("")
}
