// Every word that the page knows in the name of a low or a high. To teach it another, add that in
// lower case to one entry below. candidates.stet has the rules that use the meanings.

pub type Meaning =
  | temperature
  | low
  | high
  | perhaps_low
  | perhaps_high
  | filler
  | outdoors
  | degrees
  | celsius
  | fahrenheit
  | harmless
  | night
  | day
  | garden
  | source
  | plot
  | under_cover
  | not_air
  | unknown

// `parts` are words that are also found when they're run together, as in "mintempf". Names are cut
// at them in the order below, so each has to come before any that it contains. Any word that starts
// with `stem` has the same meaning.
data Entry { meaning: Meaning, words: List<Text> = [], parts: List<Text> = [], stem: Text? = none }

const entries: List<Entry> = [
  Entry {
    meaning: :temperature,
    parts: ["temperature", "temperatura", "temperatuur", "temperatur", "temp"],
    stem: "temp",
  },
  Entry {
    meaning: :low,
    words: ["mini", "mins", "lows", "tn"],
    parts: ["minimum", "min", "lowest", "low"],
    stem: "minim",
  },
  Entry {
    meaning: :high,
    words: ["maxi", "maxes", "highs", "tx"],
    parts: ["maximum", "max", "highest", "high"],
    stem: "maxim",
  },

  // These are too short to be sure of.
  Entry { meaning: :perhaps_low, words: ["lo"] },
  Entry { meaning: :perhaps_high, words: ["hi"] },

  // These add nothing to a name. They include the T of "TMIN" and the m of "temperature_2m_min".
  Entry {
    meaning: :filler,
    words: ["bulb", "dry", "luft", "m", "t"],
    parts: ["air", "drybulb", "daily"],
  },

  // A name with one of these is still a plain one.
  Entry { meaning: :outdoors, words: ["outdoors"], parts: ["outdoor", "outside"] },

  // The units.
  Entry { meaning: :degrees, parts: ["degrees", "degree", "deg"] },
  Entry { meaning: :celsius, words: ["c", "celcius", "centigrade"], parts: ["celsius"] },
  Entry { meaning: :fahrenheit, words: ["f", "farenheit", "fahr"], parts: ["fahrenheit"] },

  // These say how or when a reading was taken, and not where.
  Entry { meaning: :harmless, words: ["from", "measured", "observed", "recorded", "to"] },
  Entry { meaning: :night, words: ["am", "morning", "night", "nightly", "nighttime", "overnight"] },
  Entry { meaning: :day, words: ["afternoon", "day", "daytime", "pm"] },

  // These may have a letter for a label, as in "Plot C". Only the first is known to be her garden.
  Entry { meaning: :garden, words: ["garden"] },
  Entry { meaning: :source, words: ["channel", "field", "probe", "sensor", "station"] },
  Entry { meaning: :plot, words: ["area", "bed", "block", "plot", "row", "site", "zone"] },

  // These are found anywhere in the name of a place, such as "Polytunnel" or "Green House".
  Entry {
    meaning: :under_cover,
    words: [
      "coldframe", "conservatory", "glasshouse", "greenhouse", "hoophouse", "hothouse", "tunnel",
    ],
  },

  // A column with one of these holds something other than the air's temperature, or a note on it.
  Entry {
    meaning: :not_air,
    words: [
      "apparent", "attributes", "battery", "chill", "depth", "dew", "dewpoint", "feels", "flag",
      "grass", "gust", "hum", "humidity", "index", "indoor", "indoors", "inside", "percent",
      "precip", "precipitation", "pressure", "quality", "radiation", "rain", "rh", "soil", "solar",
      "speed", "time", "uv", "visibility", "water", "wet", "wetbulb", "wind", "windchill",
    ],
  },
]

pub const parts: List<Text> = entries.flat_map(entry => entry.parts)

const meanings: Map<Text, Meaning> = Map.of(
  entries.flat_map(entry => (entry.words + entry.parts).map(word => (word, entry.meaning))),
  pair => pair,
)

const stemmed: List<Entry> = entries.filter(entry => entry.stem is not none)

pub fn meaning_of(word: Str) -> Meaning {
  if meanings.get(word) is some(listed) { return listed }
  stemmed.first_where(entry => entry.stem is some(stem) and word.starts_with(stem))?.meaning
    else :unknown
}

pub fn is_under_cover(place: Str) -> Bool {
  entries.any(entry => entry.meaning == :under_cover and entry.words.any(it => place.contains(it)))
}
