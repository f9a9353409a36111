import wronglayout { Detector, KeyMap }

pub const english: Str = embed "../demo/english.txt"
pub const hebrew: Str = embed "../demo/hebrew.txt"

pub fn trained() -> Detector {
  var detector = Detector.new(KeyMap.english_hebrew())
  detector.learn(english)
  detector.learn(hebrew)
  detector
}

// The replacements that are suggested for a text, with a space between them.
pub fn offered(detector: Detector, text: Str) -> Text {
  detector.check(text).map(suggestion => suggestion.replacement).join(" ")
}
