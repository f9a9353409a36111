import wronglayout { Conversion, Detector, KeyMap, Run, Suggestion }
import ../src/saving { Saved }

pub const english: Str = embed "../demo/english.txt"
pub const hebrew: Str = embed "../demo/hebrew.txt"

pub fn trained() -> Detector {
  var detector = Detector.new(KeyMap.english_hebrew())
  detector.learn(english)
  detector.learn(hebrew)
  detector
}

pub fn russian_keys() -> KeyMap {
  KeyMap.new("qwertyuiop[]asdfghjkl;'zxcvbnm,./", "йцукенгшщзхъфывапролджэячсмитьбю.")
}

// Its second layout lists vowel and tone marks, which are letters there.
pub fn trained_in_thai() -> Detector {
  keys = KeyMap.new("qwertyuiop[]asdfghjkl;'zxcvbnm,./", "ๆไำพะัีรนยบลฟหกดเ้่าสวงผปแอิืทมใฝ")
  var detector = Detector.new(keys)
  detector.learn(english)
  detector.learn("วันนี้ กิน ข้าว กัน")
  detector
}

// The replacements that are suggested for a text, with a space between them.
pub fn offered(detector: Detector, text: Str) -> Text {
  detector.check(text).map(suggestion => suggestion.replacement).join(" ")
}

// The words of each of a text's runs as they were typed, with a space between them.
pub fn runs_in(detector: Detector, text: Str) -> List<Text> {
  detector.find_runs(text).map(run => run.words.map(word => word.original).join(" "))
}

pub fn only_run(detector: Detector, text: Str) -> Run {
  [run] = detector.find_runs(text) else panic("there isn't just one run")
  run
}

// Converts all of a text's runs, and then undoes that.
pub fn expect_to_convert_and_undo(typed: Str, expected: Str) {
  var text: Text = typed
  conversion = Conversion.apply_runs(edit text, trained().find_runs(typed))
  expect text == expected
  conversion.undo(edit text)
  expect text == typed
}

pub fn type_in(edit detector: Detector, text: Str) -> List<Suggestion> {
  text.char_list().filter_map(c => detector.press(c))
}

// Expects `after` to save the same bytes as `before` would if it learned `text`.
pub fn expect_to_have_learned(take before: Detector, after: Detector, text: Str) {
  before.learn(text)
  expect after.to_bytes() == before.to_bytes()
}

pub fn saved_by(detector: Detector) -> Saved {
  Saved.decode(detector.to_bytes()) else panic("a detector's bytes can't be read")
}
