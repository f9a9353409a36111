// Holds the table in src/characters.stet to what the package does.

import wronglayout { Conversion, Detector, KeyMap }
import ./helpers { trained }

type Scoring = letter | symbol | passed_over
type Protecting = spelled | sets_off | passed_over
type Undoing = stopped | allowed

fn scoring_of(keys: KeyMap, c: Char) -> Scoring {
  if keys.passes_over(c) { return :passed_over }
  if keys.has_letter("{c}") { :letter } else { :symbol }
}

fn protects(keys: KeyMap, given: Str, word: Str) -> Bool {
  var detector = Detector.new(keys, slots: 16)
  detector.protect(given)
  detector.is_protected(word)
}

fn protecting_of(keys: KeyMap, c: Char) -> Protecting {
  if protects(keys, "ab", "a{c}b") { return :passed_over }
  if protects(keys, "a", "a{c}b") { :sets_off } else { :spelled }
}

fn undoing_after(c: Char) -> Undoing {
  var text = "akuo"
  conversion = Conversion.apply(edit text, trained().check(text))
  text.push_char(c)
  conversion.undo(edit text) catch _ { return :stopped }
  :allowed
}

fn treatment(c: Char) -> (Scoring, Protecting, Undoing) {
  // It lists a vowel point, a direction mark, and a mark that's both combining and invisible.
  keys = KeyMap.new("abcd", "ש\u{5b8}\u{200f}\u{180b}")
  (scoring_of(keys, c), protecting_of(keys, c), undoing_after(c))
}

test treatment {
  'a'        => (:letter, :spelled, :stopped)
  'é'        => (:letter, :spelled, :stopped)
  '7'        => (:symbol, :spelled, :stopped)
  '\u{5b8}'  => (:letter, :spelled, :stopped)
  '\u{301}'  => (:passed_over, :passed_over, :stopped)
  '\u{200f}' => (:passed_over, :passed_over, :allowed)
  '\u{fe0f}' => (:passed_over, :passed_over, :allowed)
  '-'        => (:symbol, :sets_off, :allowed)
  '🙂'       => (:symbol, :sets_off, :allowed)
  '\u{180b}' => (:letter, :spelled, :allowed)
  '\u{3164}' => (:passed_over, :passed_over, :stopped)
}
