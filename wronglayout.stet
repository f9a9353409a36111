// Spots words that were typed in the wrong keyboard layout, such as "akuo" for "שלום".
//
// A word is everything between two stretches of whitespace, since one layout's punctuation can be
// the other's letters.

pub module

import unicode
import ./src/conversion
import ./src/keymap
import ./src/protection { ProtectedWords }
import ./src/scoring { Model, Tally }
import ./src/trigrams

pub type Conversion = conversion.Conversion
pub type KeyMap = keymap.KeyMap
pub type KeyMapError = keymap.KeyMapError
pub type Layout = keymap.Layout
pub type Scores = scoring.Scores
pub type SlotCount = trigrams.SlotCount
pub type Suggestion = conversion.Suggestion
pub type TextChanged = conversion.TextChanged

// How many points the other reading has to win by. Each 100 means that it's twice as likely.
pub type Margin = Int where it >= 1

pub type Detector {
  pub margin: Margin,
  model: Model,
  protected: ProtectedWords = ProtectedWords.new(),
}

// Makes a detector that knows nothing yet. Each layout gets a table with `slots` slots of 4 bytes.
pub fn Detector.new(take keys: KeyMap, margin: Margin = 400, slots: SlotCount = 8192) -> Detector {
  claim result.margin == margin

  Detector { margin, model: Model.new(keys, slots) }
}

// Learns from text that was typed correctly, in either language or a mix of the two.
pub fn Detector.learn(edit self, text: Str) { @model.learn(text) }

// Stops each word of `text` from being flagged, whatever its case and the punctuation around it.
pub fn Detector.protect(edit self, text: Str) {
  for word in unicode.words(text) { @protected.add(word) }
}

pub fn Detector.unprotect(edit self, text: Str) {
  for word in unicode.words(text) { @protected.remove(word) }
}

pub fn Detector.is_protected(self, word: Str) -> Bool { @protected.covers(word) }

// Returns a suggestion for each word of `text` that should be converted, in order.
pub fn Detector.check(self, text: Str) -> List<Suggestion> {
  claim every suggestion in result { @may_suggest(suggestion) }

  var suggestions = List<Suggestion>(), rest = text
  loop {
    rest = unicode.split_prefix_where(rest, c => c.is_space()).1
    if rest.is_empty() { return suggestions }

    (word, tally) = @model.tally_word(rest)
    if @suggest(word, tally, text.size - rest.size) is some(found) { suggestions.push(found) }
    rest = rest[word.size..]
  }
}

// Every suggestion is made here.
fn Detector.suggest(self, word: Str, tally: Tally, start: Size) -> Suggestion? {
  claim if result is some(suggestion) { @may_suggest(suggestion) }

  scores = try @model.scores(tally)
  if scores.lead() < @margin or @is_protected(word) { return none }
  replacement = @model.keys.retype(word, scores.typed_in)
  Suggestion { start, original: word, replacement, scores }
}

// The other reading is the better one, by at least the margin, and the word isn't protected.
pub spec fn Detector.may_suggest(self, suggestion: Suggestion) -> Bool {
  scores = suggestion.scores
  scores.converted < scores.as_typed
    and scores.converted + @margin <= scores.as_typed
    and not @is_protected(suggestion.original)
}
