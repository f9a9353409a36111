// Decides whether a word may be converted, and makes its suggestion.

import ./keymap { garbles }
import ./protection { ProtectedWords, name_of }
import ./scoring { Model, Scores }
import ./words { chars_of, is_word_edge, stands_alone }

// A word that reads better in the other layout, by itself or with the rest of its run. `start` is
// its offset in the text, in bytes.
pub data Suggestion { start: Size, original: Text, replacement: Text, scores: Scores }

pub fn Suggestion.end(self) -> Int { @start + @original.size }

// The scores don't matter, since the detector may have learned in between.
internal fn Suggestion.repeats(self, other: Suggestion) -> Bool {
  @start == other.start and @original == other.original and @replacement == other.replacement
}

// Whether the word is still where it was found, and hasn't become part of a longer one.
internal fn Suggestion.is_in(self, text: Str) -> Bool {
  claim result == stands_alone(text, @start, @original)

  if text.slice(@start, @end()) != @original { return false }
  var before: Str = text[..@start], after: Str = text[@end()..]
  is_word_edge(before.next_back()) and is_word_edge(after.next_char())
}

// How many points the other reading has to win by. Each 100 means that it's twice as likely.
pub type Margin = Int where it >= 1

// The parts of a detector that decide what's suggested.
pub data Suggester { model: read Model, protected: read ProtectedWords, margin: Margin }

pub inline fn Suggester.wins(self, scores: Scores) -> Bool { scores.lead() >= @margin }

// Every suggestion is made here, once its caller has found the lead to be enough.
pub fn Suggester.suggest(self, take word: Text, scores: Scores, start: Size) -> Suggestion? {
  claim (result is none)
    == (@model.keys.spells_mention(chars_of(word))
      or @is_protected(word)
      or not @model.keys.stays_legible(chars_of(word), scores.typed_in))
  claim if result is some(suggestion) and @model.scores_of(chars_of(word)) == scores {
    @may_convert(suggestion)
      and suggestion.start == start
      and suggestion.original == word
      and suggestion.scores == scores
  }

  if @model.keys.is_mention(word) or @is_protected(word) { return none }
  if garbles(@model.keys, word, scores.typed_in) { return none }
  replacement = @model.keys.retype(word, scores.typed_in)
  Suggestion { start, original: word, replacement, scores }
}

pub fn Suggester.is_protected(self, word: Str) -> Bool {
  claim result == @protected.has_cover(name_of(@model.keys, word))

  @protected.protects(@model.keys, word)
}

// The scores and the replacement are the word's own, it stays legible, and it's neither protected
// nor a mention.
pub spec fn Suggester.may_convert(self, suggestion: Suggestion) -> Bool {
  scores = suggestion.scores
  word = chars_of(suggestion.original)
  @model.scores_of(word) == scores
    and chars_of(suggestion.replacement) == @model.keys.counterparts(word, scores.typed_in)
    and @model.keys.stays_legible(word, scores.typed_in)
    and not @is_protected(suggestion.original)
    and not @model.keys.spells_mention(word)
}

// The other reading wins by the margin, the word stays legible, and it's neither protected nor a
// mention.
pub spec fn Suggester.must_flag(self, word: Str) -> Bool {
  @model.scores_of(chars_of(word)) is some(scores)
    and scores.converted + @margin <= scores.as_typed
    and @model.keys.stays_legible(chars_of(word), scores.typed_in)
    and not @is_protected(word)
    and not @model.keys.spells_mention(chars_of(word))
}
