// Spots words that were typed in the wrong keyboard layout, such as "akuo" for "שלום".
//
// A word is all that lies between whitespace, since one layout's punctuation can be the other's
// letters.
//
// This file has the detector's public calls. The aliases below say where the other types' are.

pub module

part src/detector_learning, src/detector_spec

import unicode
import ./src/conversion { are_apart }
import ./src/keymap
import ./src/language { Language }
import ./src/protection { ProtectedWords, covers, name_of }
import ./src/runs { are_in_order, has_every_flagged_word, has_start, starts_of }
import ./src/saving { Saved }
import ./src/scoring { Model }
import ./src/suggestions { Suggester }
import ./src/trigrams { Table }
import ./src/typing { CurrentWord }
import ./src/words { chars_of, follows_space, is_word_at }

pub type Conversion = conversion.Conversion
pub type KeyMap = keymap.KeyMap
pub type KeyMapError = keymap.KeyMapError
pub type Layout = keymap.Layout
pub type Margin = suggestions.Margin
pub type Run = runs.Run
pub type Scores = scoring.Scores
pub type SlotCount = trigrams.SlotCount
pub type Suggestion = suggestions.Suggestion
pub type TextChanged = conversion.TextChanged
pub type Unreadable = saving.Unreadable

pub type Detector {
  pub margin: Margin,
  pub learns_from_typing: Bool = true,
  model: Model,
  protected: ProtectedWords,
  current: CurrentWord,
}
  // The word that's being typed has been scored by the counts as they are now.
  claim @current.is_scored_by(@model)
  // Only typing and resuming move the cursor or change that word.
  claim every method except [press, judge, resume] {
    @current.chars() == (old @current).chars()
      and @current.before_cursor() == (old @current).before_cursor()
  }
  claim every method except [press, end_word, judge, resume] {
    @current.is_ended == old @current.is_ended
  }
  // The key map never changes. Each method says that of the two settings, since they're public.
  claim every method { identical(@model.keys, old @model.keys) }
  // It only learns from the text and messages that it's given, and the words that have ended.
  claim every method except [learn, learn_sent, press, end_word, judge] {
    identical(@model, old @model)
  }
  // The tables never grow.
  claim every method {
    every side in 0..2 {
      @model.languages[side].counts.slot_count() == (old @model).languages[side].counts.slot_count()
    }
  }
  // Only the user changes what's protected, so that outlasts learning and typing.
  claim every method except [protect, unprotect] { identical(@protected, old @protected) }

// Makes a detector that knows nothing yet. Each layout gets a table with `slots` slots of 4 bytes.
pub fn Detector.new(take keys: KeyMap, margin: Margin = 400, slots: SlotCount = 8192) -> Detector {
  claim result.margin == margin and result.learns_from_typing
  claim every word: Text { not result.is_protected(word) }

  model = Model.new(keys, slots)
  Detector { margin, current: CurrentWord.new(model), model, protected: ProtectedWords.new() }
}

// Learns from text that was typed correctly, in either language or a mix of the two. Also give it
// the replacement of a suggestion that the user kept, or the original of one that they turned down.
pub fn Detector.learn(edit self, text: Str) {
  claim @margin == old @margin and @learns_from_typing == old @learns_from_typing

  @model.learn(text)
  @current.rescore(@model)
}

// Learns from a message that the user has sent, whatever `learns_from_typing` is. It leaves out the
// message's runs, since those were probably mistyped. One of over 2,000 characters teaches nothing.
pub fn Detector.learn_sent(edit self, message: Str) {
  claim @margin == old @margin and @learns_from_typing == old @learns_from_typing

  // It learns what `words_to_learn` finds at the start, in order, and nothing else.
  spec chosen = (old self).words_to_learn(message)
  claim before Model.learn(_, text) { chosen.get(Model.learn.calls.size)?.text == text }
  claim Model.learn.calls.size == chosen.size
  claim never uses Language.learn except [Model.learn]

  for word in @words_to_learn(message) { @model.learn(word.text) }
  @current.rescore(@model)
}

// Stops each word of `text` from being flagged, whatever its case and the punctuation around it.
pub fn Detector.protect(edit self, text: Str) {
  claim @margin == old @margin and @learns_from_typing == old @learns_from_typing
  claim every word in unicode.words(text) { @protected.has_cover(@name_of(word)) }
  claim every word: Text {
    @protected.has_cover(@name_of(word))
      == ((old @protected).has_cover(@name_of(word))
        or any given in unicode.words(text) { covers(@name_of(given), @name_of(word)) })
  }

  for word in unicode.words(text) { @protected.add(@name_of(word)) }
}

// Takes back `protect` for each word of `text`. It ignores case, quotes, brackets and the
// punctuation that ends a clause, but "C#" isn't "C++".
pub fn Detector.unprotect(edit self, text: Str) {
  claim @margin == old @margin and @learns_from_typing == old @learns_from_typing

  // It forgets just the words that it's given, so another can only lose its protection if one
  // of those covered it.
  claim every name: Text {
    @protected.names.has(name)
      == ((old @protected.names).has(name)
        and every given in unicode.words(text) { @name_of(given) != name })
  }

  claim every word: Text {
    @protected.has_cover(@name_of(word)) == (old @protected).has_cover(@name_of(word))
      or any given in unicode.words(text) { covers(@name_of(given), @name_of(word)) }
  }

  for word in unicode.words(text) { @protected.remove(@name_of(word)) }
}

pub fn Detector.is_protected(self, word: Str) -> Bool {
  claim result == @protected.has_cover(@name_of(word))

  @suggester().is_protected(word)
}

// Returns a suggestion for each word of `text` that should be converted, in order.
pub simd fn Detector.check(self, text: Str) -> List<Suggestion> {
  claim every suggestion in result { @may_suggest(suggestion) }
  claim every suggestion in result { is_word_at(text, suggestion.start, suggestion.original) }
  claim every i in 1..result.size { result[i - 1].end() <= result[i].start }
  claim are_apart(result)
  claim @misses_nothing(result, text, text.size)

  var flagged = List<Suggestion>(), tally = @model.new_tally(), start: Size = 0
  while start < text.size {
    invariant every made in flagged {
      @may_suggest(made)
        and is_word_at(text, made.start, made.original)
        and made.end() <= start
        and made.start < start
    }

    invariant @misses_nothing(flagged, text, start)

    (word, next) = @model.tally_word_at(edit tally, text, start)
    if tally.scores() is some(scores) and @suggester().wins(scores) {
      if @suggester().suggest(word, scores, start) is some(found) { flagged.push(found) }
    }

    start = next
  }

  flagged
}

// Returns the runs of `text`, in order. Each has a flagged word, and may take in its neighbors.
// They pass over words with no letter, and mentions.
pub fn Detector.find_runs(self, text: Str) -> List<Run> {
  claim every run in result { @may_offer(run, text) }
  claim are_in_order(result)
  claim has_every_flagged_word(@suggester(), result, text)

  runs.find_all(@suggester(), text)
}

// Returns the run that has the last word with a letter on the cursor's line, apart from mentions.
// It takes all the text before the cursor, but reads back only as far as the word before that one's
// stretch.
pub fn Detector.run_at_cursor(self, before_cursor: Str) -> Run? {
  claim if result is some(run) { @may_offer(run, before_cursor) }

  runs.find_at_cursor(@suggester(), before_cursor)
}

// Takes a character that was typed at the cursor. Whitespace ends a word, as `end_word` does.
pub inline fn Detector.press(edit self, c: Char) -> Suggestion? {
  claim @margin == old @margin and @learns_from_typing == old @learns_from_typing
  claim if result is some(suggestion) { (old self).may_suggest(suggestion) }
  claim if c.is_space() { (old self).is_verdict(result) } else { result is none }
  claim @current.before_cursor() == (old @current).before_cursor() + "{c}".bytes
  claim @current.chars() == if c.is_space() { [] } else { (old @current).chars() + [c] }
  claim not @current.is_ended
  claim if not c.is_space() or result is not none or not @learns_from_typing {
    identical(@model, old @model)
  }

  // A key within a word only makes the few lookups of one `add`, however long the word is.
  claim CurrentWord.add.calls.size <= 1
  claim if not c.is_space() { Detector.judge never called }
  claim never uses Table.probe except [CurrentWord.add, Detector.judge]
  claim never uses Table.add except [Detector.judge]
  claim never uses Table.each except [Detector.judge]
  claim never uses Table.highest_letter except [Detector.judge]
  claim never uses Table.slots

  if @current.add(@model, c) { none } else { @judge(c) }
}

// Ends the word that's being typed, as when a message is sent, and says if it should be converted.
// If not, it's learned, unless `learns_from_typing` is off. That goes for close calls too, or their
// counts would fall behind the rest until they were flagged. If more of the word is typed after
// all, the whole of it is judged again.
pub fn Detector.end_word(edit self) -> Suggestion? {
  claim @margin == old @margin and @learns_from_typing == old @learns_from_typing
  claim if result is some(suggestion) { (old self).may_suggest(suggestion) }
  claim (old self).is_verdict(result) and @current.is_ended
  claim if result is not none or not @learns_from_typing { identical(@model, old @model) }

  @judge(none)
}

// Picks up after any change but a typed character: a backspace, a click, a paste, a conversion or
// an undo. It takes all the text before the cursor, but reads only the last word.
pub fn Detector.resume(edit self, before_cursor: Str) {
  claim @margin == old @margin and @learns_from_typing == old @learns_from_typing
  claim @current.before_cursor() == before_cursor.bytes and not @current.is_ended
  claim is_word_at(before_cursor, before_cursor.size - @current.text().size, @current.text())

  @current.resume(@model, before_cursor)
}

// The scores of the word that's being typed, if it ended here. There are none until it has a
// letter, once it has ended, if it mixes layouts, or while either language is unknown.
pub inline fn Detector.scores(self) -> Scores? {
  claim result == if @current.is_ended { none } else { @model.scores_of(@current.chars()) }
  claim never uses Table.probe
  claim never allocates
  claim terminates

  if @current.is_ended { none } else { @current.tally.scores() }
}

// Saves the key map, the settings, the counts and the protected words, but not the current word.
pub fn Detector.to_bytes(self) -> List<u8> {
  layouts = saving.layouts_of(@model)
  protected = @protected.names.keys()
  Saved { margin: @margin, learns_from_typing: @learns_from_typing, layouts, protected }.encode()
}

pub fn Detector.from_bytes(encoded: [u8]) -> Detector fails Unreadable {
  saved = Saved.decode(encoded) else fail Unreadable {}
  margin = Margin.of(saved.margin) else fail Unreadable {}
  model = saved.model() else fail Unreadable {}
  Detector {
    margin,
    learns_from_typing: saved.learns_from_typing,
    current: CurrentWord.new(model),
    model,
    protected: ProtectedWords.new(saved.protected),
  }
}

fn Detector.name_of(self, word: Str) -> Text { name_of(@model.keys, word) }

inline fn Detector.suggester(self) -> Suggester {
  // Other claims are stated in terms of the result, so it has to be true to the detector.
  claim identical(result.model, @model) and identical(result.protected, @protected)
  claim result.margin == @margin

  Suggester { model: @model, protected: @protected, margin: @margin }
}
