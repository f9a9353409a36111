// The word that's being typed.

import ./scoring { Model, Tally, Typed, advancing_adds_a_character }
import ./trigrams { Table }
import ./words {
  bytes_of, chars_of, chars_spell_their_text, chars_up_to, follows_space, is_word_at,
  space_ends_a_word, split_last_word,
}

// The part of a word that's before the cursor. `cursor` is an offset in the text, in bytes.
pub type CurrentWord {
  pub readonly cursor: Int = 0,
  typed: List<Typed> = [],
  pub readonly tally: Tally,
  pub readonly is_ended: Bool = false,  // Whether it has been judged since it last changed
  earlier: ProofOnly<List<u8>> = proof_only([]),  // The text before the word
}
  claim @cursor == @before_cursor().size
  // It's all that comes after the last whitespace, so no word is ever judged by its tail.
  claim follows_space(@earlier, @earlier.size) and every c in @chars() { not c.is_space() }

pub spec fn CurrentWord.chars(self) -> [Char] { @typed.map(typed => typed.c) }
pub spec fn CurrentWord.before_cursor(self) -> [u8] { @earlier + bytes_of(@chars()) }

pub spec fn CurrentWord.is_scored_by(self, model: Model) -> Bool {
  model.is_tally_of(@tally, @chars())
}

pub fn CurrentWord.new(model: Model) -> CurrentWord { CurrentWord { tally: model.new_tally() } }

pub fn CurrentWord.char_count(self) -> Int { @typed.size }

pub fn CurrentWord.text(self) -> Text {
  claim result.bytes == bytes_of(@chars()) and chars_of(result) == @chars()
  claim result.size <= 4 * @char_count()

  var text = ""
  text.reserve(2 * @typed.size)
  for at, typed in @typed {
    invariant text.bytes == bytes_of(@chars()[..at]) and chars_of(text) == @chars()[..at]

    text.push_char(typed.c)
  }

  text
}

// Adds a character, unless it's whitespace.
pub inline fn CurrentWord.add(edit self, model: Model, c: Char) -> Bool {
  claim result != c.is_space() and @earlier == old @earlier
  claim if (old self).is_scored_by(model) { @is_scored_by(model) }
  claim if result {
    @chars() == (old self).chars() + [c] and not @is_ended
  } else {
    identical(self, old self)
  }

  claim Table.probe.calls.size <= 4 and Model.advance.calls.size <= 1

  key = model.keys.keystroke(c)
  if key.kind is :space { return false }

  @cursor += key.size
  @is_ended = false
  @typed.push(Typed { c, letter: key.own_letter })
  model.advance(edit @tally, key)
  proof if (old self).is_scored_by(model) {
    advancing_adds_a_character(model, old @tally, @tally, (old self).chars(), c)
  }

  true
}

// The word stays, since more of it may yet be typed.
pub inline fn CurrentWord.end(edit self) { @is_ended = true }

// Moves past the whitespace that follows a word, and starts a new one.
pub inline fn CurrentWord.skip(edit self, model: Model, c: Char) {
  require c.is_space()

  claim @before_cursor() == (old self).before_cursor() + "{c}".bytes
  claim @chars().is_empty() and not @is_ended and @is_scored_by(model)

  proof space_ends_a_word(@before_cursor(), c)
  @earlier = proof_only(@before_cursor() + "{c}".bytes)
  @cursor += c.utf8_size()
  @is_ended = false
  @typed.clear()
  model.restart(edit @tally)
}

pub simd fn CurrentWord.resume(edit self, model: Model, before_cursor: Str) {
  claim @before_cursor() == before_cursor.bytes and not @is_ended and @is_scored_by(model)
  claim is_word_at(before_cursor, @earlier.size, @text())

  (earlier, word) = split_last_word(before_cursor)
  @earlier = proof_only(earlier.bytes)
  @cursor = earlier.size
  @is_ended = false
  @typed.clear()
  model.restart(edit @tally)
  for c in word.chars {
    invariant @chars() + chars_of(_rest) == chars_of(word)

    _ = @add(model, c)
  }

  proof chars_spell_their_text(word)
}

// Scores the word again, after the model has changed.
pub fn CurrentWord.rescore(edit self, model: Model) {
  claim @is_scored_by(model)

  model.restart(edit @tally)
  for at, typed in @typed {
    invariant model.is_tally_of(@tally, @chars()[..at])

    model.advance(edit @tally, model.keys.keystroke(typed.c))
  }
}

// Has the model learn the word, as its `learn` would.
pub inline fn CurrentWord.teach(self, edit model: Model) {
  if @tally.is_simple and @tally.scores() is some(scores) {
    model.learn_simple_word(scores.typed_in, @typed)
  } else {
    model.learn(@text())
  }
}
