// The word that's being typed.

import unicode
import ./scoring { Model, Tally, Typed }

// The part of a word that's before the cursor. `cursor` is an offset in the text, in bytes.
pub type CurrentWord { pub cursor: Int = 0, typed: List<Typed> = [], pub readonly tally: Tally }

pub fn CurrentWord.new(model: Model) -> CurrentWord { CurrentWord { tally: model.new_tally() } }

pub fn CurrentWord.char_count(self) -> Int { @typed.size }

pub fn CurrentWord.text(self) -> Text {
  var text = ""
  text.reserve(2 * @typed.size)
  for typed in @typed { text.push_char(typed.c) }
  text
}

// Adds a character, unless it's whitespace.
pub inline fn CurrentWord.add(edit self, model: Model, c: Char) -> Bool {
  key = model.keys.keystroke(c)
  if key.kind is :space { return false }

  @cursor += key.size
  @typed.push(Typed { c, letter: key.own_letter })
  model.advance(edit @tally, key)
  true
}

// Starts a new word at the cursor.
pub inline fn CurrentWord.clear(edit self, model: Model) {
  @typed.clear()
  model.restart(edit @tally)
}

pub simd fn CurrentWord.resume(edit self, model: Model, before_cursor: Str) {
  (earlier, word) = unicode.split_suffix_where(before_cursor, c => not c.is_space())
  @cursor = earlier.size
  @clear(model)
  for c in word.chars { _ = @add(model, c) }
}

// Scores the word again, after the model has changed.
pub fn CurrentWord.rescore(edit self, model: Model) {
  model.restart(edit @tally)
  for typed in @typed { model.advance(edit @tally, model.keys.keystroke(typed.c)) }
}

// Has the model learn the word, as its `learn` would.
pub inline fn CurrentWord.teach(self, edit model: Model) {
  if @tally.is_simple and @tally.scores() is some(scores) {
    model.learn_simple_word(scores.typed_in, @typed)
  } else {
    model.learn(@text())
  }
}
