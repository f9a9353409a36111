// Scores both readings of a word, one character at a time: as it was typed, and as its keys would
// have typed it in the other layout.

import ./keymap { KeyMap, Keystroke, Layout, no_letter }
import ./language { Context, Language }
import ./trigrams { Letter, SlotCount, Table }

// These costs aren't learned. They're the same in both languages, so a character that isn't a
// letter in either reading favors neither.
const symbol_cost = 400
const letter_after_symbol_cost = 500

// Pressing Shift suggests that a capital was meant.
const lost_capital_cost = 300

// The costs of a word's two readings, in points. The cheaper one is likelier.
pub data Scores { typed_in: Layout, as_typed: Int, converted: Int }

// How many points the other reading wins by. It's negative if the word reads better as it is.
pub fn Scores.lead(self) -> Int { @as_typed - @converted }

type Reading { cost: Int = 0, context: Context = Context {}, follows_symbol: Bool = false }

inline fn Reading.add(edit self, language: Language, letter: Letter) {
  if letter != no_letter or @context.is_in_run() { @cost += language.cost(@context, letter) }
  if letter == no_letter {
    @cost += symbol_cost
  } else if @follows_symbol {
    @cost += letter_after_symbol_cost
  }

  @context = @context.after(letter)
  @follows_symbol = letter == no_letter
}

// The cost if the word ends here.
inline fn Reading.total(self, language: Language) -> Int {
  if @context.is_in_run() { @cost + language.cost(@context, no_letter) } else { @cost }
}

// A word's readings, supposing that it was typed in a certain layout.
type Readings { as_typed: Reading = Reading {}, converted: Reading = Reading {} }

// What a word's characters show about the layout that typed it. Capitals at its start don't settle
// that, since Shift types Latin capitals in the Hebrew layout too, as in "Hקךךם".
type Source = unknown | capitals(Layout) | letters(Layout) | mixed

// The score of a word so far. Until its layout is settled, it's read as if typed in each.
pub type Tally { source: Source = :unknown, readings: [Readings; 2] = [Readings {}; 2] }

pub fn Tally.new() -> Tally { Tally {} }

// A key map, and the language of each of its layouts.
pub data Model { keys: KeyMap, languages: [Language; 2] }

pub fn Model.new(take keys: KeyMap, slots: SlotCount) -> Model {
  first = Language.new(keys.letter_count(:first), Table.new(slots))
  second = Language.new(keys.letter_count(:second), Table.new(slots))
  Model { keys, languages: [first, second] }
}

// Counts the trigrams of each run of letters, in the language that those letters belong to.
pub simd fn Model.learn(edit self, text: Str) {
  var contexts = [Context {}; 2]
  for c in text.chars {
    key = @keys.keystroke(c)
    if key.kind is not :ignored { learn_letters(edit @languages, edit contexts, key.as_typed) }
  }

  learn_letters(edit @languages, edit contexts, [no_letter; 2])
}

inline fn learn_letters(
  edit languages: [Language; 2],
  edit contexts: [Context; 2],
  letters: [Letter; 2],
) {
  for side, letter in letters {
    if letter != no_letter or contexts[side].is_in_run() {
      languages[side].learn(contexts[side], letter)
      contexts[side] = contexts[side].after(letter)
    }
  }
}

// Adds a word's next character to its tally. That's at most one table lookup for each reading.
// It returns false for whitespace, which ends the word.
pub inline fn Model.advance(self, edit tally: Tally, c: Char) -> Bool {
  claim never allocates
  claim terminates

  key = @keys.keystroke(c)
  if key.kind is :space { return false }
  if key.kind is :ignored { return true }

  tally.source = source_after(tally.source, key)
  match tally.source {
    :letters(layout) => @read(edit tally.readings[Int(layout)], layout, key)
    :unknown | :capitals(_) => {
      for layout in Layout.all { @read(edit tally.readings[Int(layout)], layout, key) }
    }
    :mixed => {}
  }

  true
}

inline fn source_after(source: Source, key: Keystroke) -> Source {
  match (source, key.kind) {
    (:letters(before), :letter(layout)) if before == layout => source
    (:capitals(before), :capital(layout)) if before == layout => source
    (:unknown | :capitals(_), :letter(layout)) => :letters(layout)
    (:unknown, :capital(layout)) => :capitals(layout)
    (:letters(before), :capital(layout)) if before == layout => source
    (_, :symbol | :ignored | :space) => source
    else => :mixed
  }
}

inline fn Model.read(self, edit readings: Readings, typed_in: Layout, key: Keystroke) {
  readings.as_typed.add(@languages[Int(typed_in)], key.as_typed[Int(typed_in)])
  readings.converted.add(@languages[Int(typed_in.other())], key.retyped[Int(typed_in)])
  if key.loses_capital and key.kind == :capital(typed_in) {
    readings.converted.cost += lost_capital_cost
  }
}

// The scores if the word ends here. It has none if it has no letters or no one layout typed it, or
// while either language is unknown, since a known one would always beat that.
pub inline fn Model.scores(self, tally: Tally) -> Scores? {
  typed_in = match tally.source {
    :letters(layout) | :capitals(layout) => layout
    :unknown | :mixed => return none
  }

  if @languages.any(language => language.trigram_count() == 0) { return none }
  readings = tally.readings[Int(typed_in)]
  Scores {
    typed_in,
    as_typed: readings.as_typed.total(@languages[Int(typed_in)]),
    converted: readings.converted.total(@languages[Int(typed_in.other())]),
  }
}

// Tallies `text` up to its first whitespace, and returns that word too.
pub simd fn Model.tally_word(self, text: Str) -> (Str, Tally) {
  from text

  var tally = Tally {}, size = 0
  for c in text.chars {
    if not @advance(edit tally, c) { break }
    size += c.utf8_size()
  }

  (text[..size], tally)
}
