// Scores both readings of a word, one character at a time: as it was typed, and as its keys would
// have typed it in the other layout.

part scoring_spec, proofs/scoring

import ./keymap { KeyMap, Keystroke, Kind, Layout, no_letter }
import ./language { Context, Language, Reading, read_both }
import ./trigrams { Letter, SlotCount, Table }
import ./words {
  chars_of, chars_up_to, follows_space, has_at, has_no_space, is_char_at, is_next_start, is_word_at,
  precedes_space, spaces_before, split_last_word, spaces_from, words_are_apart,
}

// Pressing Shift suggests that a capital was meant.
const lost_capital_cost = 300

// A lesson has to pay for its lists, and for going through the tables at its end. This is in bytes.
const shortest_lesson = 2000

// The costs of a word's two readings, in points. The cheaper one is likelier.
pub data Scores { typed_in: Layout, as_typed: Int, converted: Int }

// How many points the other reading wins by. It's negative if the word reads better as it is.
pub fn Scores.lead(self) -> Int { @as_typed - @converted }

// What a word's characters show about the layout that typed it. Capitals at its start don't settle
// that, since Shift types Latin capitals in the Hebrew layout too, as in "Hקךךם".
type Source =
  | empty
  | symbols
  | capitals(Layout)
  | letters(Layout)
  | shifted(Layout)  // It began with a capital of the other layout, so more may come: "GןאHונ"
  | unscored

inline fn Source.layout(self) -> Layout? {
  if self is :capitals(layout) | :letters(layout) | :shifted(layout) { layout } else { none }
}

// The score of a word so far, with a reading in each language.
pub type Tally {
  source: Source = :empty,

  // Whether it has nothing to pass over, and no capital of the other layout.
  pub readonly is_simple: Bool = true,

  // These suppose that it was typed in the source's layout, or with none yet, in the first.
  readings: [Reading; 2],

  // These suppose the other layout, and are only kept while the source is `symbols` or `capitals`.
  alternatives: [Reading; 2],
}

// A key map, and the language of each of its layouts.
pub type Model { pub readonly keys: KeyMap, pub readonly languages: [Language; 2] }
  // Code that has a language learn, by any route, has to finish that before the model is used.
  claim @languages[0].is_ready() and @languages[1].is_ready()

pub fn Model.new(take keys: KeyMap, slots: SlotCount) -> Model {
  Model.of(keys, Table.new(slots), Table.new(slots))
}

pub fn Model.of(take keys: KeyMap, take first_counts: Table, take second_counts: Table) -> Model {
  first = Language.new(keys.letter_count(:first), first_counts)
  second = Language.new(keys.letter_count(:second), second_counts)
  Model { keys, languages: [first, second] }
}

// Counts the trigrams of each chain of letters, in the language that those letters belong to.
pub simd fn Model.learn(edit self, text: Str) {
  slots = @languages[0].counts.slot_count() + @languages[1].counts.slot_count()
  if text.size >= shortest_lesson + 4 * slots {
    var lessons = [@languages[0].start_lesson(), @languages[1].start_lesson()]
    each_letter(@keys, text, (side, letter) => {
      // Nothing but its own lesson has used either language.
      invariant @languages[0].is_in(lessons[0]) and @languages[1].is_in(lessons[1])

      @languages[side].study(edit lessons[side], letter)
    })

    for side in 0..2 { @languages[side].end_lesson(edit lessons[side]) }
  } else {
    var contexts: [Context; 2] = [0, 0]
    each_letter(@keys, text, (side, letter) => @languages[side].learn(edit contexts[side], letter))
  }

  for edit language in @languages { language.finish_learning() }
}

// A character, with its code in its own layout, so that learning it needn't look that up again.
pub data Typed { c: Char, letter: Letter }

// Does what `learn` does, for a word that's all in one layout and has nothing to pass over.
pub inline fn Model.learn_simple_word(edit self, layout: Layout, word: [Typed]) {
  edit language = @languages[Int(layout)]
  var context: Context = 0
  for typed in word { language.learn(edit context, typed.letter) }
  language.learn(edit context, no_letter)
  language.finish_learning()
}

// Visits each character's code in each layout, and then the end of the last chain.
inline fn each_letter(keys: KeyMap, text: Str, visit: fn(Int, Letter)) {
  for c in text.chars {
    key = keys.keystroke(c)
    if key.kind is :ignored { continue }
    visit(0, key.letters[0][0])
    visit(1, key.letters[1][1])
  }

  visit(0, no_letter)
  visit(1, no_letter)
}

pub fn Model.new_tally(self) -> Tally {
  claim @is_tally_of(result, [])

  readings = [@languages[0].start(), @languages[1].start()]
  Tally { source: @first_source(), readings, alternatives: readings }
}

// Makes `tally` a new one.
pub inline fn Model.restart(self, edit tally: Tally) {
  claim @is_tally_of(tally, []) and tally.is_simple

  tally.source = @first_source()
  tally.is_simple = true
  tally.readings[0] = @languages[0].start()
  tally.readings[1] = @languages[1].start()
}

// Nothing is scored while either language is unknown, since a known one would always beat that.
inline fn Model.first_source(self) -> Source {
  is_known = @languages[0].trigram_count() > 0 and @languages[1].trigram_count() > 0
  if is_known { :empty } else { :unscored }
}

// Adds a word's next character to its tally. That's at most one table lookup for each reading.
internal inline fn Model.advance(self, edit tally: Tally, key: Keystroke) {
  proved require key.is_consistent()

  claim @is_advanced(old tally, tally, key)
  claim Table.probe.calls.size <= 4
  claim never allocates
  claim terminates

  // Most keys type a letter in both layouts, and start a word or go on with its layout.
  if key.letter_in_both is some(layout)
      and (tally.source is :empty
        or tally.source == :letters(layout)
        or tally.source == :shifted(layout)) {
    if tally.source is :empty { tally.source = :letters(layout) }
    letters = key.letters[Int(layout)]
    read_both(@languages, edit tally.readings, letters[0], letters[1])
  } else {
    @advance_by_any_key(edit tally, key)
  }
}

simd fn Model.advance_by_any_key(self, edit tally: Tally, key: Keystroke) {
  claim @is_advanced(old tally, tally, key)

  if key.kind is :ignored {
    tally.is_simple = false
    return
  }

  before = tally.source
  tally.source = source_after(before, key)
  if tally.source is :unscored { return }

  typed_in = tally.source.layout() else :first
  if before is :empty {
    tally.alternatives = tally.readings
  } else if typed_in != (before.layout() else :first) {
    (tally.readings, tally.alternatives) = (tally.alternatives, tally.readings)
    if before is :capitals(_) { tally.is_simple = false }
  }

  @read(edit tally.readings, typed_in, key)
  if tally.source is :symbols | :capitals(_) {
    @read(edit tally.alternatives, typed_in.other(), key)
  }
}

inline fn source_after(source: Source, key: Keystroke) -> Source {
  match (source, key.kind) {
    (:letters(before), :letter(layout) | :capital(layout)) if before == layout => source
    (:shifted(before), :letter(layout)) if before == layout => source
    (:capitals(before), :letter(layout) | :capital(layout)) if before != layout => :shifted(layout)
    (:capitals(_) | :shifted(_), :capital(_)) => source
    (:empty | :symbols | :capitals(_), :letter(layout)) => :letters(layout)
    (:empty | :symbols, :capital(layout)) => :capitals(layout)
    (:empty, :symbol) => :symbols
    (_, :symbol) => source
    else => :unscored
  }
}

inline fn Model.read(self, edit readings: [Reading; 2], typed_in: Layout, key: Keystroke) {
  proved require key.kind is not :ignored

  claim @readings_after(old readings, typed_in, key) == readings

  letters = key.letters[Int(typed_in)]
  @languages[0].read(edit readings[0], letters[0])
  @languages[1].read(edit readings[1], letters[1])
  if key.loses_capital and key.kind == :capital(typed_in) {
    readings[Int(typed_in.other())].add_cost(lost_capital_cost)
  }
}

// The scores if the word ends here. It has none if it has no letters or no one layout typed it.
pub inline fn Tally.scores(self) -> Scores? {
  typed_in = try @source.layout()
  side = Int(typed_in)
  Scores { typed_in, as_typed: @readings[side].cost, converted: @readings[side ^ 1].cost }
}

// Tallies `text` up to its first whitespace. It returns that word, and what follows the whitespace.
inline fn Model.tally_word(self, edit tally: Tally, text: Str) -> (Str, Str) {
  from text

  claim has_at(text, 0, result.0) and has_no_space(text, 0, result.0.size)
  claim result.1.size <= text.size and has_at(text, text.size - result.1.size, result.1)
  claim is_next_start(text, result.0.size, text.size - result.1.size)
  claim tally.scores() == @scores_of(chars_of(result.0))

  @restart(edit tally)
  var rest = text
  while rest.next_char() is some(c) {
    invariant rest.size <= text.size
      and text.is_boundary(text.size - rest.size)
      and rest == text[text.size - rest.size..]
    invariant has_no_space(text, 0, text.size - rest.size)
    invariant @is_tally_of(tally, chars_of(text[..text.size - rest.size]))

    spec at = text.size - rest.size - c.utf8_size()
    proof chars_up_to(text, at, c)
    key = @keys.keystroke(c)
    if key.kind is :space { return (text[..text.size - rest.size - key.size], rest) }
    @advance(edit tally, key)
  }

  (text, rest)
}

// Tallies the word at `start`, which may be empty. It returns that, and where the next one starts.
pub inline fn Model.tally_word_at(self, edit tally: Tally, text: Str, start: Size) -> (Str, Size) {
  from text

  proved require start < text.size and follows_space(text, start)

  claim is_word_at(text, start, result.0) and tally.scores() == @scores_of(chars_of(result.0))
  claim start < result.1 <= text.size and (result.1 == text.size or follows_space(text, result.1))
  claim every at in start..result.1 {
    every other: Text {
      if is_word_at(text, at, other) { at == start and other == result.0 }
    }
  }

  (word, rest) = @tally_word(edit tally, text[start..])
  proof spaces_from(text, start)

  // No other word starts before the next one, so a caller that steps by this misses none.
  proof words_are_apart(text, start, word, text.size - rest.size)
  (word, text.size - rest.size)
}

// Tallies the word that ends at `end`, which may be empty. It returns that, and where it starts.
pub inline fn Model.tally_word_before(
  self,
  edit tally: Tally,
  text: Str,
  end: Size,
) -> (Str, Size) {
  from text

  proved require precedes_space(text, end)

  claim is_word_at(text, result.1, result.0) and result.1 + result.0.size == end
  claim tally.scores() == @scores_of(chars_of(result.0))

  (earlier, word) = split_last_word(text[..end])
  proof spaces_before(text.bytes[..end], text, end)
  proof spaces_before(text, text.bytes[..end], end)
  proof spaces_from(text.bytes[..end], earlier.size)
  (whole, _) = @tally_word(edit tally, word)
  prove whole == word
  (word, earlier.size)
}
