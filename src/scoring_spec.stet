// A word's scores, worked out from its characters alone. This has none of a Tally's shortcuts.

part of scoring

pub spec fn Model.scores_of(self, word: [Char]) -> Scores? {
  opaque

  typed_in = try @layout_of(word)
  readings = try @readings_of(word, typed_in)
  Scores {
    typed_in,
    as_typed: readings[Int(typed_in)].cost,
    converted: readings[Int(typed_in.other())].cost,
  }
}

spec fn Model.layout_of(self, word: [Char]) -> Layout? {
  if @languages[0].trigram_count() == 0 or @languages[1].trigram_count() == 0 { return none }
  letters = @letters_of(word)
  if is_typed_in(letters, :first) { return :first }
  if is_typed_in(letters, :second) { :second } else { none }
}

spec fn Model.letters_of(self, word: [Char]) -> [Kind] {
  word.map(c => @keys.keystroke(c).kind).filter(kind => kind is not :symbol | :ignored)
}

// Some letter is this layout's. Any that aren't are capitals of the other, as the first letter is.
spec fn is_typed_in(letters: [Kind], layout: Layout) -> Bool {
  letters.any(kind => is_own(kind, layout)) and every kind in letters {
    is_own(kind, layout) or (kind == :capital(layout.other()) and kind == letters[0])
  }
}

spec fn is_own(kind: Kind, layout: Layout) -> Bool {
  kind == :letter(layout) or kind == :capital(layout)
}

// How each language reads a word's keys, supposing that it was typed in this layout.
spec fn Model.readings_of(self, word: [Char], typed_in: Layout) -> [Reading; 2]? {
  last = word.last() else return [@languages[0].start(), @languages[1].start()]
  before = try @readings_of(word[..word.size - 1], typed_in)
  @readings_after(before, typed_in, @keys.keystroke(last))
}

spec fn Model.readings_after(
  self,
  readings: [Reading; 2],
  typed_in: Layout,
  key: Keystroke,
) -> [Reading; 2]? {
  if key.kind is :ignored { return readings }
  letters = key.letters[Int(typed_in)]
  lost = if key.loses_capital and key.kind == :capital(typed_in) { lost_capital_cost } else { 0 }
  first = try @reading_after(0, readings[0], letters[0], if typed_in is :first { 0 } else { lost })
  second = try @reading_after(1, readings[1], letters[1], if typed_in is :first { lost } else { 0 })
  [first, second]
}

// A language's `read`, in a form that claims can call. To them it's none if that would panic. On
// Language it would need a `proved require`, which then fails in an importer's proofs.
fn Model.reading_after(
  self,
  side: Int,
  take reading: Reading,
  letter: Letter,
  extra_cost: Int,
) -> Reading? {
  @languages[side].read(edit reading, letter)
  reading.add_cost(extra_cost)
  reading
}
