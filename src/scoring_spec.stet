// A word's scores, worked out from its characters alone. This has none of a Tally's shortcuts.

part of scoring

pub spec fn Model.scores_of(self, word: [Char]) -> Scores? {
  opaque

  typed_in = try @source_of(word).layout()
  readings = try @readings_of(word, typed_in)
  Scores {
    typed_in,
    as_typed: readings[Int(typed_in)].cost,
    converted: readings[Int(typed_in.other())].cost,
  }
}

spec fn Model.source_of(self, word: [Char]) -> Source {
  last = word.last() else return @first_source()
  before = @source_of(word[..word.size - 1])
  key = @keys.keystroke(last)
  if key.kind is :ignored { before } else { source_after(before, key) }
}

// How each language reads a word's keys, supposing that it was typed in this layout.
spec fn Model.readings_of(self, word: [Char], typed_in: Layout) -> [Reading; 2]? {
  last = word.last() else return [@languages[0].start(), @languages[1].start()]
  before = try @readings_of(word[..word.size - 1], typed_in)
  @readings_after(before, typed_in, @keys.keystroke(last))
}

spec fn Model.readings_after(
  self,
  readings: [Reading; 2],
  typed_in: Layout,
  key: Keystroke,
) -> [Reading; 2]? {
  if key.kind is :ignored { return readings }
  letters = key.letters[Int(typed_in)]
  lost = if key.loses_capital and key.kind == :capital(typed_in) { lost_capital_cost } else { 0 }
  first = try @reading_after(0, readings[0], letters[0], if typed_in is :first { 0 } else { lost })
  second = try @reading_after(1, readings[1], letters[1], if typed_in is :first { lost } else { 0 })
  [first, second]
}

// A language's `read`, in a form that claims can call. To them it's none if that would panic. On
// Language it would need a `proved require`, which then fails in an importer's proofs.
fn Model.reading_after(
  self,
  side: Int,
  take reading: Reading,
  letter: Letter,
  extra_cost: Int,
) -> Reading? {
  @languages[side].read(edit reading, letter)
  reading.add_cost(extra_cost)
  reading
}
