part of scoring

spec fn Model.source_of(self, word: [Char]) -> Source {
  last = word.last() else return @first_source()
  before = @source_of(word[..word.size - 1])
  key = @keys.keystroke(last)
  if key.kind is :ignored { before } else { source_after(before, key) }
}

// What each source says about the letters so far.
spec fn Source.describes(self, letters: [Kind]) -> Bool {
  match self {
    :empty | :symbols => letters.size == 0
    :capitals(layout) => letters.size > 0 and letters.all(kind => kind == :capital(layout))
    :letters(layout) => letters.has(:letter(layout)) and letters.all(kind => is_own(kind, layout))
    :shifted(layout) => is_typed_in(letters, layout) and letters[0] == :capital(layout.other())
    :unscored =>
      letters.size > 0 and not is_typed_in(letters, :first) and not is_typed_in(letters, :second)
  }
}

proof fn source_follows_a_letter(source: Source, letters: [Kind], key: Keystroke) {
  require source.describes(letters), key.kind is not :symbol | :ignored

  claim source_after(source, key).describes(letters + [key.kind])
}

proof fn source_describes_the_word(model: Model, word: [Char]) {
  claim if model.first_source() is :unscored {
    model.source_of(word) is :unscored
  } else {
    model.source_of(word).describes(model.letters_of(word))
  }

  if word.last() is some(last) {
    earlier = word[..word.size - 1]
    key = model.keys.keystroke(last)
    source_describes_the_word(model, earlier)
    if model.first_source() is :empty and key.kind is not :symbol | :ignored {
      prove model.letters_of(word) == model.letters_of(earlier) + [key.kind]
      source_follows_a_letter(model.source_of(earlier), model.letters_of(earlier), key)
    }
  }
}

// Whether a tally still has the readings that suppose this layout.
spec fn Tally.keeps(self, typed_in: Layout) -> Bool {
  match @source {
    :empty | :symbols | :capitals(_) => true
    :letters(layout) | :shifted(layout) => layout == typed_in
    :unscored => false
  }
}

spec fn Tally.supposing(self, typed_in: Layout) -> [Reading; 2] {
  if @source is :empty or typed_in == (@source.layout() else :first) {
    @readings
  } else {
    @alternatives
  }
}

// Whether `tally` has read this word.
pub spec fn Model.is_tally_of(self, tally: Tally, word: [Char]) -> Bool {
  opaque

  tally.source == @source_of(word) and every typed_in: Layout {
    if tally.keeps(typed_in) { @readings_of(word, typed_in) == tally.supposing(typed_in) }
  }
}

// Whether `after` has read one more key than `before`.
pub spec fn Model.is_advanced(self, before: Tally, after: Tally, key: Keystroke) -> Bool {
  after.source
      == (if key.kind is :ignored { before.source } else { source_after(before.source, key) })
    and every typed_in: Layout {
      if after.keeps(typed_in) {
        before.keeps(typed_in)
          and @readings_after(before.supposing(typed_in), typed_in, key)
            == after.supposing(typed_in)
      }
    }
}

pub proof fn advancing_adds_a_character(
  model: Model,
  before: Tally,
  after: Tally,
  word: [Char],
  c: Char,
) {
  require model.is_tally_of(before, word), model.is_advanced(before, after, model.keys.keystroke(c))

  claim model.is_tally_of(after, word + [c])
}

pub proof fn tally_has_the_scores(model: Model, tally: Tally, word: [Char]) {
  require model.is_tally_of(tally, word)

  about model.is_tally_of(tally, word)

  claim tally.scores() == model.scores_of(word)

  source_describes_the_word(model, word)
}
