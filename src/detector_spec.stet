// The terms that the detector's claims are stated in.

part of wronglayout

// The word may be converted, and its other reading is the better one, by at least the margin.
pub spec fn Detector.may_suggest(self, suggestion: Suggestion) -> Bool {
  scores = suggestion.scores
  @may_convert(suggestion)
    and scores.converted < scores.as_typed
    and scores.converted + @margin <= scores.as_typed
}

// The scores and the replacement are the word's own, it stays legible, and it's neither protected
// nor a mention.
pub spec fn Detector.may_convert(self, suggestion: Suggestion) -> Bool {
  @suggester().may_convert(suggestion)
}

// The run wins by the margin as a whole, and each of its words may be in a run.
pub spec fn Detector.may_offer(self, run: Run, text: Str) -> Bool {
  runs.may_offer(@suggester(), run, text)
}

// Whether the message has this word here, both are short enough, and it's scored and in no run.
spec fn Detector.is_taught(self, message: Str, start: Int, word: Str) -> Bool {
  is_word_at(message, start, word)
    and @model.scores_of(chars_of(word)) is not none
    and message.char_count() <= 2000
    and word.char_count() <= 40
    and not has_start(@find_runs(message), start)
}

internal spec fn Detector.spells_mention(self, word: Str) -> Bool {
  @model.keys.spells_mention(chars_of(word))
}

// Whether there's a suggestion for each word that must be flagged, and starts before `end`.
spec fn Detector.misses_nothing(self, suggestions: [Suggestion], text: Str, end: Size) -> Bool {
  every start in 0..end {
    every word: Text {
      if is_word_at(text, start, word) and @suggester().must_flag(word) {
        any suggestion in suggestions { suggestion.start == start and suggestion.original == word }
      }
    }
  }
}

// Whether this is the answer that's owed for the word that's being typed.
spec fn Detector.is_verdict(self, answer: Suggestion?) -> Bool {
  if @current.is_ended { return answer is none }
  word = @current.text()
  suggestion = answer else return not @suggester().must_flag(word)
  text = @current.before_cursor()
  suggestion.original == word
    and suggestion.end() == text.size
    and text[suggestion.start..] == word.bytes
    and follows_space(text[..suggestion.start], suggestion.start)
}

internal spec fn Detector.counts(self, layout: Layout) -> Table {
  @model.languages[Int(layout)].counts
}

internal spec fn Detector.listing(self, layout: Layout) -> [u8] { @model.keys.listed(layout) }

// These and the key map decide `is_protected`.
internal spec fn Detector.keeps_name(self, name: Str) -> Bool { @protected.names.has(name) }
