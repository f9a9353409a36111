// Converts suggested words in a text, and undoes that.
//
// Retyping loses things: "Akuo" and "akuo" both become "שלום". So an undo never maps keys back. It
// puts back the characters that the conversion kept.

import ./characters { extends_word }
import ./runs { Run, words_of }
import ./suggestions { Suggestion }
import ./words {
  chars_up_to, extends_word_at, follows_space, has_at, is_space_at, is_word_edge, stands_alone,
  word_goes_on,
}

// The text doesn't have what was expected at this offset, or the suggestion there overlaps another.
// So the text was left as it is.
pub data TextChanged { start: Size }

TextChanged is Shown {
  fn text(self) -> Text { "the text at byte {@start} has changed" }
}

// A change that was made to a text. It spans from the first converted word to the last.
pub type Conversion {
  pub readonly start: Size,
  pub readonly original: Text,
  pub readonly replacement: Text,
}

// Replaces each suggested word. The suggestions may be in any order, and may repeat. It fails, and
// leaves the text alone, if a word has changed or two of them overlap, as two detectors' can.
pub fn Conversion.apply(edit text: Text, suggestions: [Suggestion]) -> Conversion
    fails TextChanged {
  claim never panics
  claim succeeds
    == (are_apart(suggestions) and every suggestion in suggestions { suggestion.is_in(old text) })
  claim if fails { text == old text }

  // Only the suggested words change, so the text between them stays too.
  claim if succeeds {
    text.bytes == converted(old text, in_text_order(suggestions))
  }

  claim if succeeds { result.records(old text, text) and result.spans(suggestions) }

  for suggestion in suggestions {
    if not suggestion.is_in(text) { fail TextChanged { start: suggestion.start } }
  }

  ordered = in_text_order(suggestions)
  if first_overlap(ordered) is some(start) { fail TextChanged { start } }
  convert(edit text, ordered)
}

// Converts the words of all these runs, as `apply` does, so one undo takes them all back.
pub fn Conversion.apply_runs(edit text: Text, runs: [Run]) -> Conversion fails TextChanged {
  claim never panics
  claim succeeds
    == (are_apart(words_of(runs)) and every run in runs {
      every word in run.words { word.is_in(old text) }
    })

  claim if fails { text == old text }
  claim if succeeds {
    text.bytes == converted(old text, in_text_order(words_of(runs)))
  }

  claim if succeeds {
    result.records(old text, text) and result.spans(words_of(runs))
  }

  Conversion.apply(edit text, words_of(runs))
}

// Sorts suggestions, and keeps one for each word. A word is suggested again if the space after it
// is retyped.
fn in_text_order(suggestions: [Suggestion]) -> List<Suggestion> {
  claim every kept in result { suggestions.has(kept) }
  claim every given in suggestions { result.any(kept => kept.repeats(given)) }
  claim every i in 1..result.size {
    result[i - 1].start <= result[i].start and not result[i - 1].repeats(result[i])
  }

  var ordered = List<Suggestion>()
  sorted = suggestions.sorted_by(suggestion => suggestion.start)
  for at, next in sorted {
    invariant every kept in ordered { sorted[..at].has(kept) }

    if ordered.last() is some(last) and last.repeats(next) { continue }
    ordered.push(next)
  }

  ordered
}

// The start of the first suggestion that doesn't come after the one before it.
fn first_overlap(ordered: [Suggestion]) -> Size? {
  claim (result is none) == every j, later in ordered {
    every i in 0..j { is_before(ordered[i], later) }
  }

  claim if result is some(start) {
    any i in 1..ordered.size {
      ordered[i].start == start and not is_before(ordered[i - 1], ordered[i])
    }
  }

  for at in 1..ordered.size {
    (earlier, next) = (ordered[at - 1], ordered[at])
    if next.start <= earlier.start or next.start < earlier.end() { return next.start }
  }

  none
}

fn convert(edit text: Text, suggestions: [Suggestion]) -> Conversion {
  proved require every suggestion in suggestions {
    stands_alone(text, suggestion.start, suggestion.original)
  }

  proved require every i in 1..suggestions.size { suggestions[i - 1].end() <= suggestions[i].start }

  claim text.bytes == converted(old text, suggestions) and result.records(old text, text)

  // The Conversion records just the span from the first word to the last.
  claim if suggestions.size > 0 {
    result.start == suggestions[0].start
      and result.start + result.original.size == suggestions[suggestions.size - 1].end()
  } else {
    result.original == "" and result.replacement == ""
  }

  start = suggestions.first()?.start else 0
  var replacement = "", end = start
  for at, suggestion in suggestions {
    invariant end == if at == 0 { start } else { suggestions[at - 1].end() }
    invariant if at == 0 {
      replacement == ""
    } else {
      start <= end <= text.size
        and text.bytes[..start] + replacement.bytes
          == converted(text.bytes[..end], suggestions[..at])
    }

    replacement.add(text[end..suggestion.start])
    replacement.add(suggestion.replacement)
    end = suggestion.end()
  }

  conversion = Conversion { start, original: text[start..end], replacement }
  text.replace_range(start, end, conversion.replacement)
  conversion
}

// Puts back the characters that were replaced. Punctuation and words that were typed later stay.
pub fn Conversion.undo(self, edit text: Text) fails TextChanged {
  claim never panics
  claim succeeds == @is_in(old text)
  claim if fails { text == old text }
  claim if succeeds {
    text.bytes == spliced(old text, @start, @replacement, @original)
  }

  // It never changes just a part of a word, which would leave that in two layouts.
  claim if text != old text { has_whole_words(old text, @start, @replacement) }

  if not @is_in(text) { fail TextChanged { start: @start } }
  text.replace_range(@start, @start + @replacement.size, @original)
}

// Whether the converted words, if any, are still in their place and no part of longer ones.
fn Conversion.is_in(self, text: Str) -> Bool {
  claim result
    == if @original == @replacement {
      has_at(text, @start, @replacement)
    } else {
      has_whole_words(text, @start, @replacement)
    }

  end = @start + @replacement.size
  if text.slice(@start, end) != @replacement { return false }
  if @original == @replacement { return true }
  var before: Str = text[..@start]
  is_word_edge(before.next_back()) and not goes_on(text, end)
}

fn goes_on(text: Str, end: Size) -> Bool {
  require text.is_boundary(end)

  claim result == word_goes_on(text, end)

  var rest: Str = text[end..]
  while rest.next_char() is some(c) {
    invariant end <= text.size - rest.size and has_at(text, text.size - rest.size, rest)
    invariant every at in end..text.size - rest.size {
      not is_space_at(text, at) and not extends_word_at(text, at)
    }

    proof chars_up_to(text, text.size - rest.size - c.utf8_size(), c)
    if c.is_space() { return false }
    if extends_word(c) { return true }
  }

  false
}

// Whether no two of them overlap or start at the same place, unless one repeats the other.
pub spec fn are_apart(suggestions: [Suggestion]) -> Bool {
  every a in suggestions {
    every b in suggestions { a.repeats(b) or is_before(a, b) or is_before(b, a) }
  }
}

spec fn is_before(a: Suggestion, b: Suggestion) -> Bool { a.start < b.start and a.end() <= b.start }

// Whether it goes from the start of a suggested word to the end of one, or there are none.
spec fn Conversion.spans(self, suggestions: [Suggestion]) -> Bool {
  if suggestions.size == 0 { return @original == "" and @replacement == "" }
  suggestions.any(first => first.start == @start)
    and suggestions.any(last => last.end() == @start + @original.size)
}

spec fn Conversion.records(self, before: Str, after: Str) -> Bool {
  has_at(before, @start, @original)
    and after.bytes == spliced(before, @start, @original, @replacement)
}

// Punctuation may follow them, since that's often the next thing to be typed.
spec fn has_whole_words(text: Str, start: Size, words: Str) -> Bool {
  has_at(text, start, words)
    and follows_space(text, start)
    and not word_goes_on(text, start + words.size)
}

spec fn spliced(text: Str, start: Size, removed: Str, inserted: Str) -> [u8] {
  text.bytes[..start] + inserted.bytes + text.bytes[start + removed.size..]
}

// `text` with each suggestion's replacement in place of its word.
spec fn converted(text: [u8], suggestions: [Suggestion]) -> [u8] {
  last = suggestions.last() else return text
  if last.end() > text.size { return text }
  earlier = suggestions[..suggestions.size - 1]
  converted(text[..last.start], earlier) + last.replacement.bytes + text[last.end()..]
}
