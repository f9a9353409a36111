// Converts suggested words in a text, and undoes that.
//
// Retyping loses things: "Akuo" and "akuo" both become "שלום". So an undo never maps keys back. It
// puts back the characters that the conversion kept.

import ./scoring { Scores }
import ./words { has_at, stands_alone }

// A word that reads better in the other layout. `start` is its offset in the text, in bytes.
pub data Suggestion { start: Size, original: Text, replacement: Text, scores: Scores }

// The text doesn't have what was expected at this offset, so it was left as it is.
pub data TextChanged { start: Size }

TextChanged is Shown {
  fn text(self) -> Text { "the text at byte {@start} has changed" }
}

// A change that was made to a text. It runs from the first converted word to the last.
pub type Conversion {
  pub readonly start: Size,
  pub readonly original: Text,
  pub readonly replacement: Text,
}

// Replaces each suggested word. The suggestions have to be in the order of the text.
pub fn Conversion.apply(edit text: Text, suggestions: [Suggestion]) -> Conversion
    fails TextChanged {
  require every i in 1..suggestions.size { suggestions[i - 1].end() <= suggestions[i].start }

  claim succeeds == every suggestion in suggestions { suggestion.is_in(old text) }
  claim if fails { text == old text }

  // Only the suggested words change, so the text between them stays too.
  claim if succeeds { text.bytes == converted(old text, suggestions) }

  // The Conversion records just the stretch from the first word to the last.
  claim if succeeds and suggestions.size > 0 {
    result.start == suggestions[0].start
      and result.start + result.original.size == suggestions[suggestions.size - 1].end()
  }

  claim if succeeds {
    has_at(old text, result.start, result.original)
      and text.bytes == spliced(old text, result.start, result.original, result.replacement)
  }

  start = suggestions.first()?.start else 0
  var replacement = "", end = start
  for at, suggestion in suggestions {
    invariant every done in suggestions[..at] { done.is_in(text) }
    invariant end == if at == 0 { start } else { suggestions[at - 1].end() }
    invariant if at == 0 {
      replacement == ""
    } else {
      start <= end <= text.size
        and text.bytes[..start] + replacement.bytes
          == converted(text.bytes[..end], suggestions[..at])
    }

    if not suggestion.is_in(text) { fail TextChanged { start: suggestion.start } }
    proof converting_keeps_the_end(text.bytes[..suggestion.start], suggestions[..at], end)
    replacement.add(text[end..suggestion.start])
    replacement.add(suggestion.replacement)
    end = suggestion.end()
  }

  proof converting_keeps_the_end(text, suggestions, end)
  conversion = Conversion { start, original: text[start..end], replacement }
  text.replace_range(start, end, conversion.replacement)
  conversion
}

// Puts back the characters that were replaced. Whatever has been typed after them stays.
pub fn Conversion.undo(self, edit text: Text) fails TextChanged {
  claim succeeds == has_at(old text, @start, @replacement)
  claim if fails { text == old text }
  claim if succeeds {
    text.bytes == spliced(old text, @start, @replacement, @original)
  }

  end = @start + @replacement.size
  if text.slice(@start, end) != @replacement { fail TextChanged { start: @start } }
  text.replace_range(@start, end, @original)
}

pub fn Suggestion.end(self) -> Int { @start + @original.size }

// Whether the word is still where it was found, and hasn't become part of a longer one.
fn Suggestion.is_in(self, text: Str) -> Bool {
  claim result == stands_alone(text, @start, @original)

  if text.slice(@start, @end()) != @original { return false }
  var before: Str = text[..@start], after: Str = text[@end()..]
  is_word_edge(before.next_back()) and is_word_edge(after.next_char())
}

fn is_word_edge(neighbor: Char?) -> Bool {
  if neighbor is some(c) { c.is_space() } else { true }
}

spec fn spliced(text: Str, start: Size, removed: Str, inserted: Str) -> [u8] {
  text.bytes[..start] + inserted.bytes + text.bytes[start + removed.size..]
}

// `text` with each suggestion's replacement in place of its word.
spec fn converted(text: [u8], suggestions: [Suggestion]) -> [u8] {
  last = suggestions.last() else return text
  if last.end() > text.size { return text }
  earlier = suggestions[..suggestions.size - 1]
  converted(text[..last.start], earlier) + last.replacement.bytes + text[last.end()..]
}

proof fn converting_keeps_the_end(text: [u8], suggestions: [Suggestion], end: Int) {
  require (suggestions.last()?.end() else 0) <= end <= text.size

  claim converted(text, suggestions) == converted(text[..end], suggestions) + text[end..]
}
