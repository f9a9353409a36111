// Converts suggested words in a text, and undoes that.
//
// Retyping loses things: "Akuo" and "akuo" both become "שלום". So an undo never maps keys back. It
// puts back the characters that the conversion kept.

import ./scoring { Scores }

// A word that reads better in the other layout. `start` is its offset in the text, in bytes.
pub data Suggestion { start: Size, original: Text, replacement: Text, scores: Scores }

// The text doesn't have what was expected at this offset, so it was left as it is.
pub data TextChanged { start: Size }

TextChanged is Shown {
  fn text(self) -> Text { "the text at byte {@start} has changed" }
}

// A change that was made to a text. It runs from the first converted word to the last.
pub type Conversion {
  pub readonly start: Size,
  pub readonly original: Text,
  pub readonly replacement: Text,
}

// Replaces each suggested word. The suggestions have to be in the order of the text.
pub fn Conversion.apply(edit text: Text, suggestions: [Suggestion]) -> Conversion
    fails TextChanged {
  require every i in 1..suggestions.size { suggestions[i - 1].end() <= suggestions[i].start }

  claim if fails { text == old text }
  claim if succeeds {
    has_at(old text, result.start, result.original)
      and text.bytes == spliced(old text, result.start, result.original, result.replacement)
  }

  start = suggestions.first()?.start else 0
  var replacement = "", end = start
  for suggestion in suggestions {
    if not suggestion.is_in(text) { fail TextChanged { start: suggestion.start } }
    replacement.add(text[end..suggestion.start])
    replacement.add(suggestion.replacement)
    end = suggestion.end()
  }

  conversion = Conversion { start, original: text[start..end], replacement }
  text.replace_range(start, end, conversion.replacement)
  conversion
}

// Puts back the characters that were replaced. Whatever has been typed after them stays.
pub fn Conversion.undo(self, edit text: Text) fails TextChanged {
  claim succeeds == has_at(old text, @start, @replacement)
  claim if fails { text == old text }
  claim if succeeds {
    text.bytes == spliced(old text, @start, @replacement, @original)
  }

  end = @start + @replacement.size
  if text.slice(@start, end) != @replacement { fail TextChanged { start: @start } }
  text.replace_range(@start, end, @original)
}

pub fn Suggestion.end(self) -> Int { @start + @original.size }

// Whether the word is still where it was found, and hasn't become part of a longer one.
fn Suggestion.is_in(self, text: Str) -> Bool {
  if text.slice(@start, @end()) != @original { return false }
  var before: Str = text[..@start], after: Str = text[@end()..]
  is_word_edge(before.next_back()) and is_word_edge(after.next_char())
}

fn is_word_edge(neighbor: Char?) -> Bool {
  if neighbor is some(c) { c.is_space() } else { true }
}

spec fn has_at(text: Str, start: Size, part: Str) -> Bool {
  end = start + part.size
  text.is_boundary(start) and text.is_boundary(end) and text.bytes[start..end] == part.bytes
}

spec fn spliced(text: Str, start: Size, removed: Str, inserted: Str) -> [u8] {
  text.bytes[..start] + inserted.bytes + text.bytes[start + removed.size..]
}
