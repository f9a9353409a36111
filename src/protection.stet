// The words that the user never wants flagged.

import unicode
import ./keymap { is_decoration }

// `longest` is no less than the size of any spelling.
pub type ProtectedWords { pub readonly spellings: Set<Text>, longest: Size }

pub fn ProtectedWords.new(spellings: [Text] = []) -> ProtectedWords {
  longest = spellings.map(spelling => spelling.size).max() else 0
  ProtectedWords { spellings: Set.of(spellings), longest }
}

pub fn ProtectedWords.add(edit self, word: Str) {
  claim @has(word)
  claim every kept in old @spellings { @spellings.has(kept) }

  spelling = plain_spelling(word)
  @longest = max(@longest, spelling.size)
  @spellings.put(spelling)
}

pub fn ProtectedWords.remove(edit self, word: Str) { @spellings.swap_remove(plain_spelling(word)) }

pub fn ProtectedWords.has(self, word: Str) -> Bool { @spellings.has(plain_spelling(word)) }

// Whether `word` is protected, or has a protected word in it that's set off by punctuation, as
// "API/SDK" has "API".
pub fn ProtectedWords.covers(self, word: Str) -> Bool {
  if @spellings.is_empty() { return false }
  spelling = plain_spelling(word)
  @spellings.has(spelling) or @covers_part(spelling)
}

fn ProtectedWords.covers_part(self, spelling: Str) -> Bool {
  if spelling.chars.all(is_letter_or_digit) { return false }  // Its only part is the whole.
  runs = runs_in(spelling)
  for at, first in runs {
    for last in runs[at..] {
      if last.end - first.start > @longest { break }
      if @spellings.has(spelling[first.start..last.end]) { return true }
    }
  }

  false
}

// A word without its case, its vowel points, its invisible marks or the punctuation around it.
fn plain_spelling(word: Str) -> Text {
  var spelling = ""
  for c in unicode.trim_where(word, c => not is_letter_or_digit(c)).chars {
    if not is_decoration(c) { spelling.push_char(unicode.fold_char(c)) }
  }

  spelling
}

// A stretch of letters and digits, by its offsets in bytes.
type Run { start: Int, end: Int }

fn runs_in(spelling: Str) -> List<Run> {
  var runs = List<Run>()
  for (at, c) in unicode.char_indices(spelling) {
    if not is_letter_or_digit(c) { continue }
    end = at + c.utf8_size()
    if edit runs.last() is some(run) and run.end == at {
      run.end = end
    } else {
      runs.push(Run { start: at, end })
    }
  }

  runs
}

fn is_letter_or_digit(c: Char) -> Bool { unicode.is_letter(c) or unicode.is_digit(c) }
