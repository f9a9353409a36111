// The words that the user never wants flagged.

import unicode
import ./keymap { is_decoration }
import ./words { is_letter_or_digit }

pub type ProtectedWords { pub readonly spellings: Set<Text>, longest: Size }
  claim every spelling in @spellings { spelling.size <= @longest }

pub fn ProtectedWords.new(spellings: [Text] = []) -> ProtectedWords {
  claim every spelling: Text { result.spellings.has(spelling) == spellings.has(spelling) }

  longest = spellings.map(spelling => spelling.size).max() else 0
  ProtectedWords { spellings: Set.of(spellings), longest }
}

pub fn ProtectedWords.add(edit self, word: Str) {
  claim every spelling: Text {
    @spellings.has(spelling) == ((old @spellings).has(spelling) or spelling == plain_spelling(word))
  }

  spelling = plain_spelling(word)
  @longest = max(@longest, spelling.size)
  @spellings.put(spelling)
}

pub fn ProtectedWords.remove(edit self, word: Str) {
  claim every spelling: Text {
    @spellings.has(spelling)
      == ((old @spellings).has(spelling) and spelling != plain_spelling(word))
  }

  @spellings.swap_remove(plain_spelling(word))
}

// Whether `word` is protected, or has a protected word in it that's set off by punctuation, as
// "API/SDK" has "API".
pub fn ProtectedWords.covers(self, word: Str) -> Bool {
  claim result == any spelling in @spellings { is_part(spelling, plain_spelling(word)) }

  if @spellings.is_empty() { return false }
  spelling = plain_spelling(word)
  @spellings.has(spelling) or @covers_part(spelling)
}

fn ProtectedWords.covers_part(self, spelling: Str) -> Bool {
  claim result == any part in @spellings { is_set_off(part, spelling) }

  if spelling.chars.all(is_letter_or_digit) { return false }  // Its only part is the whole.
  runs = runs_in(spelling)
  for at, first in runs {
    invariant every i in 0..at {
      every j in i..runs.size { not @spellings.has(spelling[runs[i].start..runs[j].end]) }
    }

    for done, last in runs[at..] {
      invariant every j in at..at + done { not @spellings.has(spelling[first.start..runs[j].end]) }

      if last.end - first.start > @longest { break }
      if @spellings.has(spelling[first.start..last.end]) { return true }
    }
  }

  false
}

// Whether protecting `given` protects `word`.
pub spec fn covers(given: Str, word: Str) -> Bool {
  is_part(plain_spelling(given), plain_spelling(word))
}

spec fn is_part(part: Str, spelling: Str) -> Bool { part == spelling or is_set_off(part, spelling) }

// Whether `part` goes from the start of one of the spelling's runs to the end of one.
spec fn is_set_off(part: Str, spelling: Str) -> Bool {
  if spelling.chars.all(is_letter_or_digit) { return false }
  runs = runs_in(spelling)
  any first in 0..runs.size {
    any last in first..runs.size {
      spelling.bytes[runs[first].start..runs[last].end] == part.bytes
    }
  }
}

// A word without its case, its vowel points, its invisible marks or the punctuation around it.
pub fn plain_spelling(word: Str) -> Text {
  var spelling = ""
  for c in unicode.trim_where(word, c => not is_letter_or_digit(c)).chars {
    if not is_decoration(c) { spelling.push_char(unicode.fold_char(c)) }
  }

  spelling
}

// A stretch of letters and digits, by its offsets in bytes.
type Run { start: Int, end: Int }

fn runs_in(spelling: Str) -> List<Run> {
  claim every run in result {
    run.start < run.end and spelling.is_boundary(run.start) and spelling.is_boundary(run.end)
  }

  claim every j, later in result {
    every i in 0..j { result[i].end <= later.start }
  }

  var runs = List<Run>()
  for (at, c) in unicode.char_indices(spelling) {
    if not is_letter_or_digit(c) { continue }
    end = at + c.utf8_size()
    if edit runs.last() is some(run) and run.end == at {
      run.end = end
    } else {
      runs.push(Run { start: at, end })
    }
  }

  runs
}
