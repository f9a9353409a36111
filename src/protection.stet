// The words that the user never wants flagged.
//
// Each is kept by its name, such as "c++" for "(C++),", so that unprotecting "C#" leaves it alone.
// It's matched by its spelling, which has no punctuation at either end, such as "c".

import unicode
import ./characters { is_spelled }
import ./keymap { KeyMap }

// `spellings` says how many of the names have each one, and `sizes` has the size of each in bytes.
pub type ProtectedWords {
  pub readonly names: Set<Text>,
  spellings: Map<Text, Int>,
  sizes: Set<Int>,
}
  claim every spelling: Text {
    (@spellings.get(spelling) else 0) == @names.count(name => spelling_of(name) == spelling)
  }
  claim every spelling, count in @spellings { count > 0 and @sizes.has(spelling.size) }

pub fn ProtectedWords.new(names: [Text] = []) -> ProtectedWords {
  claim every name: Text { result.names.has(name) == names.has(name) }

  var words = ProtectedWords { names: Set(), spellings: Map(), sizes: Set() }
  for name in names { words.add(name) }
  words
}

pub fn ProtectedWords.add(edit self, name: Str) {
  claim every other: Text {
    @names.has(other) == ((old @names).has(other) or other == name)
  }

  claim every other: Text {
    @has_cover(other) == ((old self).has_cover(other) or covers(name, other))
  }

  if not @names.add(name) { return }
  spelling = spelling_of(name)
  @spellings.increment(spelling)
  @sizes.add(spelling.size)
}

pub fn ProtectedWords.remove(edit self, name: Str) {
  claim every other: Text {
    @names.has(other) == ((old @names).has(other) and other != name)
  }

  claim every other: Text {
    @has_cover(other) == (old self).has_cover(other) or covers(name, other)
  }

  if not @names.swap_remove(name) { return }
  spelling = spelling_of(name)
  edit count = @spellings.get(spelling) else panic("a name's spelling wasn't counted")
  if count > 1 { count -= 1 } else { _ = @spellings.swap_remove(spelling) }
}

// Whether `word` is protected, or has a protected word in it that's set off by punctuation, as
// "API/SDK" has "API".
pub fn ProtectedWords.protects(self, keys: KeyMap, word: Str) -> Bool {
  claim result == @has_cover(name_of(keys, word))

  if @names.is_empty() { return false }
  name = name_of(keys, word)
  spelling = spelling_of(name)

  // The spellings are just those of the names, so it's enough to search them.
  prove every kept in @names { @spellings.has(spelling_of(kept)) }
  prove every part, _ in @spellings {
    any kept in @names { spelling_of(kept) == part }
  }

  prove every kept in @names { covers(kept, name) == is_part(spelling_of(kept), spelling) }
  @spellings.has(spelling) or @has_part_of(spelling)
}

fn ProtectedWords.has_part_of(self, spelling: Str) -> Bool {
  claim result == any part, _ in @spellings { is_set_off(part, spelling) }

  if spelling.chars.all(is_spelled) { return false }  // Its only part is the whole.
  segments = segments_in(spelling)
  is_end = ends_of(segments, spelling.size)

  // A long word has too many parts to look them all up, so this only tries the protected sizes.
  segments.any(first => @sizes.any(size => {
    0 < size <= spelling.size - first.start
      and is_end[first.start + size]
      and @spellings.has(spelling[first.start..first.start + size])
  }))
}

pub spec fn ProtectedWords.has_cover(self, name: Str) -> Bool {
  opaque

  any kept in @names { covers(kept, name) }
}

// Whether protecting `name` protects the words whose name is `other`.
pub spec fn covers(name: Str, other: Str) -> Bool {
  opaque

  claim result or name != other

  is_part(spelling_of(name), spelling_of(other))
}

spec fn is_part(part: Str, spelling: Str) -> Bool { part == spelling or is_set_off(part, spelling) }

// Whether `part` goes from the start of one of the spelling's segments to the end of one.
spec fn is_set_off(part: Str, spelling: Str) -> Bool {
  if spelling.chars.all(is_spelled) { return false }
  segments = segments_in(spelling)
  any first in 0..segments.size {
    any last in first..segments.size {
      spelling.bytes[segments[first].start..segments[last].end] == part.bytes
    }
  }
}

// A word without its case, the marks that scoring passes over or a sentence's punctuation.
pub fn name_of(keys: KeyMap, word: Str) -> Text {
  (_, rest) = unicode.split_prefix_where(word, c => can_surround(keys, c))
  (bare, _) = unicode.split_suffix_where(rest, c => can_surround(keys, c) or can_follow(c))
  var name = ""
  for c in bare.chars {
    if not keys.passes_over(c) { name.push_char(unicode.fold_char(c)) }
  }

  name
}

fn can_surround(keys: KeyMap, c: Char) -> Bool {
  if c is '"' | '\'' or keys.passes_over(c) { return true }
  unicode.category(c) is :open_punctuation | :close_punctuation | :initial_punctuation
    | :final_punctuation
}

fn can_follow(c: Char) -> Bool { c is '.' | ',' | ':' | ';' | '!' | '?' }

fn spelling_of(name: Str) -> Str { unicode.trim_where(name, c => not is_spelled(c)) }

// As many letters and digits as there are in a row, by their offsets in bytes.
type Segment { start: Int, end: Int }

fn segments_in(spelling: Str) -> List<Segment> {
  claim every segment in result {
    segment.start < segment.end
      and spelling.is_boundary(segment.start)
      and spelling.is_boundary(segment.end)
  }

  claim every j, later in result {
    every i in 0..j { result[i].end <= later.start }
  }

  var segments = List<Segment>()
  for (at, c) in unicode.char_indices(spelling) {
    if not is_spelled(c) { continue }
    end = at + c.utf8_size()
    if edit segments.last() is some(segment) and segment.end == at {
      segment.end = end
    } else {
      segments.push(Segment { start: at, end })
    }
  }

  segments
}

// For each offset up to `size`, whether a segment ends there.
fn ends_of(segments: [Segment], size: Size) -> List<Bool> {
  claim result.size == size + 1
  claim every at in 0..=size {
    result[at] == any segment in segments { segment.end == at }
  }

  var is_end = List.filled(size + 1, false)
  for segment in segments { is_end[segment.end] = true }
  is_end
}
