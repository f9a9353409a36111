// The characters and words of a text, for claims to speak of. Offsets are in bytes.

// This doesn't call `char_list`, which an importer's proofs could only use on a text of known size.
pub spec fn chars_of(text: [u8]) -> [Char] {
  decreases text.size

  claim result.map(c => Int(u32(c))) == utf8_chars(text)

  if text.size == 0 or not utf8_whole(text, 0) { return [] }
  [Char(u32(utf8_point(text, 0)))] + chars_of(text[utf8_width(text[0])..])
}

pub spec fn bytes_of(chars: [Char]) -> [u8] { chars.flat_map(c => "{c}".bytes) }

pub spec fn is_char_at(text: [u8], at: Int, c: Char) -> Bool {
  0 <= at < text.size and utf8_whole(text, at) and utf8_point(text, at) == Int(c)
}

pub spec fn has_at(text: Str, start: Int, part: Str) -> Bool {
  end = start + part.size
  text.is_boundary(start) and text.is_boundary(end) and text.bytes[start..end] == part.bytes
}

// Whether `word` is at `start`, and is all that's between two stretches of whitespace there.
pub spec fn is_word_at(text: Str, start: Int, word: Str) -> Bool {
  stands_alone(text, start, word) and has_no_space(text, start, start + word.size)
}

pub spec fn stands_alone(text: Str, start: Int, part: Str) -> Bool {
  has_at(text, start, part)
    and follows_space(text, start)
    and precedes_space(text, start + part.size)
}

pub spec fn has_no_space(text: [u8], start: Int, end: Int) -> Bool {
  every at in start..end { not is_space_at(text, at) }
}

// For these two, the text's edges count as whitespace.
pub spec fn follows_space(text: [u8], end: Int) -> Bool {
  end == 0 or any at in 0..end { is_space_at(text, at) and at + utf8_width(text[at]) == end }
}

pub spec fn precedes_space(text: [u8], at: Int) -> Bool { at == text.size or is_space_at(text, at) }

pub spec fn is_space_at(text: [u8], at: Int) -> Bool {
  opaque

  claim if result { 0 <= at < text.size and utf8_whole(text, at) }

  any c: Char { is_char_at(text, at, c) and c.is_space() }
}

// No other word starts in a word, or in the whitespace character that follows it.
pub proof fn words_are_apart(text: Str, start: Int, word: Str, next: Int) {
  require is_word_at(text, start, word), is_next_start(text, start + word.size, next)

  claim every at in start..next {
    every other: Text {
      if is_word_at(text, at, other) { at == start and other == word }
    }
  }
}

// Whether `next` is just past the whitespace character at `end`, or both are the end of the text.
pub spec fn is_next_start(text: [u8], end: Int, next: Int) -> Bool {
  if is_space_at(text, end) {
    next == end + utf8_width(text[end])
  } else {
    next == end and end == text.size
  }
}

pub proof fn chars_up_to(text: Str, at: Int, c: Char) {
  require is_char_at(text, at, c)

  claim c.utf8_size() == utf8_width(text[at]) and is_space_at(text, at) == c.is_space()
  claim text.is_boundary(at)
    and text.is_boundary(at + c.utf8_size())
    and chars_of(text[..at + c.utf8_size()]) == chars_of(text[..at]) + [c]

  utf8_chars_cut(text, at)
  utf8_rest(text.bytes[at..])
  utf8_chars_cut(text.bytes[..at + c.utf8_size()], at)
  end = at + c.utf8_size()
  prove c.utf8_size() == utf8_width(text[at]) and text.is_boundary(end)
  prove utf8_chars(text.bytes[at..end]) == [Int(c)]
  same_points(chars_of(text[..end]), chars_of(text[..at]) + [c])
}

proof fn same_points(a: [Char], b: [Char]) {
  require a.map(c => Int(u32(c))) == b.map(c => Int(u32(c)))

  claim a == b
}

pub proof fn spaces_from(text: [u8], start: Int) {
  require 0 <= start <= text.size

  claim every at in start..=text.size {
    is_space_at(text, at) == is_space_at(text[start..], at - start)
  }
}

pub proof fn chars_spell_their_text(text: Str) {
  claim bytes_of(chars_of(text)) == text.bytes

  bytes_decode(chars_of(text))
  utf8_back(bytes_of(chars_of(text)), text)
}

proof fn bytes_decode(chars: [Char]) {
  claim is_utf8(bytes_of(chars)) and utf8_chars(bytes_of(chars)) == chars.map(c => Int(u32(c)))

  if chars.last() is some(last) {
    earlier = chars[..chars.size - 1]
    bytes_decode(earlier)
    utf8_push(bytes_of(earlier), Int(last))
  }
}

pub proof fn chars_after_push(text: Str, c: Char) {
  claim chars_of(text.bytes + "{c}".bytes) == chars_of(text) + [c]

  utf8_push(text, Int(c))
  same_points(chars_of(text.bytes + "{c}".bytes), chars_of(text) + [c])
}
