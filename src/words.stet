// Where a text's words and lines end, and the terms that claims use for that. Offsets are in bytes.

part proofs/words

import ./characters { extends_word }

pub fn is_word_edge(neighbor: Char?) -> Bool {
  if neighbor is some(c) { c.is_space() } else { true }
}

// Whether the whitespace at this offset, if there's any, ends a line.
pub fn is_line_end(text: Str, at: Int) -> Bool { text.get(at) is some('\n' | '\r') }

// Where the word before the one at `start` ends, unless that's on another line. It may be empty.
pub fn previous_end_on_line(text: Str, start: Size) -> Size? {
  proved require text.is_boundary(start) and follows_space(text, start)

  claim if result is some(end) { end < start and precedes_space(text, end) }

  var before: Str = text[..start]
  if before.next_back() is none or is_line_end(text, before.size) { none } else { before.size }
}

// Splits a text after its last whitespace.
pub inline fn split_last_word(text: Str) -> (Str, Str) {
  from text

  claim result.0.bytes + result.1.bytes == text.bytes
  claim is_word_at(text, result.0.size, result.1)
  claim every c in chars_of(result.1) { not c.is_space() }

  var earlier = text
  loop {
    invariant has_at(text, 0, earlier) and has_no_space(text, earlier.size, text.size)
    invariant every later in chars_of(text[earlier.size..]) { not later.is_space() }

    start = earlier.size
    c = earlier.next_back() else return (earlier, text)
    if c.is_space() { return (text[..start], text[start..]) }
  }
}

// This doesn't call `char_list`, which an importer's proofs could only use on a text of known size.
pub spec fn chars_of(text: [u8]) -> [Char] {
  decreases text.size

  claim result.map(c => Int(u32(c))) == utf8_chars(text)

  if text.size == 0 or not utf8_whole(text, 0) { return [] }
  [Char(u32(utf8_point(text, 0)))] + chars_of(text[utf8_width(text[0])..])
}

pub spec fn bytes_of(chars: [Char]) -> [u8] { chars.flat_map(c => "{c}".bytes) }

pub spec fn is_char_at(text: [u8], at: Int, c: Char) -> Bool {
  0 <= at < text.size and utf8_whole(text, at) and utf8_point(text, at) == Int(c)
}

pub spec fn has_at(text: Str, start: Int, part: Str) -> Bool {
  end = start + part.size
  text.is_boundary(start) and text.is_boundary(end) and text.bytes[start..end] == part.bytes
}

// Whether `word` is at `start`, and is all that lies between whitespace there.
pub spec fn is_word_at(text: Str, start: Int, word: Str) -> Bool {
  stands_alone(text, start, word) and has_no_space(text, start, start + word.size)
}

pub spec fn stands_alone(text: Str, start: Int, part: Str) -> Bool {
  has_at(text, start, part)
    and follows_space(text, start)
    and precedes_space(text, start + part.size)
}

pub spec fn has_no_space(text: [u8], start: Int, end: Int) -> Bool {
  every at in start..end { not is_space_at(text, at) }
}

// Whether a letter, a digit or a visible mark comes after `end`, before any whitespace does.
pub spec fn word_goes_on(text: [u8], end: Int) -> Bool {
  any at in end..text.size {
    extends_word_at(text, at) and has_no_space(text, end, at + 1)
  }
}

pub spec fn extends_word_at(text: [u8], at: Int) -> Bool {
  any c: Char { is_char_at(text, at, c) and extends_word(c) }
}

// For these two, the text's edges count as whitespace.
pub spec fn follows_space(text: [u8], end: Int) -> Bool {
  end == 0 or any at in 0..end { is_space_at(text, at) and at + utf8_width(text[at]) == end }
}

pub spec fn precedes_space(text: [u8], at: Int) -> Bool { at == text.size or is_space_at(text, at) }

pub spec fn is_space_at(text: [u8], at: Int) -> Bool {
  opaque

  claim if result { 0 <= at < text.size and utf8_whole(text, at) }

  any c: Char { is_char_at(text, at, c) and c.is_space() }
}

// Whether `next` is just past the whitespace character at `end`, or both are the end of the text.
pub spec fn is_next_start(text: [u8], end: Int, next: Int) -> Bool {
  if is_space_at(text, end) {
    next == end + utf8_width(text[end])
  } else {
    next == end and end == text.size
  }
}
