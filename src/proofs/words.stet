part of words

pub proof fn chars_up_to(text: Str, at: Int, c: Char) {
  require is_char_at(text, at, c)

  claim c.utf8_size() == utf8_width(text[at]) and is_space_at(text, at) == c.is_space()
  claim text.is_boundary(at)
    and text.is_boundary(at + c.utf8_size())
    and chars_of(text[..at + c.utf8_size()]) == chars_of(text[..at]) + [c]

  utf8_chars_cut(text.bytes[..at + c.utf8_size()], at)
}

pub proof fn chars_after_push(text: Str, c: Char) {
  claim chars_of(text.bytes + "{c}".bytes) == chars_of(text) + [c]
}

pub proof fn chars_spell_their_text(text: Str) {
  claim bytes_of(chars_of(text)) == text.bytes

  bytes_decode(chars_of(text))
  utf8_back(bytes_of(chars_of(text)), text)
}

proof fn bytes_decode(chars: [Char]) {
  claim is_utf8(bytes_of(chars)) and utf8_chars(bytes_of(chars)) == chars.map(c => Int(u32(c)))

  if chars.last() is some(last) {
    earlier = chars[..chars.size - 1]
    bytes_decode(earlier)
    utf8_push(bytes_of(earlier), Int(last))
  }
}

pub proof fn spaces_from(text: [u8], start: Int) {
  require 0 <= start <= text.size

  claim every at in start..=text.size {
    is_space_at(text, at) == is_space_at(text[start..], at - start)
  }
}

// No other word starts in a word, or in the whitespace character that follows it.
pub proof fn words_are_apart(text: Str, start: Int, word: Str, next: Int) {
  require is_word_at(text, start, word), is_next_start(text, start + word.size, next)

  claim every at in start..next {
    every other: Text {
      if is_word_at(text, at, other) { at == start and other == word }
    }
  }
}

pub proof fn spaces_before(text: [u8], other: [u8], end: Int) {
  require 0 <= end <= min(text.size, other.size), text[..end] == other[..end]

  claim every at in 0..end {
    if is_space_at(text, at) and at + utf8_width(text[at]) <= end { is_space_at(other, at) }
  }

  // An importer's release doesn't find the proof without this.
  prove every at in 0..end {
    every c: Char {
      if is_char_at(text, at, c) and at + utf8_width(text[at]) <= end { is_char_at(other, at, c) }
    }
  }
}

proof fn word_goes_on_from(text: [u8], end: Int) {
  require 0 <= end <= text.size

  claim if word_goes_on(text, end) { word_goes_on(text[end..], 0) }
}

// Whatever replaces some words has the same neighbors, apart from `more` that's added to the text.
pub proof fn replacing_keeps_the_edges(
  text: [u8],
  start: Int,
  end: Int,
  inserted: [u8],
  more: [u8],
) {
  require 0 <= start <= end <= text.size, follows_space(text, start), precedes_space(text, end)

  spec edited = text[..start] + inserted + text[end..] + more

  claim follows_space(edited, start)
  claim if word_goes_on(edited, start + inserted.size) {
    end == text.size and word_goes_on(more, 0)
  }

  word_goes_on_from(edited, start + inserted.size)
}

pub proof fn inserted_is_there(text: Str, start: Int, end: Int, inserted: Str, edited: Str) {
  require start <= end, text.is_boundary(start), text.is_boundary(end)
  require edited.bytes == text.bytes[..start] + inserted.bytes + text.bytes[end..]

  claim has_at(edited, start, inserted)
}

pub proof fn space_ends_a_word(text: [u8], c: Char) {
  require c.is_space()

  spec longer = text + "{c}".bytes

  claim follows_space(longer, longer.size)
}
