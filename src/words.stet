// The characters and words of a text, for claims to speak of. Offsets are in bytes.

pub spec fn chars_of(text: Str) -> [Char] {
  claim result.map(c => Int(u32(c))) == utf8_chars(text)

  text.char_list()
}

pub spec fn is_char_at(text: [u8], at: Int, c: Char) -> Bool {
  0 <= at < text.size and utf8_whole(text, at) and utf8_point(text, at) == Int(c)
}

pub proof fn chars_up_to(text: Str, at: Int, c: Char) {
  require is_char_at(text, at, c)

  claim c.utf8_size() == utf8_width(text[at])
  claim text.is_boundary(at)
    and text.is_boundary(at + c.utf8_size())
    and chars_of(text[..at + c.utf8_size()]) == chars_of(text[..at]) + [c]

  utf8_chars_cut(text, at)
  utf8_rest(text.bytes[at..])
  utf8_chars_cut(text.bytes[..at + c.utf8_size()], at)
  end = at + c.utf8_size()
  prove c.utf8_size() == utf8_width(text[at]) and text.is_boundary(end)
  prove utf8_chars(text.bytes[at..end]) == [Int(c)]
  same_points(chars_of(text[..end]), chars_of(text[..at]) + [c])
}

proof fn same_points(a: [Char], b: [Char]) {
  require a.map(c => Int(u32(c))) == b.map(c => Int(u32(c)))

  claim a == b
}
