const keys = KeyMap.english_hebrew()

fn to_hebrew(text: Str) -> Text { keys.retype(text, :first) }
fn to_english(text: Str) -> Text { keys.retype(text, :second) }

test to_hebrew {
  "akuo"   => "שלום"
  "Akuo"   => "שלום"
  ",usv/"  => "תודה."
  "fi'"    => "כן,"
  "dwhrpv" => "ג'ירפה"
  ")fi("   => "(כן)"
  "42! 🙂" => "42! 🙂"
}

test to_english {
  "יקךךםת"                                     => "hello,"
  "Hקךךםץ"                                     => "Hello."
  "גםמ,א"                                      => "don't"
  "איק /וןבל נרם'מ כםס חוצפד םהקר ש ךשזט גםעף" => "the quick brown fox jumps over a lazy dog;"
}

test "every key but a capital comes back from the other layout" {
  c = u8(each(33..127))
  if c is not 'A'..='Z' { expect to_english(to_hebrew("{Char(c)}")) == "{Char(c)}" }
}

const two_keys = KeyMap.new("lf", "да") catch e { panic("{e}") }

test "any key map can be a constant" { expect two_keys.retype("lf", :first) == "да" }

test "a key map isn't taken for the built-in one if just one layout is the same" {
  (english, hebrew) = (keys.listing(:first), keys.listing(:second))
  expect KeyMap.new(english, hebrew.replace("/", "?")).retype("q", :first) == "?"
  expect KeyMap.new(english.replace("/", "?"), hebrew).retype("?", :first) == "."
}

test "a key map with no keys changes nothing" {
  expect KeyMap.new("", "").retype("a!", :first) == "a!"
}

test "capitals are kept where both layouts have them" {
  russian = KeyMap.new("lf;:", "дажЖ")
  expect russian.retype("Lf;:", :first) == "ДажЖ"
  expect russian.retype("ДажЖ", :second) == "Lf;:"
  expect not russian.keystroke('L').loses_capital and keys.keystroke('L').loses_capital
  expect russian.letter_count(:second) == 3
}

fn with_capitals(listing: Str, chosen: [Bool; 8]) -> Text {
  chars = listing.char_list()
  Text.from_chars(List.filled_by(8, i => if chosen[i] {
    unicode.upper_char(chars[i])
  } else {
    chars[i]
  }))
}

test "the case that a key is listed in doesn't matter" (ours: [Bool; 8], theirs: [Bool; 8]) {
  (first, second) = ("qakuo;,/", each("/שלוםףת.", "йфлгщжб."))
  small = KeyMap.new(first, second)
  mixed = KeyMap.new(with_capitals(first, ours), with_capitals(second, theirs))
  text = first + second + unicode.upper(first + second)
  expect Layout.all.all(layout => mixed.retype(text, layout) == small.retype(text, layout))
  expect text.chars.all(c => mixed.keystroke(c) == small.keystroke(c))
}

fn kind(c: Char) -> Kind { keys.keystroke(c).kind }

test kind {
  'a'        => :letter(:first)
  'A'        => :capital(:first)
  'ת'        => :letter(:second)
  'é'        => :foreign
  '語'       => :foreign
  ','        => :symbol
  '7'        => :symbol
  '\u{5b8}'  => :ignored
  '\u{93e}'  => :ignored
  '\u{200f}' => :ignored
  '\u{a0}'   => :space
}

test "a mapping that can't work is refused" {
  expect KeyMap.new("ab", "ש") fails :different_lengths
  expect KeyMap.new("a ", "שנ") fails :whitespace
  expect KeyMap.new("ab", "שש") fails :repeated('ש')
  expect KeyMap.new("yz", "zy") fails :shared_letter('y')
}

test "a refusal names the character at fault" {
  expect KeyMap.new("ab", "שש") fails failure and "{failure}" == "a layout lists ש twice"
}

fn chars_from(start: u32, count: Size) -> Text {
  Text.from_chars(List.filled_by(count, i => Char.of(start + u32(i)) else panic("a surrogate")))
}

test "a layout may have as many letters as a slot has codes for" {
  expect KeyMap.new(chars_from(0x4e00, 63), chars_from(0x5e00, 63)).letter_count(:first) == 63
  expect KeyMap.new(chars_from(0x4e00, 64), chars_from(0x5e00, 64)) fails :too_many_letters
}
