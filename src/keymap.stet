// Two keyboard layouts, and what each character would have been in the other one.

import unicode
import ./characters { is_decoration, is_letter_if_listed }
import ./trigrams { Letter, letter_codes }
import ./words { chars_after_push, chars_of }

pub type Layout = first | second

pub fn Layout.other(self) -> Layout {
  if self is :first { :second } else { :first }
}

// A layout's letters have codes from 1 up. This code stands for the edge of a chain, which is as
// many of one layout's letters as there are in a row.
pub const no_letter: Letter = 0
const max_letters = letter_codes - 1

pub type KeyMapError =
  | different_lengths
  | whitespace
  | repeated(Char)
  | shared_letter(Char)
  | too_many_letters

KeyMapError is Shown {
  fn text(self) -> Text {
    match self {
      :different_lengths => "the two layouts list different numbers of keys"
      :whitespace => "a layout lists whitespace, which separates words"
      :repeated(c) => "a layout lists {c} twice"
      :shared_letter(c) => "both layouts have the letter {c}, so they can't be told apart"
      :too_many_letters => "a layout has more than {max_letters} letters"
    }
  }
}

// What a character is to scoring. characters.stet compares that with protecting and undoing.
pub type Kind =
  | letter(Layout)  // A small letter, one that has no case, or a listed combining mark
  | capital(Layout)
  | foreign  // A letter of neither layout
  | symbol   // Punctuation, a digit or the like
  | ignored  // A combining mark or an invisible character that isn't a layout's letter
  | space

// All that scoring needs to know about a character.
pub data Keystroke {
  kind: Kind,
  letter_in_both: Layout?,  // Its layout, if it's a small letter whose key types a letter in both

  // For each layout that it might have been typed in, the code of its key in each layout.
  letters: [[Letter; 2]; 2],
  own_letter: Letter,   // Its code in whichever layout has it
  loses_capital: Bool,  // Whether it's a capital that wouldn't be one in the other layout
  size: u8,             // In UTF-8
}

pub spec fn Keystroke.is_consistent(self) -> Bool {
  if @letter_in_both is some(layout) {
    @kind == :letter(layout) and not @letters[Int(layout)].has(no_letter)
  }
}

// One layout's half of a key map.
type Side { counterparts: Map<Char, Char>, letters: Map<Char, Letter> }

// The two lists have the answers for each code point up to the highest in either layout.
type Tables {
  sides: [Side; 2],
  listings: [Text; 2],
  keystrokes: List<Keystroke> = [],
  retyped: List<[Char; 2]> = [],
}
  claim every c: Char {
    if @keystrokes.get(Int(c)) is some(key) { key == describe(@sides, c) }
  }
  claim every c: Char {
    if @retyped.get(Int(c)) is some(both) {
      both[0] == @sides[0].retype(c) and both[1] == @sides[1].retype(c)
    }
  }

// The built-in tables are made when the program is built, and every detector shares them. Others
// aren't shared in a Frozen, since then a caller couldn't make a KeyMap a constant.
pub type KeyMap { custom: Box<Tables>? }

const built_in = Tables.new(
  "qwertyuiopasdfghjkl;'zxcvbnm,./`[]\{}()<>",
  "/'קראטוןםפשדגכעיחלךף,זסבהנמצתץ.;][}\{)(><",
) catch e {
  panic("the built-in key map is invalid: {e}")
}

inline fn KeyMap.tables(self) -> read Tables {
  if @custom is some(tables) { tables.value } else { built_in }
}

// Pairs the characters that the same keys type in two layouts, which are listed in the same order.
// Leave out keys that type the same in both. A letter's key is listed once, in either case. List
// its capital too only where the other layout has a shifted character of its own, as ":" is for
// "Ж".
pub fn KeyMap.new(first: Str, second: Str) -> KeyMap fails KeyMapError {
  claim if succeeds {
    result.listed(:first) == first.bytes and result.listed(:second) == second.bytes
  }

  if first == built_in.listings[0] and second == built_in.listings[1] {
    return KeyMap.english_hebrew()
  }

  KeyMap { custom: Box.of(Tables.new(first, second)) }
}

// US QWERTY as the first layout, and the standard Hebrew one as the second.
pub fn KeyMap.english_hebrew() -> KeyMap { KeyMap { custom: none } }

fn Tables.new(first: Str, second: Str) -> Tables fails KeyMapError {
  (firsts, seconds) = (keys_in(first), keys_in(second))
  if firsts.size != seconds.size { fail :different_lengths }

  sides = [Side.new(firsts, seconds), Side.new(seconds, firsts)]
  for letter, _ in sides[0].letters {
    if sides[1].letters.has(letter) { fail :shared_letter(letter) }
  }

  var tables = Tables { sides, listings: [first, second] }
  for point in 0..=((firsts + seconds).map(c => Int(c)).max() else -1) {
    c = Char.of(u32(point)) else break  // The surrogates aren't characters.
    tables.keystrokes.push(describe(tables.sides, c))
    tables.retyped.push([tables.sides[0].retype(c), tables.sides[1].retype(c)])
  }

  tables
}

// A capital that's listed without its small letter stands for that, as it does on a keyboard.
fn keys_in(listing: Str) -> List<Char> {
  var keys = listing.char_list(), listed = Set.of(keys)
  for edit key in keys {
    small = unicode.lower_char(key)
    if listed.add(small) { key = small }
  }

  keys
}

fn Side.new(own: [Char], other: [Char]) -> Side fails KeyMapError {
  require own.size == other.size

  var side = Side { counterparts: Map(), letters: Map() }
  for at, c in own {
    if c.is_space() { fail :whitespace }
    if side.counterparts.has(c) { fail :repeated(c) }
    side.counterparts[c] = other[at]

    small = unicode.lower_char(c)
    if is_letter_if_listed(c) and not side.letters.has(small) {
      if side.letters.size >= max_letters { fail :too_many_letters }
      side.letters[small] = u8(side.letters.size + 1)
    }
  }

  side
}

fn Side.code(self, c: Char) -> Letter { @letters.get(unicode.lower_char(c)) else no_letter }

fn Side.retype(self, c: Char) -> Char {
  if @counterparts.get(c) is some(other) { return other }
  if @counterparts.get(unicode.lower_char(c)) is some(other) { return unicode.upper_char(other) }
  c
}

// Returns what the keys that typed `text` in one layout would have typed in the other.
pub fn KeyMap.retype(self, text: Str, typed_in: Layout) -> Text {
  claim chars_of(result) == @counterparts(chars_of(text), typed_in)

  var retyped = ""
  retyped.reserve(2 * text.size)
  for c in text.chars {
    invariant chars_of(retyped) + @counterparts(chars_of(_rest), typed_in)
      == @counterparts(chars_of(text), typed_in)

    other = @counterpart(c, typed_in)
    proof chars_after_push(retyped, other)
    retyped.push_char(other)
  }

  retyped
}

inline fn KeyMap.counterpart(self, c: Char, typed_in: Layout) -> Char {
  claim [result] == @counterparts([c], typed_in)

  tables = @tables()
  side = Int(typed_in)
  if tables.retyped.get(Int(c)) is some(both) { both[side] } else { tables.sides[side].retype(c) }
}

pub spec fn KeyMap.counterparts(self, chars: [Char], typed_in: Layout) -> [Char] {
  chars.map(c => @tables().sides[Int(typed_in)].retype(c))
}

// Whether retyping would make mere symbols of the word, as it makes "/3" of "Q3".
// It isn't a method, since KeyMap's `pub` methods are among the package's public calls.
pub fn garbles(keys: KeyMap, word: Str, typed_in: Layout) -> Bool {
  claim result != keys.stays_legible(chars_of(word), typed_in)

  var loses_letter = false
  spec var done: [Char] = []
  for c in word.chars {
    invariant done + chars_of(_rest) == chars_of(word)
    invariant every other in keys.counterparts(done, typed_in) { not keys.is_letter(other) }
    invariant loses_letter != keys.stays_legible(done, typed_in)

    other = keys.counterpart(c, typed_in)
    if keys.is_letter(other) { return false }
    if keys.is_letter(c) and other is not '.' | ',' { loses_letter = true }
    spec done = done + [c]
  }

  loses_letter
}

// Whether retyping leaves the word some letter, or else makes each of its letters a period or a
// comma.
pub spec fn KeyMap.stays_legible(self, word: [Char], typed_in: Layout) -> Bool {
  retyped = @counterparts(word, typed_in)
  retyped.any(c => @is_letter(c)) or every at, c in word {
    if @is_letter(c) { retyped[at] is '.' | ',' }
  }
}

// A name like "@dana" is picked from a menu, so it says nothing about the layout that was in use.
pub fn KeyMap.is_mention(self, word: Str) -> Bool {
  claim result == @spells_mention(chars_of(word))

  spec var done: [Char] = []
  for c in word.chars {
    invariant done + chars_of(_rest) == chars_of(word)
    invariant every earlier in done { earlier != '@' and @passes_over(earlier) }

    if c == '@' { return true }
    if not @passes_over(c) { return false }
    spec done = done + [c]
  }

  false
}

// Whether the word has an "@" with nothing before it but marks that scoring passes over.
pub spec fn KeyMap.spells_mention(self, word: [Char]) -> Bool {
  opaque

  any at, c in word {
    c == '@' and every earlier in word[..at] { @keystroke(earlier).kind is :ignored }
  }
}

pub fn KeyMap.has_letter(self, word: Str) -> Bool { word.chars.any(c => @is_letter(c)) }

// A mark is only a letter if a layout lists it, as Thai does its vowels.
inline fn KeyMap.is_letter(self, c: Char) -> Bool {
  @keystroke(c).kind is :letter(_) | :capital(_) | :foreign
}

// Whether scoring and protecting skip `c`, as they do a direction mark. They don't skip a mark
// that's a layout's letter.
pub inline fn KeyMap.passes_over(self, c: Char) -> Bool {
  claim result == (@keystroke(c).kind is :ignored)

  // Beyond the table, as for an emoji, `keystroke` would work out much more than the kind.
  tables = @tables()
  (tables.keystrokes.get(Int(c))?.kind else kind_of(tables.sides, c)) is :ignored
}

pub spec fn KeyMap.listed(self, layout: Layout) -> [u8] { @tables().listings[Int(layout)].bytes }

// A layout's characters, as they were given to `new`.
internal fn KeyMap.listing(self, layout: Layout) -> Str { @tables().listings[Int(layout)] }

internal fn KeyMap.letter_count(self, layout: Layout) -> Letter {
  u8(@tables().sides[Int(layout)].letters.size)
}

internal inline fn KeyMap.keystroke(self, c: Char) -> Keystroke {
  claim result == describe(@tables().sides, c) and result.is_consistent()
  claim (result.kind is :space) == c.is_space() and result.size == c.utf8_size()
  claim never panics
  claim terminates

  @tables().keystrokes.get(Int(c)) else describe(@tables().sides, c)
}

fn describe(sides: [Side; 2], c: Char) -> Keystroke {
  kind = kind_of(sides, c)
  letters: [[Letter; 2]; 2] = [
    [sides[0].code(c), sides[1].code(sides[0].retype(c))],
    [sides[0].code(sides[1].retype(c)), sides[1].code(c)],
  ]

  Keystroke {
    kind,
    letter_in_both: if kind is :letter(own) and not letters[Int(own)].has(no_letter) {
      own
    } else {
      none
    },
    letters,
    own_letter: max(letters[0][0], letters[1][1]),
    size: u8(c.utf8_size()),
    loses_capital: kind is :capital(layout) and not unicode.is_upper(sides[Int(layout)].retype(c)),
  }
}

fn kind_of(sides: [Side; 2], c: Char) -> Kind {
  if c.is_space() { return :space }
  for layout in Layout.all {
    if sides[Int(layout)].code(c) != no_letter {
      return if unicode.is_upper(c) { :capital(layout) } else { :letter(layout) }
    }
  }

  if is_decoration(c) { return :ignored }
  if unicode.is_letter(c) { :foreign } else { :symbol }
}
