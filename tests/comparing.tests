// Gives the detector and its plain version the same calls, and compares every answer.

import random { Rng }
import wronglayout { Detector, KeyMap }
import ./helpers { english, hebrew, saved_by, trained }
import ./plain { Plain }

type Both { real: Detector, plain: Plain, text: Text = "" }

fn Both.new(take real: Detector) -> Both {
  plain = Plain.new(saved_by(real))
  Both { real, plain }
}

fn Both.learn(edit self, text: Str) {
  @real.learn(text)
  @plain.learn(text)
}

fn Both.learn_sent(edit self, message: Str) {
  @real.learn_sent(message)
  @plain.learn_sent(message)
}

fn Both.type_in(edit self, text: Str) {
  for c in text.chars {
    @text.push_char(c)
    expect @real.press(c) == @plain.press(c)
    expect @real.scores() == @plain.scores()
  }
}

fn Both.resume(edit self) {
  @real.resume(@text)
  @plain.resume(@text)
}

fn Both.check(self, text: Str) {
  expect @real.check(text) == @plain.check(text)
  expect @real.find_runs(text) == @plain.find_runs(text)
  expect @real.run_at_cursor(text) == @plain.run_at_cursor(text)
}

fn Both.reload(edit self) {
  expect @real.to_bytes() == @plain.saved().encode()
  @real = Detector.from_bytes(@real.to_bytes())
  @text.clear()
  @plain.resume("")
}

test "real prose, typed in the right and the wrong layout" {
  keys = KeyMap.english_hebrew()
  var both = Both.new(Detector.new(keys, slots: each(256, 8192)))
  both.learn(english.first_bytes(3000) + hebrew.first_bytes(4000))
  (first, second) = (english.last_bytes(300), hebrew.last_bytes(500))
  text = first + keys.retype(second, :second) + second + keys.retype(first, :first)
  both.check(text)
  both.type_in(text)
  both.reload()
}

// Winners, close calls and correct words of each layout, and words that can't join a run.
const chat_words =
  "tbh kfuko rdg' יקךךם איק do go to re anj jd אם גם need שלום Q3 www בAWS 語 5 - :)"

// The same kinds as mentions, and words that only look like them.
const mentions = "@yuval @kfuko @rdg' @יקךךם @dana @avi' @אם @david @דנה @www @josé @ (@do) do@"
const marked_mentions = "\u{200f}@yuval \u{2068}@dana\u{2069} \u{5b8}\u{200e}@יקךךם \u{200f}(@do)"

const gaps = [" ", " ", " ", " ", " ", "  ", "\u{a0}", "\u{2028}", "\n", " \r"]

fn any_message(vocabulary: Str, edit rng: Rng) -> Text {
  words = vocabulary.words().list()
  favorites = List.filled_by(5, _ => words[rng.below(words.size)])
  var message = ""
  for _ in 0..rng.below(12) {
    message.add(gaps[rng.below(gaps.size)])
    message.add(favorites[rng.below(favorites.size)])
  }

  if rng.chance(0.3) { message.add(gaps[rng.below(gaps.size)]) }
  if rng.chance(0.5) { message.trim_start() } else { message }
}

fn compare_messages(vocabulary: Str, seed: u32) {
  var rng = random.new(seed), detector = trained()
  detector.margin = [1, 124, 400, 437, 2000][rng.below(5)]
  if rng.chance(0.3) { detector.protect("go 5 kfuko") }
  var both = Both.new(detector)
  for _ in 0..8 {
    message = any_message(vocabulary, edit rng)
    both.check(message)
    if rng.chance(0.3) { both.learn_sent(message) }
  }

  both.reload()
}

test "half sentences, at any margin" (seed: u32) { compare_messages(chat_words, seed) }

test "half sentences with mentions, at any margin" (seed: u32) {
  compare_messages("{chat_words} {mentions} {marked_mentions}", seed)
}

test "a sent message of about the greatest length that teaches" {
  var both = Both.new(trained())
  both.learn_sent(
    Text.from_chars((hebrew.first_bytes(2000) + english).char_list()[..each(2000, 2001)])
  )
  both.reload()
}

type Keyboards = hebrew | russian | unusual

// The last has characters of every size, marks as letters, and as many letters as there can be.
fn Keyboards.listings(self) -> [Str; 2] {
  match self {
    :hebrew => [
      "qwertyuiopasdfghjkl;'zxcvbnm,./`[]\{}()<>",
      "/'קראטוןםפשדגכעיחלךף,זסבהנמצתץ.;][}\{)(><",
    ]
    :russian => ["lfk;:/1S", "дажлЖ.2,"]
    :unusual => [
      "abcdefghijklmnopqrstuvwxyzαβγδεζηθικλμνξοπρστυφχψωабвгдежзийклм",
      "กขคงจฉชซญดตถทนบปผพฟมยรลวสหอฮ\u{e31}\u{e34}\u{e35}𐐨𐐩𐐪𐐀😀0123456789אבגדהוזחטיכלמנ\u{5b8}.-",
    ]
  }
}

fn Keyboards.keys(self) -> KeyMap { KeyMap.new(@listings()[0], @listings()[1]) }

// Characters that most layouts don't have, or that change size with their case.
const strays =
  "AHSKДЖΣς\u{212a}İé語😀7@.,-'/\u{5b8}\u{200f}\u{3164}\u{345}\u{a0}\u{2003}\u{85}\n\t "

fn any_word(keyboards: Keyboards, edit rng: Rng) -> Text {
  own = keyboards.listings()[rng.below(2)].char_list()
  size = if rng.chance(0.05) { rng.between(38, 43) } else { rng.below(7) }
  stray_chance = if rng.chance(0.3) { 0.3 } else { 0.0 }
  word = Text.from_chars(List.filled_by(size, _ => {
    choices = if rng.chance(stray_chance) { strays.char_list() } else { own }
    choices[rng.below(1 + rng.below(choices.size))]
  }))

  // A mark before the "@" leaves it a mention, unless a layout lists that mark.
  if rng.chance(0.1) { ["", "\u{200f}", "\u{5b8}"][rng.below(3)] + "@" + word } else { word }
}

fn Both.act(edit self, word: Str, edit rng: Rng) {
  match rng.below(18) {
    0 | 1 => {
      _ = @text.pop()
      @resume()
    }
    2 => {
      @text.add(word)
      @resume()
    }
    3 => expect @real.end_word() == @plain.end_word()
    4 => @learn("{word} {@text.last_bytes(30)}")
    5 => {
      @real.protect(word)
      @plain.protect(word)
    }
    6 => {
      @real.unprotect(word)
      @plain.unprotect(word)
    }
    7 => @check(@text.last_bytes(60))
    8 => if rng.chance(0.3) { @reload() }
    9 | 10 => @type_in(word)
    11 => {
      @real.learns_from_typing = rng.chance(0.5)
      @plain.learns_from_typing = @real.learns_from_typing
    }
    12 => @learn_sent("{@text.last_bytes(30)} {word}")
    else => @type_in("{word} ")
  }

  expect @real.scores() == @plain.scores()
  expect @real.is_protected(@text.last_bytes(12)) == @plain.is_protected(@text.last_bytes(12))
}

test "any calls, with any keyboards" (keyboards: Keyboards, seed: u32) {
  var rng = random.new(seed)
  keys = keyboards.keys()
  var both = Both.new(Detector.new(keys, margin: rng.between(1, 300), slots: 16 << rng.below(6)))
  words = List.filled_by(20, _ => any_word(keyboards, edit rng))
  for _ in 0..60 { both.act(words[rng.below(words.size)], edit rng) }
  both.reload()
}

// Learning never reaches these: counts that are about to overflow, tables of two sizes, letters
// that the layout doesn't have, and spellings that `protect` wouldn't make.
fn Both.of_unusual_bytes(keyboards: Keyboards, words: [Text], edit rng: Rng) -> Both {
  var wide = Detector.new(Keyboards.unusual.keys(), slots: 32)
  wide.learn(List.filled_by(8, _ => any_word(:unusual, edit rng)).join(" "))
  var detector = Detector.new(keyboards.keys(), margin: 1, slots: 256)
  detector.learn(words.join(" "))

  var saved = saved_by(detector)
  side = rng.below(2)
  saved.layouts[side].slots = saved_by(wide).layouts[side].slots
  saved.protected = [words[0], words[1], words[0]]
  for edit layout in saved.layouts {
    for edit slot in layout.slots {
      if slot != 0 and rng.chance(0.3) { slot |= 16_380 }
    }
  }

  Both { real: Detector.from_bytes(saved.encode()), plain: Plain.new(saved) }
}

test "any calls, after loading unusual bytes" (keyboards: Keyboards, seed: u32) {
  var rng = random.new(seed)
  words = List.filled_by(12, _ => any_word(keyboards, edit rng))
  var both = Both.of_unusual_bytes(keyboards, words, edit rng)
  for _ in 0..40 { both.act(words[rng.below(words.size)], edit rng) }
  both.reload()
}

// A long text is learned by other code than a short one.
test "learning a long text, after loading unusual bytes" {
  keyboards = Keyboards.all[each(0..3)]
  var rng = random.new(u32(each(0..4))), text = ""
  words = List.filled_by(20, _ => any_word(keyboards, edit rng))
  var both = Both.of_unusual_bytes(keyboards, words[..12], edit rng)
  while text.size < 4000 {
    text.add(words[rng.below(words.size)] + " ".repeat(rng.below(2)))
  }

  both.type_in(words[0])
  both.learn(text)
  both.type_in(words.join(" "))
  both.reload()
}

// Words of five keys each, which are all equally likely.
fn noise(keyboards: Keyboards, size: Size, edit rng: Rng) -> Text {
  alphabets = keyboards.listings().map(listing => listing.char_list())
  var text = ""
  while text.size < size {
    alphabet = alphabets[rng.below(2)]
    for _ in 0..5 { text.push_char(alphabet[rng.below(alphabet.size)]) }
    text.push(' ')
  }

  text
}

test "learning a long text that has all 63 letters" {
  var rng = random.new(1), both = Both.new(Detector.new(Keyboards.unusual.keys(), slots: 256))
  both.learn(noise(:unusual, 6000, edit rng))
  both.reload()
}

// After years of use, the fractions that make a score no longer fit in 32 bits.
test "typing, with many trigrams whose counts are all high" {
  var rng = random.new(1), detector = Detector.new(KeyMap.english_hebrew(), slots: 16_384)
  text = noise(:hebrew, 60_000, edit rng)
  detector.learn(text)
  var saved = saved_by(detector)
  for edit layout in saved.layouts {
    for edit slot in layout.slots {
      if slot != 0 { slot |= 15_360 }
    }
  }

  var both = Both.new(Detector.from_bytes(saved.encode()))
  both.type_in(text.last_bytes(300))
  both.reload()
}
