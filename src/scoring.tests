const sample = "the other hello there, don't we end it שלום עולם, תודה את אתה שלושה חלום"

fn trained(text: Str) -> Model {
  var model = Model.new(KeyMap.english_hebrew(), 1024)
  model.learn(text)
  model
}

fn Model.score(self, word: Str) -> Scores? {
  var tally = @new_tally()
  _ = @tally_word(edit tally, word)
  tally.scores()
}

fn layout_of(word: Str) -> Layout? { trained(sample).score(word)?.typed_in }

test layout_of {
  "akuo"      => :first
  ",usv"      => :first
  "AKUO"      => :first
  "iPhone"    => :first
  "'ק"        => :second
  "Hקךךם"     => :second
  "ה-API"     => none
  "helloשלום" => none
  "café"      => none
  "..."       => none
  ""          => none
}

test "nothing is scored until both languages have been seen" {
  expect trained(each("", "hello", "שלום")).score("akuo") is none
}

test "vowel points and direction marks are passed over" {
  pointed = "\u{200f}ש\u{5b8}לו\u{5b9}ם"
  expect trained("hello {pointed}").score("akuo") == trained("hello שלום").score("akuo")
  expect trained(sample).score(pointed) == trained(sample).score("שלום")
}

// The plain version works on whole strings, with a list of trigrams and floating point. It shares
// nothing with the real one.

const english_keys = "abcdefghijklmnopqrstuvwxyz,.;'/7"
const hebrew_keys = "שנבגקכעיןחלךצמםפ/רדאוה'סטזתץף,.7"
const english_letters = "abcdefghijklmnopqrstuvwxyz"
const hebrew_letters = "אבגדהוזחטיךכלםמןנסעףפץצקרשת"

fn plain_trigrams(text: Str, letters: Str) -> List<(Char, Char, Char)> {
  alphabet = letters.char_list()
  blanked = text.lower_ascii().char_list().map(c => if alphabet.has(c) { c } else { ' ' })
  var found = List<(Char, Char, Char)>()
  for chain in Text.from_chars(blanked).words() {
    padded = "  {chain} ".char_list()
    for i in 2..padded.size { found.push((padded[i - 2], padded[i - 1], padded[i])) }
  }

  found
}

fn plain_cost(word: Str, letters: Str) -> F64 {
  seen = plain_trigrams(sample, letters)
  kinds = Set.of(seen).keys()
  var cost = 0.0
  for (a, b, c) in plain_trigrams(word, letters) {
    single = F64(kinds.count(t => t.2 == c) + 1) / F64(kinds.size + letters.char_count() + 1)
    double = (F64(kinds.count(t => (t.1, t.2) == (b, c))) + 4.0 * single)
      / F64(kinds.count(t => t.1 == b) + 4)
    triple = (F64(seen.count(t => t == (a, b, c))) + 8.0 * double)
      / F64(seen.count(t => (t.0, t.1) == (a, b)) + 8)
    cost -= 100.0 * triple.log2()
  }

  is_letter = word.lower_ascii().char_list().map(c => letters.char_list().has(c))
  for i in 0..is_letter.size {
    if not is_letter[i] { cost += 400.0 } else if i > 0 and not is_letter[i - 1] { cost += 500.0 }
  }

  cost
}

type KeyNumber = Int where 0 <= it < 32

test "the scores are the plain version's" (
  presses: List<KeyNumber>,
  typed_in: Layout,
  shifted: Bool,
) {
  english = Text.from_chars(presses.map(key => english_keys.char_list()[key]))
  hebrew = Text.from_chars(presses.map(key => hebrew_keys.char_list()[key]))
  english_cost = plain_cost(english, english_letters)
  hebrew_cost = plain_cost(hebrew, hebrew_letters)
  capitals = F64(english.bytes.count(c => c.is_letter()))
  (word, as_typed, converted) = match typed_in {
    :first if shifted => (english.upper_ascii(), english_cost, hebrew_cost + 300.0 * capitals)
    :first => (english, english_cost, hebrew_cost)
    :second => (hebrew, hebrew_cost, english_cost)
  }

  scores = trained(sample).score(word) else {
    expect plain_trigrams(word, english_letters + hebrew_letters).is_empty()
    return
  }

  // A logarithm is up to 1.06 points low or 0.5 high, and each letter's cost subtracts two.
  rounding = 1.6 * F64(presses.size + 1)
  expect scores.typed_in == typed_in
  expect (F64(scores.as_typed) - as_typed).abs() <= rounding
  expect (F64(scores.converted) - converted).abs() <= rounding
}
