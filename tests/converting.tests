import random
import unicode
import wronglayout { Conversion, Detector, Scores, Suggestion, TextChanged }
import ./helpers {
  english, expect_to_convert_and_undo, offered, only_run, russian_keys, trained, trained_in_thai,
  type_in,
}

test "undo restores the capitals and punctuation that converting lost" {
  typed = "OK: Akuo'  kfuko/ 🙂\tHקךךםת (fine)"
  var text: Text = typed
  conversion = Conversion.apply(edit text, trained().check(text))
  expect text == "OK: שלום,  לכולם. 🙂\tHello, (fine)"
  conversion.undo(edit text)
  expect text == typed
}

test "only the chosen suggestions are converted" {
  var text = "akuo kfuko ,usv"
  suggestions = trained().check(text)
  _ = Conversion.apply(edit text, [])
  _ = Conversion.apply(edit text, [suggestions[0], suggestions[2]])
  expect text == "שלום kfuko תודה"
}

test "conversions are undone latest first, and later typing stays" {
  detector = trained()
  var text = "akuo"
  first = Conversion.apply(edit text, detector.check(text))
  text.add(" ,usv")
  second = Conversion.apply(edit text, detector.check(text))
  text.add("! bye")
  second.undo(edit text)
  first.undo(edit text)
  expect text == "akuo ,usv! bye"
  expect first.undo(edit text) fails TextChanged { start: 0 }
}

test "a conversion spans the text between its words, so an edit there stops its undo" {
  var text = "hi akuo 5 kfuko bye"
  conversion = Conversion.apply(edit text, trained().check(text))
  expect text == "hi שלום 5 לכולם bye" and conversion.start == 3
  expect conversion.original == "akuo 5 kfuko" and conversion.replacement == "שלום 5 לכולם"

  text = "hi שלום 6 לכולם bye"
  expect conversion.undo(edit text) fails TextChanged { start: 3 }
  expect text == "hi שלום 6 לכולם bye"
}

test "an undo keeps the edits on either side of it, and protects nothing" {
  detector = trained()
  var text = "hi akuo 5 kfuko bye"
  conversion = Conversion.apply(edit text, detector.check(text))
  text = "oh שלום 5 לכולם now"
  conversion.undo(edit text)
  expect text == "oh akuo 5 kfuko now"
  expect not detector.is_protected("akuo") and offered(detector, "akuo") == "שלום"
}

test "nothing is converted if a word has changed since it was checked" {
  edited = each("akuo ,us", "akuo  ,usv", "akuo אבגדה", "akuo ,usvs")
  var text: Text = edited
  expect Conversion.apply(edit text, trained().check("akuo ,usv")) fails TextChanged { start: 5 }
  expect text == edited
}

test "a word that has been joined to the one before it isn't converted" {
  var text = "my-akuo"
  expect Conversion.apply(edit text, trained().check("my akuo")) fails TextChanged { start: 3 }
}

test "a suggestion that a backspace has outdated is refused, even beside its successor" {
  var detector = trained(), text = "akunl "
  var suggestions = type_in(edit detector, "akuo ")
  detector.resume("aku")
  suggestions += type_in(edit detector, "nl ")
  expect Conversion.apply(edit text, suggestions) fails TextChanged { start: 0 }
}

test "a word that was suggested twice is converted once" {
  var detector = trained(), text = "akuo "
  var suggestions = type_in(edit detector, "akuo ")
  detector.resume("akuo")
  suggestions += type_in(edit detector, " ")
  _ = Conversion.apply(edit text, suggestions)
  expect suggestions.size == 2 and text == "שלום "
}

fn trained_in_russian() -> Detector {
  var detector = Detector.new(russian_keys())
  detector.learn(english)
  detector.learn("спасибо большое, привет всем, спасибо за помощь")
  detector
}

test "two detectors' suggestions or runs for one word are refused" {
  var detectors = [trained(), trained_in_russian()], text = "cgfcb,j"
  if each(false, true) { detectors.reverse() }
  suggestions = detectors.flat_map(detector => detector.check(text))
  runs = detectors.flat_map(detector => detector.find_runs(text))
  expect Conversion.apply(edit text, suggestions) fails TextChanged { start: 0 }
  expect Conversion.apply_runs(edit text, runs) fails TextChanged { start: 0 }
  expect text == "cgfcb,j"

  russian = trained_in_russian().check(text)
  _ = Conversion.apply(edit text, russian + russian)
  expect text == "спасибо"
}

fn made_up(start: Size, original: Str, replacement: Str) -> Suggestion {
  scores = Scores { typed_in: :first, as_typed: 0, converted: 0 }
  Suggestion { start, original, replacement, scores }
}

test "a changed word is reported before an overlap" {
  suggestions = [made_up(0, "akuo", "שלום"), made_up(0, "akuo", "x"), made_up(5, "kfukx", "y")]
  var text = "akuo kfuko"
  expect Conversion.apply(edit text, suggestions) fails TextChanged { start: 5 }
  expect Conversion.apply(edit text, suggestions[..2]) fails TextChanged { start: 0 }
  expect text == "akuo kfuko"
}

test "a failure says where the text has changed" {
  failure = TextChanged { start: 5 }
  expect "{failure}" == "the text at byte 5 has changed"
}

test "nothing is undone if the converted words have changed or moved" {
  var text = "hi akuo"
  conversion = Conversion.apply(edit text, trained().check(text))
  edited = each("", "hi שלוש", "hi, שלום", "אב שלום")
  text = edited
  expect conversion.undo(edit text) fails TextChanged { start: 3 }
  expect text == edited
}

test "nothing is undone inside a longer word" {
  var text = "a akuo"
  conversion = Conversion.apply(edit text, trained().check(text))
  edited = each("ושלום", "a שלוםים", "a שלום-עולם", "a שלום2")
  text = edited
  expect conversion.undo(edit text) fails TextChanged { start: 2 }
  expect text == edited
}

test "nothing is undone after the last word has gained a vowel, a tone mark or an accent" {
  (detector, typed, added, expected) = each(
    (trained_in_thai(), ";yoo", "\u{e35}\u{e49}", "วันนี้"),
    (trained_in_thai(), ";yoo", "ก", "วันนก"),
    (trained(), "akuo", "\u{5b8}", "שלום\u{5b8}"),
    (trained(), "בשכק", "\u{301}", "cafe\u{301}"),
  )

  var text: Text = typed
  conversion = Conversion.apply(edit text, detector.check(text))
  text.add(added)
  expect conversion.undo(edit text) fails TextChanged { start: 0 }
  expect text == expected
}

test "punctuation, emoji and invisible marks don't stop an undo" {
  added = each(".", "\u{200f}", "\u{34f}", "\u{2764}\u{fe0f}", "#\u{fe0f}\u{20e3}", "👍🏽")
  var text = "akuo"
  conversion = Conversion.apply(edit text, trained().check(text))
  text.add(added)
  conversion.undo(edit text)
  expect text == "akuo{added}"
}

test "a keycap's digit stops an undo, unless a space comes first" {
  keycap = "1\u{fe0f}\u{20e3}"
  var text = "akuo"
  conversion = Conversion.apply(edit text, trained().check(text))
  text.add(keycap)
  expect conversion.undo(edit text) fails TextChanged { start: 0 }
  expect text == "שלום{keycap}"

  text = "שלום {keycap}"
  conversion.undo(edit text)
  expect text == "akuo {keycap}"
}

fn chars_with(property: Str) -> Set<Char> {
  ranges = unicode.property_ranges(property) else panic("there's no such property")
  var chars = Set<Char>()
  for range in ranges.chunks(2) {
    for point in range[0]..=range[1] { chars.add(Char(u32(point))) }
  }

  chars
}

// This goes by Unicode's own lists, since the claims take a word's characters from the code.
test "any letter, digit or visible mark stops an undo, and nothing else does" {
  invisible = chars_with("Default_Ignorable_Code_Point")
  marks = chars_with("Mn").union(chars_with("Mc")).difference(invisible)
  stopping = chars_with("L").union(chars_with("Nd")).union(marks)
  var converted = "akuo"
  conversion = Conversion.apply(edit converted, trained().check(converted))

  between = each("", "-")
  for c in chars_with(each("L", "N", "M", "P", "S", "Z", "Emoji", "Default_Ignorable_Code_Point")) {
    var text = "שלום{between}{c}"
    conversion.undo(edit text) catch _ {}
    expect text == if stopping.has(c) { "שלום{between}{c}" } else { "akuo{between}{c}" }
  }
}

test "whatever is suggested can be converted and undone" (pieces: List<Text>) {
  var detector = trained()
  detector.margin = 1
  typed = pieces.join(" Akuo/ יקךךם")
  var text = copy typed, expected = copy typed
  suggestions = detector.check(text)
  for found in reverse suggestions {
    expected.replace_range(found.start, found.start + found.original.size, found.replacement)
  }

  conversion = Conversion.apply(edit text, suggestions)
  expect text == expected
  conversion.undo(edit text)
  expect text == typed
}

test "a text's runs are converted together, and one undo restores it" {
  (typed, expected) = each(
    ("do tbh kt nmkhj kv,jcr", "גם אני לא מצליח להתחבר"),
    ("Dםמ,א  עם!", "Don't  go!"),
    ("we need to akuo to kfuko do it", "we need to שלום אם לכולם do it"),
    ("tbh 5 - do\nto zv", "אני 5 - גם\nאם זה"),
    ("tbh (5) do", "אני (5) גם"),
    ("tbh do Q3 zv", "אני do Q3 זה"),
    ("do go", "do go"),
  )

  expect_to_convert_and_undo(typed, expected)
}

test "a protected word stays as typed between two runs" {
  var detector = trained(), text = "guaho go zv?"
  detector.protect("go")
  _ = Conversion.apply_runs(edit text, detector.find_runs(text))
  expect text == "עושים go זה?"
}

test "a run converts a channel's name, unless that's protected" {
  (protected, word_count, lead, expected) =
    each(("", 4, 5347, "#עקמקרשך אני לא מצליח"), ("general", 3, 5685, "#general אני לא מצליח"))

  var detector = trained(), text = "#general tbh kt nmkhj"
  detector.protect(protected)
  expect detector.check(text).all(word => word.original != "#general")
  run = only_run(detector, text)
  expect run.words.size == word_count and run.lead == lead
  _ = Conversion.apply_runs(edit text, [run])
  expect text == expected
}

test "only the chosen runs are converted, in any order" {
  var text = "tbh do\nto zv\nDםמ,א עם!"
  runs = trained().find_runs(text)
  _ = Conversion.apply_runs(edit text, [runs[2], runs[0], runs[2]])
  expect text == "אני גם\nto zv\nDon't go!"
}

test "runs aren't converted or undone after one of their words has changed" {
  runs = trained().find_runs("tbh 5 - do\nto zv")
  var text = "tbh 5 - da\nto zv"
  expect Conversion.apply_runs(edit text, runs) fails TextChanged { start: 8 }
  expect text == "tbh 5 - da\nto zv"

  text = "tbh 5 - do\nto zv"
  conversion = Conversion.apply_runs(edit text, runs)
  text = "אני 5 - גש\nאם זה"
  expect conversion.undo(edit text) fails TextChanged { start: 0 }
  expect text == "אני 5 - גש\nאם זה"
}

test "a run that ends partway through a word isn't converted" {
  run = trained().run_at_cursor("tbh kt nmk") else panic("there's no run")
  expect run.words.map(word => word.start) == [0, 4, 7] and run.lead == 4221

  var text = "tbh kt nmkhj"
  expect Conversion.apply_runs(edit text, [run]) fails TextChanged { start: 7 }
  expect text == "tbh kt nmkhj"
}

// Types, clicks and backspaces at random. Returns the text, and all that was suggested on the way.
fn edit_at_random(seed: u32) -> (Text, List<Suggestion>) {
  pieces = ["akuo ", "kfuko ", "nv ", "the ", "u", " "]
  var rng = random.new(seed), detector = trained(), text = "", suggestions = List<Suggestion>()
  for _ in 0..rng.below(8) {
    var cursor = if rng.chance(0.7) { text.size } else { rng.below(text.size + 1) }
    var keys: Text = pieces[rng.below(pieces.size)]
    if cursor > 0 and rng.chance(0.4) {
      cursor -= 1
      if rng.chance(0.7) { keys = text[cursor..cursor + 1] }
      text.replace_range(cursor, cursor + 1, "")
    }

    detector.resume(text[..cursor])
    suggestions += type_in(edit detector, keys)
    text.insert(cursor, keys)
  }

  rng.shuffle(edit suggestions)
  (text, suggestions)
}

test "any suggestions that were ever made are converted, unless a word has changed" (seed: u32) {
  (typed, suggestions) = edit_at_random(seed)
  var expected = List<Text>(), start = 0, in_place = 0
  for word in typed.split(' ') {
    own = suggestions.filter(found => found.start == start and found.original == word)
    expected.push(own.first()?.replacement else word)
    in_place += own.size
    start += word.size + 1
  }

  var text = copy typed
  if in_place == suggestions.size {
    conversion = Conversion.apply(edit text, suggestions)
    expect text == expected.join(" ")
    conversion.undo(edit text)
  } else {
    expect Conversion.apply(edit text, suggestions) fails TextChanged { .. }
  }

  expect text == typed
}

// A caller can make these up too, for any words in a row or for the nothing between two spaces.
fn any_suggestions(text: Str, seed: u32) -> List<Suggestion> {
  var rng = random.new(seed)
  words = text.split(' ').list()
  List.filled_by(rng.below(5), _ => {
    first = rng.below(words.size)
    Suggestion {
      start: words[..first].sum(word => word.size + 1),
      original: words[first..].first_items(1 + rng.below(1 + rng.below(3))).join(" "),
      replacement: ["x", "אב"][rng.below(2)],
      scores: Scores { typed_in: :first, as_typed: rng.below(9), converted: 0 },
    }
  })
}

test "any suggestions are converted, or refused at the first that overlaps another" (seed: u32) {
  typed = "akuo  שלום a to cgfcb,j "
  suggestions = any_suggestions(typed, seed)
  clashes = suggestions.filter(later => suggestions.any(other => {
    if other.start == later.start {
      other.original != later.original or other.replacement != later.replacement
    } else {
      other.start < later.start < other.start + other.original.size
    }
  }))

  var text: Text = typed
  if clashes.map(later => later.start).min() is some(first) {
    expect Conversion.apply(edit text, suggestions) fails TextChanged { start } and start == first
  } else {
    Conversion.apply(edit text, suggestions).undo(edit text)
  }

  expect text == typed
}
