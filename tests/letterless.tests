// Conversions that would leave a word with no letter.

import wronglayout { Conversion, Detector, KeyMap, Layout }
import ./helpers { expect_to_have_learned, offered, trained, type_in }

test "a word isn't turned into punctuation, at any margin" {
  var detector = trained()
  expect offered(detector, "the Q3 plan is on www") == ""

  text = "Q1 Q2 Q4 Q3/Q4 q3 :wq ף("
  detector.margin = each(400, 1)
  expect offered(detector, text) == ""
  expect type_in(edit detector, text) == [] and detector.end_word() is none
}

test "letters that were meant as periods and commas are mended" {
  var text = "ץץץ 3ץ5 1ת000"
  suggestions = trained().check(text)
  _ = Conversion.apply(edit text, suggestions)
  expect suggestions.size == 3 and text == "... 3.5 1,000"
}

test "a word that's held back keeps its scores, and is learned" {
  var detector = trained()
  _ = type_in(edit detector, "www")
  expect detector.scores() is some(scores) and scores.lead() > 400
  expect (if each(true, false) { detector.press(' ') } else { detector.end_word() }) is none
  expect_to_have_learned(trained(), detector, "www")
}

// What a character of a word turns into, with the key map below.
table Fate         | typed: Str {
  letter           | "a"
  listed_mark      | "b"
  period           | "c"
  comma            | "D"
  semicolon        | "e"
  digit            | "F"
  symbol_to_letter | "["
  same_period      | "."
  same_symbol      | "!"
  same_vowel_point | "\u{5b8}"
}

test "with any key map, a word keeps a letter unless each becomes a period or a comma" {
  typed_in = each(Layout.all)
  listings = ["abcdef[stuvwxyz", "ש\u{5b4}.,;7ת01234568"]
  keys = KeyMap.new(listings[Int(typed_in)], listings[Int(typed_in.other())])
  var detector = Detector.new(keys, margin: 1, slots: 64)
  detector.learn("x ".repeat(10_000) + "ש ת")  // So each word below reads better converted.

  for fates in Fate.all.flat_map(a => Fate.all.flat_map(b => Fate.all.map(c => [a, b, c]))) {
    word = fates.map(fate => fate.typed).join("")
    detector.resume(word)
    scores = detector.scores() else continue
    expect scores.lead() >= 1

    is_offered = fates.any(fate => fate is :letter | :listed_mark | :symbol_to_letter)
      or fates.all(fate => fate is not :semicolon | :digit)
    expect detector.check(word).size == Int(is_offered)
  }
}
