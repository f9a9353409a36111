// Conversions that would leave a word with no letter.

import wronglayout { Conversion }
import ./helpers { offered, trained, type_in }

test "a word isn't turned into punctuation, at any margin" {
  var detector = trained()
  expect offered(detector, "the Q3 plan is on www") == ""

  text = "Q1 Q2 Q4 Q3/Q4 q3 :wq ף("
  detector.margin = each(400, 1)
  expect offered(detector, text) == ""
  expect type_in(edit detector, text) == [] and detector.end_word() is none
}

test "letters that were meant as periods and commas are mended" {
  var text = "ץץץ 3ץ5 1ת000"
  suggestions = trained().check(text)
  _ = Conversion.apply(edit text, suggestions)
  expect suggestions.size == 3 and text == "... 3.5 1,000"
}

test "a word that's held back keeps its scores, and is learned" {
  var detector = trained(), taught = trained()
  _ = type_in(edit detector, "www")
  expect detector.scores() is some(scores) and scores.lead() > 400
  expect (if each(true, false) { detector.press(' ') } else { detector.end_word() }) is none

  taught.learn("www")
  expect detector.to_bytes() == taught.to_bytes()
}
