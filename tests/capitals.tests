// Words with capitals inside, which Shift types in Latin even in the Hebrew layout.

import wronglayout { Conversion, Detector }
import ./helpers { expect_to_have_learned, offered, russian_keys, trained, type_in }

test "names with a capital inside are converted, and undone" {
  typed = "GןאHונ OפקמAI JשהשSברןפאת"
  var text: Text = typed
  suggestions = trained().check(text)
  expect suggestions.size == 3 and suggestions.all(found => found.scores.typed_in is :second)

  conversion = Conversion.apply(edit text, suggestions)
  expect text == "GitHub OpenAI JavaScript,"
  conversion.undo(edit text)
  expect text == typed
}

test "punctuation or a digit may come before the first capital" {
  expect offered(trained(), "#WישאדAפפ 2GןאHונ") == "#WhatsApp 2GitHub"
}

test "such a name gets the same suggestion whether it's typed, resumed or checked" {
  (resumed, typed) = each(("", "GןאHונ "), ("GןאH", "ונ "))
  var detector = trained()
  checked = detector.check("GןאHונ")
  expect checked.map(found => found.replacement) == ["GitHub"]
  detector.resume(resumed)
  expect type_in(edit detector, typed) == checked
}

test "the margin and protection apply to such a name" {
  (extra, protected, expected) = each((0, "", "GitHub"), (1, "", ""), (0, "GןאHונ", ""))
  var detector = trained()
  _ = type_in(edit detector, "GןאHונ")
  scores = detector.scores() else panic("the word has no scores")
  detector.margin = scores.lead() + extra
  detector.protect(protected)
  expect offered(detector, "GןאHונ") == expected
  expect (detector.press(' ')?.replacement else "") == expected
}

test "a word that mixes layouts in any other way has no scores" {
  word = each("ה-API", "בAWS", "הPRים", "ןPיםמק", "Gןאhub")
  var detector = trained()
  detector.margin = 1
  _ = type_in(edit detector, word)
  expect detector.scores() is none
  expect offered(detector, word) == "" and detector.press(' ') is none
}

test "a correct word with capitals inside is scored, left alone and learned in both languages" {
  word = each("GitHub", "QA/בדיקות/CI", "CI/CDים")
  var detector = trained()
  _ = type_in(edit detector, word)
  expect detector.scores() is some(scores) and scores.lead() < 0
  expect offered(detector, word) == "" and detector.press(' ') is none
  expect_to_have_learned(trained(), detector, word)
}

test "where both layouts have capitals, only the first letter's stay as they are" {
  var detector = Detector.new(russian_keys(), margin: 1, slots: 256)
  detector.learn("GitHub, привет")
  expect offered(detector, "GшеHги GшеРги GШЕHГИ ПhbВtn") == "GitHub GitHub GITHUB ПриВет"
  expect offered(detector, "ПшеHги пшеHги gшеHги") == ""
}
