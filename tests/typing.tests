import wronglayout { Detector }
import ./helpers { offered, trained, type_in }

fn lead(take detector: Detector, word: Str) -> Int {
  detector.resume(word)
  detector.scores()?.lead() else panic("the word has no scores")
}

test "a word is scored at each keystroke, and suggested when it ends" {
  var detector = trained()
  expect type_in(edit detector, "42\u{a0},").is_empty() and detector.scores() is none
  for c in "usv".chars {
    expect detector.press(c) is none and detector.scores() is not none
  }

  expected = detector.check("42\u{a0},usv")[0]
  expect detector.scores() == expected.scores
  expect (if each(true, false) { detector.press('\n') } else { detector.end_word() }) == expected
  expect detector.scores() is none
}

test "backspacing over a space doesn't flag the tail of a protected word" {
  var detector = trained()
  detector.protect("uakuo")
  _ = type_in(edit detector, "u ")
  detector.resume("u")
  expect type_in(edit detector, "akuo ").is_empty()
}

test "typing on after end_word doesn't flag the tail of a protected word" {
  var detector = trained()
  detector.protect("uakuo")
  _ = type_in(edit detector, "u")
  _ = detector.end_word()
  expect type_in(edit detector, "akuo ").is_empty()
}

test "a word that's left as typed is learned, even if it was a close call" {
  word = each("interesting", "do")
  var detector = trained()
  _ = type_in(edit detector, "{word} ")
  expect lead(detector, word) < lead(trained(), word)
}

test "correct words don't start being flagged after long use" {
  var detector = trained()
  for _ in 0..30 {
    expect type_in(edit detector, helpers.english + helpers.hebrew) == []
  }
}

test "a mistyped or overlong word isn't learned" {
  word = each("akuo", "thethethethethethethethethethethethethere")
  var detector = trained()
  _ = type_in(edit detector, "{word} ")
  expect lead(detector, word) == lead(trained(), word)
}

test "a suggestion that was turned down and learned stops coming up" {
  var detector = trained()
  expect offered(detector, "zero") == "זקרם"
  detector.learn("zero")
  expect offered(detector, "zero") == ""
}

test "with teaching off, typing suggests as usual and changes no count" {
  var detector = trained()
  detector.learns_from_typing = false
  before = detector.to_bytes()
  for _ in 0..10 {
    suggestions = type_in(edit detector, "jd anj kfuko! ")
    expect suggestions.map(found => found.original) == ["kfuko!"]
    expect suggestions[0].scores.lead() == 2474
  }

  _ = type_in(edit detector, "anj")
  expect detector.scores()?.lead() == -3 and detector.end_word() is none
  expect detector.to_bytes() == before
}

test "a word is learned if teaching is on when it ends" {
  is_on = each(true, false)
  var detector = trained()
  detector.learns_from_typing = not is_on
  _ = type_in(edit detector, "anj")
  detector.learns_from_typing = is_on
  _ = detector.press(' ')
  expect (lead(detector, "anj") < -3) == is_on
}

table Piece        | letters: Str {
  mistyped_hebrew  | "akuo"
  mistyped_english | "יקךךם"
  english          | "the"
  hebrew           | "שלום"
  capital          | "H"
  comma            | ","
}

type Step = enter(Piece) | space | backspace | end_word | learn(Piece) | protect(Piece)

test "typing and editing suggest what checking the whole text would" (steps: List<Step>) {
  var detector = trained(), text = "", is_answered = false
  for step in steps + [Step.space] {
    expected = detector.check(text).filter(found => found.end() == text.size and not is_answered)
    if step is not :learn(_) | :protect(_) { is_answered = step is :end_word }
    match step {
      :enter(piece) => {
        text.add(piece.letters)
        expect type_in(edit detector, piece.letters).is_empty()
      }
      :space => {
        text.add(" ")
        expect type_in(edit detector, " ") == expected
      }
      :backspace => {
        _ = text.pop()
        detector.resume(text)
      }
      :end_word => expect detector.end_word() == expected.first()
      :learn(piece) => detector.learn(piece.letters)
      :protect(piece) => detector.protect(piece.letters)
    }
  }
}
