// Mentions such as "@dana", which are never flagged, and which runs pass over.

import wronglayout { Conversion, Run }
import ./helpers {
  expect_to_convert_and_undo, expect_to_have_learned, offered, only_run, runs_in, trained, type_in,
}

fn starts_in(run: Run) -> List<Size> { run.words.map(word => word.start) }

test "a mention joins no run, and adds nothing to its lead" {
  (mention, starts) = each(("@dana", [6, 11, 14]), ("@yuval", [7, 12, 15]))
  text = "{mention} ,rtv t, zv"
  run = only_run(trained(), text)
  expect starts_in(run) == starts and run.lead == 4923
  expect_to_convert_and_undo(text, "{mention} תראה את זה")
}

test "a mention is never flagged, but the same name elsewhere is" {
  var detector = trained()
  detector.margin = each(400, 300, 1)
  text = each("@yuval", "\u{200f}@yuval", "@יקךךם")
  expect detector.check(text) == [] and detector.find_runs(text) == []
  expect detector.run_at_cursor(text) is none
  expect offered(detector, "yuval (@yuval)") == "טוהשך )@טוהשך("
}

test "a mention doesn't make a run of the correct word beside it" {
  var detector = trained()
  detector.margin = each(400, 300)
  expect detector.check("to @yuval") == [] and detector.find_runs("to @yuval") == []
  expect detector.run_at_cursor("to @yuval") is none
}

test "a mention keeps its scores, and is learned like any word that isn't flagged" {
  var typed = trained(), sent = trained()
  expect type_in(edit typed, "@yuval") == [] and typed.scores()?.lead() == 696
  expect (if each(true, false) { typed.press(' ') } else { typed.end_word() }) is none
  sent.learn_sent("@yuval")
  expect_to_have_learned(trained(), typed, "@yuval")
  expect_to_have_learned(trained(), sent, "@yuval")
}

test "a mention stays as typed after learning has made it win" {
  var detector = trained(), text = "@dana ,rtv t, zv"
  detector.learn_sent("השמש זורחת")
  _ = Conversion.apply_runs(edit text, detector.find_runs(text))
  expect text == "@dana תראה את זה"
}

test "invisible marks may come before a mention's @" {
  text = "tbh \u{200f}@dana do"
  run = only_run(trained(), text)
  expect starts_in(run) == [0, 13] and run.lead == 2056
  expect_to_convert_and_undo(text, "אני \u{200f}@dana גם")
  expect_to_convert_and_undo("\u{2068}@dana\u{2069} ,rtv t, zv", "\u{2068}@dana\u{2069} תראה את זה")
}

test "a mention within a run stays as typed, with its punctuation" {
  text = "vhh @avi nv eurv?"
  run = only_run(trained(), text)
  expect starts_in(run) == [0, 9, 12] and run.lead == 4704
  expect_to_convert_and_undo(text, "היי @avi מה קורה?")
  expect_to_convert_and_undo("tbh @avi' do", "אני @avi' גם")
}

test "a mention doesn't end a stretch, whatever its other characters are" {
  mention = each("@david", "@yuval", "@josé", "@דנה", "@בAWS", "@www", "@@dana", "@")
  text = each("tbh {mention} do", "{mention} do tbh", "tbh do {mention}")
  run = only_run(trained(), text)
  expect run.words.map(word => word.original).sorted() == ["do", "tbh"] and run.lead == 2056
}

test "a protected mention is passed over too" {
  name = each("dana", "yuval")
  var detector = trained()
  detector.protect(name)
  run = only_run(detector, "tbh @{name} do")
  expect run.words.map(word => word.original) == ["tbh", "do"] and run.lead == 2056
}

test "the words beside a stretch are those beyond any mentions, on its line" {
  detector = trained()
  expect starts_in(only_run(detector, "we need to @avi akuo")) == [16]
  expect runs_in(detector, "need @דנה to kfuko do @josé need") == ["kfuko"]
  expect runs_in(detector, "tbh @david\ndo") == ["tbh"]
}

test "a word is only a mention if nothing but marks comes before its @" {
  word = each("dana@acme.com", "(@david)", "\u{200f}(@david)")
  expect runs_in(trained(), "tbh {word} do") == ["tbh"]
}

test "the run at the cursor passes over mentions" {
  detector = trained()
  run = detector.run_at_cursor("tbh do @david ") else panic("there's no run")
  expect run.words.map(word => word.original) == ["tbh", "do"] and starts_in(run) == [0, 4]

  with_run = ["יקךךם איק @yuval ", "tbh do @יקךךם @yuval", "re re re rdg' @yuval", "tbh do @yuval"]
  for text in with_run {
    expect detector.run_at_cursor(text) == detector.find_runs(text)[0]
  }

  without_run = [
    "@dana",
    "@yuval",
    "tbh need @dana",
    "we need @yuval ",
    "tbh do\n@david",
    "tbh\n@yuval @יקךךם",
    "rdg' re re re @yuval",
  ]
  for text in without_run { expect detector.run_at_cursor(text) is none }
}

test "a mention gives the same runs as a number in its place" {
  detector = trained()
  words = ["tbh", "do", "re", "need", "יקךךם", "אם", "\n"]
  mention = each("@dana", "@david", "@דנה", "@josé", "@yuval", "\u{200f}@יקךךם")
  number = "5".repeat(mention.size)
  pairs = words.flat_map(a => words.map(b => "{a} {b}"))
  for before in pairs {
    for after in pairs {
      (text, twin) = ("{before} {mention} {after}", "{before} {number} {after}")
      expect detector.find_runs(text) == detector.find_runs(twin)
      expect detector.run_at_cursor(text) == detector.run_at_cursor(twin)
    }
  }
}
