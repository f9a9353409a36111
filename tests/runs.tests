// Mistyped half sentences, which are found and converted as runs.

import wronglayout { Detector, KeyMap, Layout }
import ./helpers { offered, only_run, runs_in, trained, type_in }

test "a run takes in a word that doesn't win alone" {
  text = "do tbh kt nmkhj kv,jcr"
  detector = trained()
  run = only_run(detector, text)
  expect run.typed_in is :first and run.lead == 8913
  expect run.words.map(word => word.start) == [0, 3, 7, 10, 16]
  expect run.words.map(word => word.replacement).join(" ") == "גם אני לא מצליח להתחבר"
  expect run.words[0].scores.lead() == 141 and run.words[1..] == detector.check(text)
  expect offered(detector, text) == "אני לא מצליח להתחבר"
  expect runs_in(detector, "Dםמ,א  עם!") == ["Dםמ,א עם!"]
}

test "a run has to win by the margin as a whole, or else its flagged words stand alone" {
  var detector = trained()
  detector.margin = 124
  run = only_run(detector, "re rdg'")
  expect run.lead == 124 and run.words.map(word => word.scores.lead()) == [-313, 437]

  detector.margin = each(125, 400)
  expect runs_in(detector, "re rdg'") == ["rdg'"]
  expect runs_in(detector, "rdg' re re re rdg'") == ["rdg'", "rdg'"]
}

// Some word's lead is exactly at the limit, and another's is just under it.
test "a word joins a run if and only if its lead is at least -400, whatever the margin" {
  var detector = trained(), leads = Set<Int>()
  detector.margin = each(1, 400, 1000)
  letters = "abcdefghijklmnoprstuvxyz".char_list()
  for word in letters.flat_map(a => letters.flat_map(b => letters.map(c => "{a}{b}{c}"))) {
    detector.resume(word)
    lead = detector.scores()?.lead() else panic("the word has no scores")
    if lead < -410 or lead > -390 { continue }
    leads.add(lead)
    expect detector.find_runs("kfuko {word} kfuko").size == if lead >= -400 { 1 } else { 2 }
  }

  expect leads.has(-400) and leads.has(-401)
}

test "close calls that add up to the margin aren't a run without a flagged word" {
  expect runs_in(trained(), "do go") == []
  expect runs_in(trained(), each("", " \n", "5 - 6")) == []
  expect runs_in(Detector.new(KeyMap.english_hebrew()), "tbh kt") == []
}

test "close calls are left to the correct text beside them, if that's in their layout" {
  detector = trained()
  text = "we need to akuo to kfuko do it"
  expect runs_in(detector, text) == ["akuo to kfuko"]
  expect detector.find_runs(text)[0].words[0].start == 11

  expect runs_in(detector, "שלום to kfuko") == ["to kfuko"]
  expect runs_in(detector, "ה-API to kfuko") == ["to kfuko"]
  expect runs_in(detector, "jd anj kfuko!") == ["kfuko!"]
  expect runs_in(detector, "need 5 to kfuko do - need") == ["kfuko"]
  expect runs_in(detector, "need\nto kfuko do\nneed") == ["to kfuko do"]
}

test "a word with no letter is passed over, and a line's end or another layout ends a run" {
  detector = trained()
  text = "tbh 5 - do{each("\n", "\r", " \r\n ", " 5\n")}to zv"
  expect runs_in(detector, text) == ["tbh do", "to zv"]
  expect detector.find_runs(text).map(run => run.lead) == [2056, 2071]
  expect detector.find_runs("akuo יקךךם").map(run => run.typed_in) == [Layout.first, :second]
}

test "no other whitespace ends a line" {
  space = each("\t", "\u{b}", "\u{c}", "\u{85}", "\u{a0}", "\u{2028}")
  expect runs_in(trained(), "do{space}tbh") == ["do tbh"]
}

test "a word that has letters but no scores ends a run, and drops nothing from it" {
  expect runs_in(trained(), "tbh do {each("語", "בAWS")} to zv") == ["tbh do", "to zv"]
}

test "a word that's protected or held back is in no run" {
  var detector = trained()
  expect runs_in(detector, "guaho go zv?") == ["guaho go zv?"]
  detector.protect("go")
  expect runs_in(detector, "guaho go zv?") == ["guaho", "zv?"]
  expect runs_in(detector, "tbh do Q3 zv") == ["tbh", "zv"]
}

test "the run at the cursor has the last word with a letter on its line" {
  text = "hello\ntbh do 5 "
  run = trained().run_at_cursor(text) else panic("there's no run")
  expect run.words.map(word => word.original) == ["tbh", "do"]
  expect run.words.map(word => word.start) == [6, 10]
  expect trained().find_runs(text) == [run]
}

test "there's no run at the cursor if that word is in none, or the line has no such word" {
  text = each("tbh do hello", "tbh do\n", "", "tbh do\r5 ", "do go", "rdg' re")
  expect trained().run_at_cursor(text) is none
}

test "the run at the cursor is the text's last, even if its stretch has several" {
  text = each("rdg' re re re rdg'", "need do 5 tbh", "יקךךם do tbh", "need\ndo tbh")
  detector = trained()
  expect detector.run_at_cursor(text) is some(run) and detector.find_runs(text).last() == run
}

test "asking for runs changes nothing, not even the word being typed" {
  var detector = trained()
  _ = type_in(edit detector, "kfu")
  _ = detector.find_runs("do tbh hello")
  _ = detector.run_at_cursor("do tbh")
  expect type_in(edit detector, "ko ") == trained().check("kfuko")
  expect detector.to_bytes() == trained().to_bytes()
}
