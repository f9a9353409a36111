// Times the package on about ten million characters of the demo's words, in random order.

import random
import wronglayout { Conversion, Detector, KeyMap, Layout }

const english: Str = embed "../demo/english.txt"
const hebrew: Str = embed "../demo/hebrew.txt"

// One word in ten is in the wrong layout.
fn chatter(word_count: Int) -> Text {
  keys = KeyMap.english_hebrew()
  vocabularies = [english.words().list(), hebrew.words().list()]
  var rng = random.new(1), text = ""
  for _ in 0..word_count {
    layout = Layout.all[rng.below(2)]
    words = vocabularies[Int(layout)]
    word = words[rng.below(words.size)]
    if rng.chance(0.1) { text.add(keys.retype(word, layout)) } else { text.add(word) }
    text.push(' ')
  }

  text
}

// Random letters, which fill a table as fast as anything can.
fn noise(size: Int) -> Text {
  var rng = random.new(2), text = ""
  for _ in 0..size { text.push('a' + u8(rng.below(26))) }
  text
}

fn measure(title: Str, text: Str, work: fn() -> Int) {
  start = Clock.monotonic()
  answer = work()
  nanoseconds = (Clock.monotonic() - start).float_seconds() * 1e9 / F64(text.char_count())
  Console.print(
    "{title.pad_end(24)}{nanoseconds.to_fixed(1).pad_start(6)} ns a character ({answer})"
  )
}

fn main() {
  var detector = Detector.new(KeyMap.english_hebrew())
  prose = (english + hebrew).repeat(1300)
  measure("learn", prose, () => {
    detector.learn(prose)
    detector.to_bytes().size
  })

  text = chatter(2_000_000)
  measure("check", text, () => detector.check(text).size)
  measure("find runs", text, () => detector.find_runs(text).size)
  messages = text.words().list().chunks(200).map(words => words.join(" "))
  measure("learn sent messages", text, () => {
    var learner = copy detector
    for message in messages { learner.learn_sent(message) }
    learner.to_bytes().size
  })

  measure("press", text, () => {
    var flagged = 0
    for c in text.chars { flagged += Int(detector.press(c) is not none) }
    flagged
  })

  suggestions = detector.check(text)
  measure("convert and undo", text, () => {
    var edited = copy text
    Conversion.apply(edit edited, suggestions).undo(edit edited) catch e { panic("{e}") }
    Int(edited == text)
  })

  letters = noise(10_000_000)
  detector.protect("node.js")
  measure("check one huge word", letters, () => detector.check(letters).size)
  measure("learn noise", letters, () => {
    detector.learn(letters)
    detector.to_bytes().size
  })
}
