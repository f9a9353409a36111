// Checks that work on runs takes time in proportion to the text, and that a long document doesn't
// slow the run at the cursor.

import wronglayout { Conversion, Detector, KeyMap }
import ./timing { best_time }

const english: Str = embed "../demo/english.txt"
const hebrew: Str = embed "../demo/hebrew.txt"

const most_slowdown = 10
const growth = 200
const rounds = 5

// Makes each call whose time may grow with the text. The long texts are all too long to teach, so
// for `learn_sent` this only checks how quickly it turns one away. bench/main.stet times learning.
fn time_to_mend(detector: Detector, typed: Str) -> Duration {
  best_time(rounds, () => {
    var text: Text = typed, sender = copy detector
    runs = detector.find_runs(text)
    if detector.run_at_cursor(text) != runs.last() { panic("the cursor's run isn't the last") }
    Conversion.apply_runs(edit text, runs).undo(edit text) catch e { panic("{e}") }
    sender.learn_sent(text)
  })
}

fn time_at_cursor(detector: Detector, before_cursor: Str) -> Duration {
  best_time(rounds, () => {
    for _ in 0..300 {
      if detector.run_at_cursor(before_cursor) is none { panic("there's no run at the cursor") }
    }
  })
}

fn is_within(title: Str, time: Duration, expected: Duration) -> Bool {
  Console.print("{title}: {time}, against {expected}")
  time <= expected * most_slowdown
}

// Each of these is repeated to make a text.
const pieces: List<(Text, Text)> = [
  ("correct text with runs in it", "we need to akuo to kfuko "),
  ("one long run", "do tbh kt "),
  ("one long stretch of many runs", "rdg' re re "),
  ("one long stretch of close calls", "do go "),
  ("a change of layout at each word", "akuo יקךךם "),
  ("many lines", "tbh do\n"),
  ("words with no letter", "5 - "),
  ("mentions that are passed over", "@dana @david "),
  ("mentions that win alone", "@yuval "),
  ("mentions of each layout in turn", "@yuval @יקךךם "),
  ("mentions behind marks", "\u{2068}@yuval\u{2069} "),
  ("one long word", "akuo,"),
]

// Each of these comes between a long run and the cursor's own.
const barriers: List<(Text, Text)> = [
  ("a line's end", "\n"),
  ("a correct word", "need "),
  ("a word of the other layout", "יקךךם "),
  ("a word with no scores", "בAWS "),
]

fn main() -> u8 {
  var detector = Detector.new(KeyMap.english_hebrew()), passed = true
  detector.learn(english + hebrew)
  detector.protect("node.js")

  for (title, piece) in pieces {
    usual_time = time_to_mend(detector, piece.repeat(300) + " tbh")
    time = time_to_mend(detector, piece.repeat(300 * growth) + " tbh")
    if not is_within(title, time, usual_time * growth) { passed = false }
  }

  for mentions in ["@dana @david ", "@יקךךם ", "@yuval @יקךךם "] {
    usual_time = time_at_cursor(detector, "do tbh " + mentions.repeat(3))
    time = time_at_cursor(detector, "do tbh " + mentions.repeat(3 * growth))
    if not is_within("the cursor, after many {mentions}", time, usual_time * growth) {
      passed = false
    }
  }

  for (title, barrier) in barriers {
    last_words = barrier + "do 5 tbh "
    usual_time = time_at_cursor(detector, last_words)
    time = time_at_cursor(detector, "tbh kt ".repeat(20_000) + last_words)
    if not is_within("the cursor, after {title}", time, usual_time) { passed = false }
  }

  u8(not passed)
}
