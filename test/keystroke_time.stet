// Checks that a key takes no longer as the tables, the word, the text or the protected words grow.
//
// The claims count a key's lookups, but wouldn't see a new loop that goes round them. Each case
// here is a thousand times the usual size, so such a loop stands out even on a busy machine.

import wronglayout { Detector, KeyMap, SlotCount }
import ./timing { best_time }

const most_slowdown = 10
const rounds = 15

fn trained(slots: SlotCount = 512) -> Detector {
  var detector = Detector.new(KeyMap.english_hebrew(), slots: slots)
  detector.learn("hello there, don't שלום לכולם")
  detector
}

// Returns how long it takes to type some keys after `earlier`, with a look at the scores for each.
fn time_to_type(take detector: Detector, earlier: Str, keys: Str) -> Duration {
  key_count = keys.char_count()
  best_time(rounds, () => {
    var scored = 0
    detector.resume(earlier)
    for c in keys.chars {
      _ = detector.press(c)
      scored += Int(detector.scores() is not none)
    }

    if 2 * scored < key_count { panic("most of the keys weren't scored") }
  })
}

fn protecting(take detector: Detector, count: Size, also: Str = "") -> Detector {
  for n in 0..count { detector.protect("word{n}") }
  detector.protect(also)
  detector
}

data Typing { title: Text, earlier: Text = "", keys: Text }

// Times each kind of typing on each kind of detector, since a cost may take both to show.
fn main() -> u8 {
  // These take each route: plain, flagged, held back, and with punctuation, capitals or a point.
  words = "hello akuo www akuo-kfuko (don't) Hקךךם GןאHונ ש\u{5b8}לום ".repeat(120)
  size = words.char_count()
  marks = "\u{200f}".repeat(size / 3)
  typings = [
    Typing { title: "short words", keys: words },
    Typing { title: "a long text before the cursor", earlier: words.repeat(1000), keys: words },
    Typing { title: "one long word", keys: "Hello,".repeat(size / 6) + " " },
    Typing { title: "one long mistyped word", keys: "akuo".repeat(size / 4) + " " },
    Typing { title: "one long word that's held back", keys: "w".repeat(size) + " " },
    Typing { title: "a mistyped word of many parts", keys: "akuo,".repeat(size / 5) + " " },
    Typing {
      title: "a mention after many marks",
      keys: marks + "@" + "akuo".repeat(size / 6) + " ",
    },
    Typing { title: "a word of one-letter parts", keys: "t,".repeat(size / 2) + " " },
  ]

  detectors = [
    ("the largest tables", protecting(trained(524_288), 10)),
    ("many protected words", protecting(trained(), 10_000)),
    ("a long protected word", protecting(trained(), 10, "x".repeat(3999))),
    ("a protected word of many parts", protecting(trained(), 10, "akuo,".repeat(799) + "link")),
  ]

  usual_time = time_to_type(protecting(trained(), 10), "", words)
  var slowest = 0s
  for (title, detector) in detectors {
    for typing in typings {
      time = time_to_type(copy detector, typing.earlier, typing.keys)
      Console.print("{typing.title}, with {title}: {time}, against {usual_time}")
      slowest = max(slowest, time)
    }
  }

  u8(slowest > usual_time * most_slowdown)
}
