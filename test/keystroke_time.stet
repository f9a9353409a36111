// Checks that a key takes no longer as the tables, the word, the text or the protected words grow.
//
// The claims count a key's lookups, but wouldn't see a new loop that goes round them. Each case
// here is a thousand times the usual size, so such a loop stands out even on a busy machine.

import wronglayout { Detector, KeyMap, SlotCount }

const most_slowdown = 10
const rounds = 15

fn trained(slots: SlotCount = 512) -> Detector {
  var detector = Detector.new(KeyMap.english_hebrew(), slots: slots)
  detector.learn("hello there, don't שלום לכולם")
  detector
}

// Returns how long it takes to type some keys after `earlier`, with a look at the scores for each.
fn time_to_type(edit detector: Detector, earlier: Str, keys: Str) -> Duration {
  start = Clock.monotonic()
  var scored = 0
  detector.resume(earlier)
  for c in keys.chars {
    _ = detector.press(c)
    scored += Int(detector.scores() is not none)
  }

  if 2 * scored < keys.char_count() { panic("most of the keys weren't scored") }
  Clock.monotonic() - start
}

// The best of many rounds is the one that other programs disturbed least.
fn best_time(take detector: Detector, earlier: Str, keys: Str) -> Duration {
  var best = 1h
  for _ in 0..rounds { best = min(best, time_to_type(edit detector, earlier, keys)) }
  best
}

fn main() -> u8 {
  // These take each route: plain, flagged, with punctuation, with a capital and with a vowel point.
  words = "hello akuo akuo-kfuko (don't) Hקךךם ש\u{5b8}לום ".repeat(120)
  one_word = "Hello,".repeat(words.char_count() / 6)
  var protective = trained(), usual = trained()
  for n in 0..10_000 { protective.protect("word{n}") }
  for n in 0..10 { usual.protect("word{n}") }
  var with_link = copy usual
  with_link.protect("example.com/?id=" + "x".repeat(4000))

  cases = [
    ("the largest tables", best_time(trained(524_288), "", words)),
    ("one long word", best_time(trained(), "", one_word)),
    ("a long text before the cursor", best_time(trained(), words.repeat(1000), words)),
    ("many protected words", best_time(protective, "", words)),
    ("a long protected word", best_time(with_link, "", "t,".repeat(words.char_count() / 2) + " ")),
  ]

  usual_time = best_time(usual, "", words)
  for (title, time) in cases { Console.print("{title}: {time}, against {usual_time}") }
  u8(cases.any(((_, time)) => time > usual_time * most_slowdown))
}
