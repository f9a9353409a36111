// Learning from messages that have been sent.

import random
import wronglayout { Detector, KeyMap }
import ./helpers { expect_to_have_learned, offered, runs_in, saved_by, trained, type_in }

fn expect_to_teach(detector: Detector, message: Str, learned: Str) {
  var sender = copy detector
  sender.learn_sent(message)
  expect_to_have_learned(detector, sender, learned)
}

test "a sent message teaches its scored words that are in no run, whatever the setting" {
  var detector = trained()
  detector.learns_from_typing = each(true, false)
  expect_to_teach(detector, "re rdg' tbh cuse\nsee you at 5 בAWS", "see you at")
}

test "a word is left out where it's in a run, and learned where it isn't" {
  expect_to_teach(trained(), "we need to akuo to kfuko do it", "we need to do it")
}

test "a word that's protected or held back is learned" {
  var detector = trained()
  detector.protect("kfuko")
  expect_to_teach(detector, "tbh kfuko Q3 zv", "kfuko Q3")
}

test "a mention is learned like any other word that's in no run" {
  expect_to_teach(trained(), "@dana do tbh", "@dana")
  expect_to_teach(trained(), "tbh @avi @josé @yuval @דנה do", "@avi @yuval @דנה")
}

test "a word that typing has taught is learned again when it's sent" {
  var detector = trained()
  _ = type_in(edit detector, "hello ")
  detector.learn_sent("hello")
  expect_to_have_learned(trained(), detector, "hello hello")
}

test "a word of up to 40 characters is learned, however many bytes it has" {
  longest = each("there".repeat(8), "שלום".repeat(10))
  expect_to_teach(trained(), "{longest}. {longest}", longest)
}

test "a mark that's passed over still counts toward a word's 40 characters" {
  expect_to_teach(trained(), "שלום" + "\u{5b8}".repeat(36), "שלום")
  expect_to_teach(trained(), "שלום" + "\u{5b8}".repeat(37), "")
}

test "a message of up to 2,000 characters teaches, however many bytes it has" {
  longest = "שלום ".repeat(400)
  expect_to_teach(trained(), longest, longest)
  expect_to_teach(trained(), "{longest} ", "")
}

test "a long paste teaches nothing" {
  lines = List.filled_by(2000, n => "{(16 * n).hex(8)}: ffffffff ffffffff ffffffff ffffffff\n")
  var detector = trained()
  detector.learn_sent(lines.join(""))
  expect runs_in(detector, "just in case") == []
  expect offered(detector, "יקךךם איקרק") == "hello there"
  expect detector.to_bytes() == trained().to_bytes()
}

// Up to 130 KB of a few words over and over, which overflow a count, or of many, which fill a
// table.
fn any_paste(seed: u32) -> Text {
  var rng = random.new(seed), paste = ""
  keys = ["f", "0123456789abcdef", "abcdefghijklmnopqrstuvwxyz", "ח", "אבגדהוזחטיכלמנסעפצקרשת"]
  letters = keys[rng.below(keys.size)].char_list()
  words = List.filled_by(1 << rng.below(12), _ => {
    Text.from_chars(List.filled_by(rng.between(1, 40), _ => letters[rng.below(letters.size)]))
  })

  size = 1 << rng.between(9, 17)
  while paste.size < size { paste.add("{words[rng.below(words.size)]} ") }
  paste
}

test "no one message makes a lightly trained detector forget anything" (seed: u32) {
  var detector = trained()
  before = saved_by(detector)
  detector.learn_sent(any_paste(seed))
  for side, after in saved_by(detector).layouts {
    // A slot has its trigram's letters above a count of 14 bits.
    for at, slot in before.layouts[side].slots {
      if slot != 0 {
        expect after.slots[at] >> 14 == slot >> 14 and after.slots[at] >= slot
      }
    }
  }
}

test "checking and runs have no limit on a text's length" {
  text = "tbh do\n".repeat(400)
  expect trained().check(text).size == 400 and trained().find_runs(text).size == 400
}

test "runs are found before anything is learned" {
  correct = "do need ".repeat(30)
  expect_to_teach(trained(), "{correct}\ndo tbh", correct)
}

test "nothing is learned while a language is unknown" {
  var detector = Detector.new(KeyMap.english_hebrew())
  detector.learn(each("", "hello"))
  expect_to_teach(detector, "hello שלום hello", "")
}

test "the word being typed goes on, and is scored by the new counts" {
  var detector = trained()
  _ = type_in(edit detector, "kfu")
  detector.learn_sent("לכולם")
  expect type_in(edit detector, "ko ") == detector.check("kfuko")
  expect detector.check("kfuko") != trained().check("kfuko")
}
