import wronglayout { Detector, KeyMap }
import ./helpers { offered, saved_by, trained, trained_in_thai }

test "a protected word isn't flagged, however it's dressed" {
  word = each("akuo", "Akuo", "akuo!", "akuo/", "(akuo)", "\"akuo\"", "akuo-kfuko", "ak\u{200f}uo")
  var detector = trained()
  detector.margin = 1
  expect detector.check(word).size == 1
  detector.protect(each("akuo", "AKUO", " akuo, "))
  expect detector.check(word).is_empty()
}

test "protecting a word leaves other words alone" {
  var detector = trained()
  detector.protect("akuo")
  expect offered(detector, "akuo uakuo kfuko") == "ושלום לכולם"
}

test "a protected word may have punctuation inside it" {
  var detector = trained()
  detector.protect("node.js צה\"ל")
  expect detector.is_protected(each("Node.js", "deno/node.js's", "צה\"ל,"))
  expect ["node", "js", "node.json", "node-js"].all(word => not detector.is_protected(word))
}

test "punctuation sets off a protected word, even if its key is a letter in the other layout" {
  var detector = trained()
  expect offered(detector, "hu,r") == "יותר"
  detector.protect("R")
  expect offered(detector, "hu,r") == ""
}

test "a digit of any script is part of a word" {
  var detector = trained()
  detector.protect("mp")
  expect not detector.is_protected(each("mp3", "mp\u{663}"))
}

test "a word that's protected in two ways stays so until it has lost both" {
  (first, second) = each(("akuo", "akuo-kfuko"), ("akuo-kfuko", "akuo"), ("akuo", "kfuko"))
  var detector = trained()
  detector.protect("{first} {second}")
  detector.unprotect(first)
  expect offered(detector, "akuo-kfuko") == ""
  detector.unprotect(second)
  expect offered(detector, "akuo-kfuko") == "שלום-לכולם"
}

test "unprotecting one word of a phrase keeps the other" {
  var detector = trained()
  detector.protect("akuo kfuko")
  expect offered(detector, "akuo kfuko") == ""
  detector.unprotect("Akuo!")
  expect offered(detector, "akuo kfuko") == "שלום"
}

test "unprotecting a word keeps another that has the same letters" {
  (kept, dropped) = each(("@akuo", "#akuo"), ("C++", "C#"), ("C", "C#"), (".NET", "net"))
  var detector = trained()
  detector.protect("{kept} {dropped}")
  detector.unprotect(dropped)
  expect offered(detector, kept) == "" and detector.is_protected(kept)
}

test "unprotecting a word keeps another that only differs in a listed mark" {
  var detector = trained_in_thai()
  detector.protect("กิน กัน")
  detector.unprotect("กัน")
  if each(false, true) { detector = Detector.from_bytes(detector.to_bytes()) }
  expect detector.is_protected("กิน") and not detector.is_protected("กัน")
}

test "a listed mark tells protected words apart, and sets off no part of a longer one" {
  var detector = trained_in_thai()
  detector.protect("นี้ ... ก")
  expect offered(detector, "\u{e31}นี นื \u{e34}\u{e31}") == "you on by"
  expect detector.is_protected(each("(นี้)", "นี้/กัน"))
  expect not detector.is_protected(each("นี", "วันนี้", "กิน"))
}

test "a mark that no layout lists is passed over" {
  var detector = trained()
  detector.protect("שלום")
  expect detector.is_protected("שָׁלוֹם")
}

test "a word that an older version saved without its listed marks can be protected again" {
  var saved = saved_by(trained_in_thai())
  saved.protected = ["กน"]  // It was given "กิน".
  var detector = Detector.from_bytes(saved.encode())
  expect detector.is_protected("กน") and not detector.is_protected("กิน")
  detector.protect("กิน")
  detector.unprotect("กน")
  expect detector.is_protected("กิน") and not detector.is_protected("กน")
}

test "protection outlasts any amount of learning" {
  var detector = trained()
  detector.protect("akuo")
  detector.learn("שלום ".repeat(40_000))
  expect offered(detector, "akuo") == ""
}

test "protecting what was flagged leaves nothing to flag" (text: Text) {
  var detector = trained()
  detector.margin = 1
  typed = "{text} {text}akuo יקךךם{text} ,usv"
  for suggestion in detector.check(typed) { detector.protect(suggestion.original) }
  expect detector.check(typed).is_empty()
}

table Name | word: Str {
  bare     | "c"
  plus     | "c++"
  sharp    | "c#"
  dotted   | ".c"
  option   | "-c"
  handle   | "@c"
}

table Setting | before: Str | after: Str {
  alone       | ""          | ""
  asked       | ""          | "?!"
  quoted      | "“"         | "”,"
  aside       | "(\u{200f}" | ")."
}

type Change = protect(Name, Setting) | unprotect(Name, Setting) | reload

fn Setting.around(self, name: Name) -> Text { "{@before}{name.word}{@after}" }

test "a word stays protected until that very word is unprotected" (changes: List<Change>) {
  var detector = Detector.new(KeyMap.english_hebrew(), slots: 16), kept = Set<Name>()
  for change in changes {
    match change {
      :protect(name, setting) => {
        detector.protect(setting.around(name).upper_ascii())
        kept.add(name)
      }
      :unprotect(name, setting) => {
        detector.unprotect(setting.around(name))
        kept.swap_remove(name)
      }
      :reload => detector = Detector.from_bytes(detector.to_bytes())
    }

    // They have the same letters, so any one of them covers the rest.
    expect Name.all.all(name => detector.is_protected(name.word) != kept.is_empty())
  }
}

// Each layout lists just its letters. The last has one that's both a mark and invisible.
table Script | letters: Str {
  hebrew     | "שלם"
  pointed    | "שלם\u{5b8}"
  thai       | "กน\u{e31}\u{e34}\u{e49}"
  devanagari | "कर\u{93e}\u{947}\u{94d}"
  mongolian  | "\u{1820}\u{1828}\u{180b}"
}

// Every word of up to three letters.
fn Script.words(self) -> List<Text> {
  ones = @letters.char_list().map(c => "{c}")
  twos = ones.flat_map(a => ones.map(b => a + b))
  ones + twos + twos.flat_map(ab => ones.map(c => ab + c))
}

test "protecting or unprotecting a word never affects one that has other letters" {
  script = each(Script.all)
  keys = KeyMap.new("abcde"[..script.letters.char_count()], script.letters)
  words = script.words()
  var few = Detector.new(keys, slots: 16), most = copy few
  most.protect("... {words.join(" ")}")
  for word in words {
    // No layout here lists this accent or this direction mark.
    dressed = "\u{200f}({word}\u{301}),"
    few.protect(dressed)
    most.unprotect(dressed)
    expect words.filter(other => few.is_protected(other)) == [word]
    expect words.filter(other => not most.is_protected(other)) == [word]
    few.unprotect(word)
    most.protect(word)
  }
}
