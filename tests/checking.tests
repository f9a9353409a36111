import wronglayout { Detector, KeyMap, Layout }
import ./helpers { offered, russian_keys, trained }

fn replacements(text: Str) -> Text { offered(trained(), text) }

test replacements {
  "akuo"                      => "שלום"
  "thanks ,usv/ תודה"         => "תודה."
  "Hקךךםת 'םרךג!"             => "Hello, world!"
  "Hello, world! שלום, עולם." => ""
  "ה-API של ב-Windows"        => ""
  "... 3.14 :) -> ;"          => ""
  " \n "                      => ""
}

test "a suggestion says where its word is" {
  [suggestion] = trained().check("שלום\u{a0}\n akuo ") else panic("expected one suggestion")
  expect (suggestion.start, suggestion.original) == (12, "akuo")
  expect suggestion.scores.typed_in == :first
}

test "winning by exactly the margin is enough, and one point less isn't" {
  var detector = trained()
  detector.margin = detector.check("akuo")[0].scores.lead()
  expect offered(detector, "akuo") == "שלום"
  detector.margin += 1
  expect offered(detector, "akuo") == ""
  detector.margin = Int.max_value()
  expect offered(detector, "akuo") == ""
}

test "a tie is never suggested" {
  var detector = Detector.new(KeyMap.english_hebrew(), margin: 1)
  detector.learn("go עם")
  expect offered(detector, "go עם") == ""
}

test "another pair of layouts works the same way" {
  var detector = Detector.new(russian_keys(), slots: 256)
  detector.learn("Hello, how are you today? Привет, как у тебя дела?")
  expect offered(detector, "Ghbdtn/ hello привет Руддщ") == "Привет. Hello"
}

test "a layout may be listed in capitals, as its keys are printed" {
  keys = KeyMap.new("QWERTYUIOPASDFGHJKL;'ZXCVBNM,./", "/'קראטוןםפשדגכעיחלךף,זסבהנמצתץ.")
  var detector = Detector.new(keys)
  detector.learn(helpers.english + helpers.hebrew)
  expect offered(detector, "akuo jazz יקךךם") == "שלום hello"
}

// Neither passage is in the training text.
const unseen = [
  "Scientists studying the northern lakes noticed that several species of birds had begun "
    + "arriving weeks earlier than expected, perhaps because warmer winters melt the ice sooner. "
    + "Local farmers describe similar changes among their apple orchards and vegetable gardens.",
  "מדענים שחוקרים את האגמים בצפון הבחינו שכמה מינים של ציפורים מגיעים שבועות מוקדם מהצפוי, "
    + "כנראה משום שהחורפים החמים ממיסים את הקרח. חקלאים מקומיים מתארים שינויים דומים במטעי "
    + "התפוחים ובגינות הירק שלהם.",
]

test "new prose is left alone, and nine in ten of its words are caught when mistyped" {
  layout = each(Layout.all)
  text = unseen[Int(layout)]
  detector = trained()
  expect offered(detector, text) == ""

  mistyped = KeyMap.english_hebrew().retype(text.lower_ascii(), layout)
  expect 10 * detector.check(mistyped).size >= 9 * text.words().count()
}
