# wronglayout

A Stet package that spots words typed in the wrong keyboard layout, such as `akuo` for שלום. It
learns three-letter sequences from text that you supply, and goes on learning as its user types.
It uses no files, network or clock.

## Start here

Add it to your program with `stet add PATH-TO-THIS-FOLDER local/wronglayout`, and then:

```stet
import local/wronglayout { Conversion, Detector, KeyMap }

fn main() {
  var detector = Detector.new(KeyMap.english_hebrew())
  detector.learn("hello everyone, and thanks for the help")  // Use a few pages, at least.
  detector.learn("שלום לכולם, ותודה על העזרה")
  detector.protect("kfuko")

  var text = "Akuo' kfuko יקךךםץ"
  conversion = Conversion.apply(edit text, detector.check(text))
  Console.print(text)  // שלום, kfuko hello.
  conversion.undo(edit text)
  Console.print(text)  // Akuo' kfuko יקךךםץ
}
```

demo/main.stet types messages key by key and converts them by runs. It has a page of each language
beside it to learn from:

    stet build demo/main.stet -o tmp/demo
    tmp/demo "do tbh kt nmkhj"

## In a chat program

`check` and `press` judge each word alone, so they leave the `do` (גם) in `do tbh kt nmkhj`. A *run*
is some neighboring words that are judged and converted together. NOTES.md has the rules for
finding them.

```stet
import local/wronglayout { Conversion, Detector, KeyMap }

const english: Str = embed "english.txt"
const hebrew: Str = embed "hebrew.txt"

fn main() {
  var detector = Detector.new(KeyMap.english_hebrew())
  detector.learn(english + hebrew)
  detector.learns_from_typing = false  // Or it would learn a mistyped "do" as English.

  // As the user types, you can still point out single words.
  var draft = ""
  for c in "do tbh kt nmkhj".chars {
    draft.push_char(c)
    if detector.press(c) is some(word) { Console.print("{word.replacement}?") }  // אני? לא?
  }

  // A hotkey converts the run at the cursor.
  if detector.run_at_cursor(draft) is some(run) {
    _ = Conversion.apply_runs(edit draft, [run])
    detector.resume(draft)
  }

  Console.print(draft)  // גם אני לא מצליח

  // A button converts all the runs, and one undo takes them back.
  draft.add("\nwe need to akuo to kfuko do it")
  conversion = Conversion.apply_runs(edit draft, detector.find_runs(draft))
  Console.print(conversion.replacement)  // שלום אם לכולם
  conversion.undo(edit draft)

  // What's sent is learned, apart from any runs that are still in it.
  detector.learn_sent(draft)
  detector.resume("")
}
```

**A run can take in a correct short word.** If the `to` in `akuo to kfuko` was meant as English, it
still becomes אם. So show a run before converting it, or offer the undo. A protected word is never
taken in. A run that's sent as typed isn't learned, so if the user says that it was right, give its
words to `learn`.

If the cursor is inside a word, the run at the cursor ends with just the start of that word, so
converting it fails with `TextChanged`. Give it the text up to the word's end instead.

## Mentions

A mention is a word whose first character is `@`, so `dana@acme.com` and `(@david)` aren't. Marks
that scoring passes over, such as an invisible direction mark, may come before the `@`.

A mention is never flagged, at any margin, so **a mistyped word that begins with `@` isn't caught.**
It keeps its scores, and is learned like any other word that isn't flagged.

Runs pass over it as they do a word with no letter. It doesn't cut a run short, adds nothing to its
lead and stays as typed, so `vhh @avi nv eurv?` becomes `היי @avi מה קורה?`. The run at the cursor is
found behind any mentions.

## Calls

| Call | What it does |
|-|-|
| `KeyMap.english_hebrew()` | US QWERTY as the `:first` layout, and standard Hebrew as the `:second`. |
| `KeyMap.new("qwe…", "йцу…")` | Any two layouts, key by key. Each may have up to 63 letters, and they can't share one. Capitals are implied, but list shifted punctuation too, as `:` for `Ж`. |
| `keys.retype(text, typed_in)` | What the same keys type in the other layout. |
| `Detector.new(keys, margin: 400, slots: 8192)` | A detector that knows nothing yet. `slots` is a power of two from 16 to 524,288. You can set `detector.margin` at any time. |
| `detector.learns_from_typing` | Whether `press` and `end_word` learn. It's on at first, can be set at any time, and is saved. |
| `learn(text)` | Learns all of a correct text, in either language or both. Also give it a suggestion's `replacement` if the user keeps that, or its `original` if they don't. |
| `learn_sent(message)` | Learns a sent message's words that are scored, have at most 40 characters and are in no run. It does so even if typing has already taught them. A message of more than 2,000 characters, counting whitespace, teaches nothing. |
| `protect(text)`, `unprotect(text)`, `is_protected(word)` | The words that are never flagged, and never in a run. |
| `check(text)` | Returns a `Suggestion` for each word to convert, with its `start` in bytes, `original`, `replacement` and `scores`. It learns nothing. |
| `find_runs(text)` | Returns the text's runs, in order. A `Run` has its layout as `typed_in`, its `lead`, and its `words` as suggestions. It learns nothing. |
| `run_at_cursor(before_cursor)` | The one of that text's runs that has the last word with a letter on the cursor's line, not counting mentions. There may be none. It changes nothing. |
| `press(c)` | Takes a typed character. At whitespace it returns the word's suggestion, or else learns the word if typing teaches. |
| `end_word()` | The same for a word with no whitespace after it, as when a message is sent. Any further keys go on with that word, until whitespace or `resume`. |
| `scores()` | Both readings' costs for the word so far. `lead()` is how much the other one wins by. |
| `resume(before_cursor)` | Call this after a backspace, a click, a paste, a conversion, an undo or loading, and with `""` for a new message. |
| `Conversion.apply(edit text, suggestions)` | Converts some or all of the suggestions. They may be in any order, and may repeat. If two overlap otherwise, as two detectors' can, it fails with `TextChanged` at the start of the later one. |
| `Conversion.apply_runs(edit text, runs)` | The same for some or all of a text's runs. |
| `conversion.undo(edit text)` | Puts the original back. All three fail with `TextChanged` if their words have changed or moved, unless the same words have taken their place. |
| `to_bytes()`, `Detector.from_bytes(bytes)` | Saves and loads a detector. The bytes show fragments of what was typed, so keep them private, and never pass a password to `press`, `resume` or `learn_sent`. |

**Only give `learn` real prose.** It learns its text whole, with no limit on that or on a word. So a
hex dump, a log or some base64 can wipe what was learned, and have correct words flagged.

Scores and margins are in points, and each 100 means twice as likely. So the default margin asks
for a reading that's 16 times as likely as what was typed.

## How well it works

With only the demo's 4 KB of English and 6 KB of Hebrew, and tried on software messages and a
license, it caught 87% to 93% of mistyped words, and flagged up to 1% of correct ones. After 55,000
words drawn from those messages had been typed, that was 96% and 0.4%. A word that's natural in
both layouts, such as `do` (גם) or `bang` (נשמע), is usually not flagged.

A conversion that would leave no letter is only suggested if every letter becomes a period or a
comma. So `Q3` and `www` are left alone at any margin, and `ץץץ` is mended to `...`, but a mistyped
`;)` isn't.

Shift types Latin capitals in the Hebrew layout too. So a word whose first letter is a capital may
have more of that layout's, and `GןאHונ` is mended to `GitHub`. A word that starts with a Hebrew
letter and has a Latin capital later isn't scored. That leaves `ה-API` and `בAWS` alone, but
`ןPיםמק` (iPhone) is never caught.

Punctuation sets off a protected word within a longer one, even where its key is a letter in the
other layout. So protecting `API` covers `API,SDK`, but protecting `R` also hides `hu,r` (יותר).

A vowel or tone mark that a layout lists is a letter in protecting, as it is in scoring. So in Thai,
protecting `กิน` doesn't cover `กัน`, and protecting `ก` covers neither. Other marks are passed over,
so protecting `שלום` covers `שָׁלוֹם`. **Older versions saved protected words without their listed marks,
so protect such words again after loading an older save.** That has `กน` in place of `กิน`, until you
unprotect it.

Each layout has a hash table whose 32-bit slots hold three 6-bit letters and a 14-bit count. A
lookup probes two buckets of eight slots. When both are full, or a count is, every count is halved
and those that reach zero give up their slots.

## Speed and size

With English and Hebrew and the default settings, a detector takes 80 KB: 32 KB for each table, and
the rest mostly for running totals. 200 protected words add 36 KB. Learning a long text borrows
another 220 KB until it's done. All detectors share the built-in key map, but any other is copied.

bench/team.stet times a team of 50, who each learn 1 MB of prose and then send 20,000 messages.
That's 78 million keys, and 1,000 saves and loads. On one core of a shared server, its best runs
took 2.3 s when each person sent 1,000 messages at a turn. They took 3.2 s when the turn passed
after every message, which depends more on the processor's cache and varies by a factor of two.
Those were measured before some fixes that added about 8%.

    stet build bench/team.stet -o tmp/team
    tmp/team 1000

On ten million characters, bench/main.stet measured about 2 ns a character to learn prose, 27 ns to
learn random letters, 17 ns to check, and 20 ns to type with learning. Finding runs takes about
a fifth longer than checking, and learning sent messages two or three times as long.

## What's proved

A word is *flagged* if `check` would suggest it, and a *trigram* is a sequence of three letters.

**Suggestions**
- `check` suggests a word of the text if and only if its other reading wins by the margin, it isn't
  protected or a mention, and converting it leaves a letter or makes each letter a period or a
  comma. `press` and `end_word` do the same for the word before the cursor, as far as they've been
  told of it.
- A suggestion has that word's own place, characters and scores, and its replacement is the word
  retyped key for key.
- Once some of each language has been learned, a word is scored as typed in a layout if and only if
  it has a letter of that layout and no other letters. The exception is that a word whose first
  letter is a capital of the other layout may have any number of those capitals.
- A word has the same scores whether it's typed, resumed or checked, even if the detector learns
  partway through it.
- No call changes the margin, the key map or whether typing teaches. Only `learn`, `learn_sent` and
  the end of a word that isn't flagged change the counts, and the last only while typing teaches.
- Only tested: how a score is worked out from the counts, which characters are a layout's letters
  and capitals, which marks are passed over, and which character a key types. So it's also only
  tested that mistyped words are the ones that win, and that the other layout's capitals stay as
  they are.

**Runs**
- A run from `find_runs` or `run_at_cursor` has a flagged word. Its lead is the sum of its words',
  and is at least the margin.
- Its words are words of the text, typed in its layout, with their own places, scores and
  replacements. None is protected, is held back for leaving no letter, or has a lead under -400.
- `find_runs` puts every flagged word in a run. Its runs and their words are in order, and no word
  is there twice.
- Converting a run changes only its own words. No run has any byte of a mention, and nor does any
  suggestion from `check`, so a mention stays as typed.
- `learn_sent` learns just the words that are scored, have at most 40 characters and are in none of
  the message's runs, once each and in order. It picks them all before it learns any. If the message
  has more than 2,000 characters, it learns none.
- Only tested: that no one message makes a detector forget anything, if it has tables of the default
  size and has only learned the demo's pages.
- Only tested: which unflagged words a run takes in, that it keeps to one line, that it goes on past
  a mention, and that the rules for mentions change nothing in a text that has none.
- Only tested: that `run_at_cursor` finds a run when there is one, and that it's the same run that
  `find_runs` gives.
- Time is only tested: test/run_time.stet fails if a text that's 200 times as long takes ten times as
  long for each word, or if a long document makes the run at the cursor ten times slower.

**Protection**
- `protect` protects each word that it's given, and no word loses its protection by that.
- Protection outlasts learning and typing. Saving and loading keep the same protected words.
- `unprotect` only affects words that the same text would protect.
- Only tested: that `unprotect` takes back one `protect` exactly, so that unprotecting `C#` leaves
  `C++` protected. Which differences of case, marks and outer punctuation are ignored is only tested
  too, as is where a longer word's parts are.

**Converting and undoing**
- A conversion puts each replacement in place of its word, and changes nothing before, between or
  after them. It succeeds if and only if each word is still in its place with nothing joined to it,
  and no two suggestions overlap without being repeats. So what `check` or `find_runs` has just
  returned can always be converted. Which place a failure gives is only tested.
- Undoing a conversion succeeds and restores every byte, even if more was typed at the end, unless
  that added a letter, a digit or a visible mark, such as a vowel or an accent, to a converted word.
- After any other edit, an undo only replaces the converted stretch. That has to be in its place and
  unchanged, with nothing joined to its start, and none of those joined to its end. Which characters
  they are is only tested.
- Neither panics, whatever it's given, and neither changes anything if it fails.
- Neither can tell if the same words from elsewhere in the text have slid into that place.
  Converting one word moves those after it, so ask for new suggestions before you convert another.

**The tables**
- A lookup finds a trigram's count. If there's room, counting a trigram adds one to that and changes
  no other count.
- If there isn't, every count is first halved, just as many times as it takes. That always ends, and
  a table's size never changes.
- A detector that's saved and then loads has the same settings, listed keys and counts.
- Only tested: that learning a text or a word counts each of its trigrams once, including by the
  faster way that's used for a long text. It's also only tested that saved bytes do load, and that
  damaged ones are refused.

**The work for a key**
- A key within a word makes at most four lookups, and doesn't score the word's earlier keys again.
  Updating or reading the scores always ends, and allocates nothing. Storing the character may.
- Whitespace doesn't score its word again, and `end_word` only does so for one of at most 40
  characters that it has just learned. Neither goes through a whole table unless it has to halve it.
- These proofs count calls, and time is only tested: test/keystroke_time.stet fails if a key gets ten
  times slower with the largest tables, a very long word or text, or many or long protected words.
  `resume` does score its whole last word. A word that wins is also looked up among the protected
  ones, once for each of its parts and each length that they have.

Apart from converting and undoing, the proofs cover calls that return, and it's only tested that none
panics. A call does panic if `margin` or `slots` is out of range.

`stet prove --list-claims` prints the claims. tests/comparing.tests gives the same calls to the
detector and to a plain version of it, and expects the same scores, suggestions, runs and saved bytes
from both. test/importing.sh checks that a program which relies on the claims can be released.
