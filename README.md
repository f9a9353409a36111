# wronglayout

People who switch between two keyboard layouts often type half a sentence in the wrong one, and get
`akuo` where they meant שלום. This Stet package finds such words, converts them, and can undo that
exactly. It's meant for a chat program or an editor to import.

It learns three-letter sequences from text that you supply, and goes on learning from its user.
English and Hebrew are built in, and you can give it another pair of layouts. It uses no files,
network or clock.

## Mend a half sentence, and undo that

Make a program, and add this package to it:

    stet new mender tool empty
    cd mender
    stet add PATH-TO-THIS-FOLDER local/wronglayout

Put this in src/main.stet:

```stet
import local/wronglayout { Conversion, Detector, KeyMap }

fn main() {
  // A real program should learn at least a few pages of each language.
  var detector = Detector.new(KeyMap.english_hebrew())
  detector.learn("the server is slow again, and we need to restart it")
  detector.learn("אני לא מצליח להתחבר, וגם היא לא. גם אתה לא מצליח?")

  var text = "the server is slow, do tbh kt nmkhj"
  conversion = Conversion.apply_runs(edit text, detector.find_runs(text))
  Console.print(text)

  conversion.undo(edit text)
  Console.print(text)
}
```

Then `stet run src/main.stet` prints:

```text
the server is slow, גם אני לא מצליח
the server is slow, do tbh kt nmkhj
```

To try your own sentences on a detector that has learned a page of each language, build the demo in
this package's folder:

    stet build demo/main.stet -o tmp/demo
    tmp/demo "do tbh kt nmkhj"

## How it decides

Each word has two *readings*: as it was typed, and as its keys would have typed it in the other
layout. Both are scored in points, and each 100 means twice as likely. A word's *lead* is how much
its other reading wins by. The word is *flagged* if that's at least the *margin*, unless you've
protected it or one of the limits below applies. The default margin of 400 asks for a reading that's
16 times as likely as what was typed.

A short word such as `do` (גם) seldom wins alone. So neighboring words are judged and converted
together, as a *run*. NOTES.md has the rules for finding one.

A *mention* is a word whose first character is `@`, so `dana@acme.com` and `(@david)` aren't
mentions. Marks that scoring passes over, such as an invisible direction mark, may come before the
`@`. A mention is never flagged, but it keeps its scores and is learned like any other word. It
stays as typed and doesn't cut a run short, so `vhh @avi nv eurv?` becomes `היי @avi מה קורה?`.

A sequence of three letters is a *trigram*. Each layout counts its trigrams in a hash table, whose
32-bit slots hold three 6-bit letters and a 14-bit count. A lookup probes two buckets of eight
slots. When both are full, or a count is, every count is halved, and those that reach zero give up
their slots.

With only the demo's 4 KB of English and 6 KB of Hebrew, and tried on software messages and a
license, it caught 87% to 93% of mistyped words, and flagged up to 1% of correct ones. After 55,000
words drawn from those messages had been typed, that was 96% and 0.4%.

## In a chat program

1. Set `detector.learns_from_typing = false`, or typing will teach a mistyped `do` as English.
2. Give each typed character to `press`, which returns a suggestion when a flagged word ends.
3. Have a hotkey convert what `run_at_cursor` returns, or a button convert all that `find_runs`
   does. Show a run before converting it, or offer the undo.
4. Call `resume` after any other change to the text or the cursor, including a conversion.
5. Give each message to `learn_sent` as it's sent. A run that's sent as typed isn't learned, so if
   the user says that it was right, give its words to `learn`.

## Calls

| Call | What it does |
|-|-|
| `KeyMap.english_hebrew()` | US QWERTY as the `:first` layout, and standard Hebrew as the `:second`. |
| `KeyMap.new("qwe…", "йцу…")` | Any two layouts, key by key. Capitals are implied, but list shifted punctuation too, as `:` for `Ж`. |
| `keys.retype(text, typed_in)` | What the same keys type in the other layout. |
| `Detector.new(keys, margin: 400, slots: 8192)` | A detector that knows nothing yet. Each layout's table has `slots` slots. You can set `detector.margin` at any time. |
| `detector.learns_from_typing` | Whether `press` and `end_word` learn. It's on at first, can be set at any time, and is saved. |
| `learn(text)` | Learns all of a correct text, in either language or both. Also give it a suggestion's `replacement` if the user keeps that, or its `original` if they don't. |
| `learn_sent(message)` | Learns a sent message's words that are scored and in no run, within the limits below. It does so even if typing has already taught them. |
| `protect(text)`, `unprotect(text)`, `is_protected(word)` | The words that are never flagged, and never in a run. |
| `check(text)` | Returns a `Suggestion` for each word to convert, with its `start` in bytes, `original`, `replacement` and `scores`. It learns nothing. |
| `find_runs(text)` | Returns the text's runs, in order. A `Run` has its layout as `typed_in`, its `lead`, and its `words` as suggestions. It learns nothing. |
| `run_at_cursor(before_cursor)` | The one of that text's runs that has the last word with a letter on the cursor's line, not counting mentions. There may be none. It changes nothing. |
| `press(c)` | Takes a typed character. At whitespace it returns the word's suggestion, or else learns the word if typing teaches. |
| `end_word()` | The same for a word with no whitespace after it, as when a message is sent. Any further keys go on with that word, until whitespace or `resume`. |
| `scores()` | Both readings' costs for the word so far. `lead()` is how much the other one wins by. |
| `resume(before_cursor)` | Call this after a backspace, a click, a paste, a conversion, an undo or loading, and with `""` for a new message. |
| `Conversion.apply(edit text, suggestions)` | Converts some or all of the suggestions. They may be in any order, and may repeat. If two overlap otherwise, as two detectors' can, it fails with `TextChanged` at the start of the later one. |
| `Conversion.apply_runs(edit text, runs)` | The same for some or all of a text's runs. |
| `conversion.undo(edit text)` | Puts the original back. All three fail with `TextChanged` if their words have changed or moved, unless the same words have taken their place. |
| `to_bytes()`, `Detector.from_bytes(bytes)` | Saves and loads a detector. Damaged bytes are refused whole, with `Unreadable`. The bytes show fragments of what was typed, so keep them private, and never pass a password to `press`, `resume` or `learn_sent`. |

## Limits

**It can convert a correct word.**
- A run can take in a correct short word. If the `to` in `akuo to kfuko` was meant as English, it
  still becomes אם.
- A run can convert a channel's name, since that isn't a mention. `#general` isn't flagged, but
  `#general tbh kt nmkhj` becomes `#עקמקרשך אני לא מצליח`. Protecting `general` prevents that.

**It misses some mistyped words.**
- Nothing is scored until some text of each language has been learned.
- A word that's natural in both layouts, such as `do` (גם) or `bang` (נשמע), is usually not flagged.
- A mistyped word that begins with `@` is taken for a mention, at any margin.
- A conversion that would leave no letter is held back, unless every letter becomes a period or a
  comma. So `Q3` and `www` are left alone at any margin, and `ץץץ` is mended to `...`, but a mistyped
  `;)` isn't.
- A word isn't scored if it has no letter, has a letter of neither layout, or mixes the two layouts.
  That leaves `ה-API` and `בAWS` alone, but `ןPיםמק` (iPhone) is never caught. There's one exception,
  since Shift types Latin capitals in the Hebrew layout too. A word whose first letter is a capital
  may have more of that layout's capitals, and its other letters say which layout typed it. So
  `GןאHונ` is mended to `GitHub`.

**It can learn too much, or nothing.**
- Only give `learn` real prose. It learns its text whole, with no limit on that or on a word. So a
  hex dump, a log or some base64 can wipe what was learned, and have correct words flagged.
- Typing and `learn_sent` don't learn a word of more than 40 characters.
- A sent message of more than 2,000 characters, counting whitespace, teaches nothing.

**Protection may cover more or less than you expect.**
- Punctuation sets off a protected word within a longer one, even where its key is a letter in the
  other layout. So protecting `API` covers `API,SDK`, but protecting `R` also hides `hu,r` (יותר).
- A vowel or tone mark that a layout lists is a letter. So in Thai, protecting `กิน` doesn't cover
  `กัน`, and protecting `ก` covers neither. Other marks are passed over, so protecting `שלום` covers
  `שָׁלוֹם`.
- Older versions saved protected words without their listed marks, so protect such words again after
  loading an older save. That has `กน` in place of `กิน`, until you unprotect it.

**Converting and undoing go by a word's place.**
- Neither can tell if the same words from elsewhere in the text have slid into that place.
  Converting one word moves those after it, so ask for new suggestions before you convert another.
- If the cursor is inside a word, the run at the cursor ends with just the start of that word, so
  converting it fails with `TextChanged`. Give `run_at_cursor` the text up to the word's end.

**The settings have ranges.**
- A layout may have up to 63 letters, and the two layouts can't share one.
- `margin` is at least 1, and `slots` is a power of two from 16 to 524,288. Any other value panics.

## Speed and size

These were measured on one core of a shared Xeon server. Each time is the best of several tries,
and the worst took up to twice as long. bench/main.stet works on about ten million characters:

| Job | Time for each character |
|-|-|
| Learning prose | 6 ns |
| Learning random letters | 39 ns |
| Checking a text, or finding its runs | 30 ns |
| Typing, with learning | 33 ns |
| Learning sent messages | 72 ns |
| Converting and undoing | 4 ns |

bench/team.stet times a team of 50, who each learn 1 MB of prose and then send 20,000 messages.
That's 78 million keys, and 1,000 saves and loads. It took 5.3 s when each person sent 1,000
messages at a turn. It took 6.8 s when the turn passed after every message, which is harder on the
processor's cache.

    stet build bench/main.stet -o tmp/bench && tmp/bench
    stet build bench/team.stet -o tmp/team && tmp/team 1000 && tmp/team 1

With English and Hebrew and the default settings, a detector takes 80 KB: 32 KB for each table, and
the rest mostly for running totals. 200 protected words add 36 KB. Learning a long text borrows
another 220 KB until it's done. All detectors share the built-in key map, but any other is copied.

## What's proved

Everything in this section is proved for every input, and `stet prove --list-claims` prints the
claims. Apart from converting and undoing, the proofs only cover calls that return.

**Suggestions**
- `check` suggests a word of the text if and only if its other reading wins by the margin, it isn't
  protected or a mention, and converting it leaves a letter or makes each letter a period or a
  comma. `press` and `end_word` do the same for the word before the cursor, as far as they've been
  told of it.
- A suggestion has that word's own place, characters and scores, and its replacement is the word
  retyped key for key.
- Once some of each language has been learned, a word is scored as typed in a layout if and only if
  it has a letter of that layout and no other letters. The exception is that a word whose first
  letter is a capital of the other layout may have any number of those capitals.
- A word has the same scores whether it's typed, resumed or checked, even if the detector learns
  partway through it.
- No call changes the margin, the key map or whether typing teaches. Only `learn`, `learn_sent` and
  the end of a word that isn't flagged change the counts, and the last only while typing teaches.

**Runs**
- A run from `find_runs` or `run_at_cursor` has a flagged word. Its lead is the sum of its words',
  and is at least the margin.
- Its words are words of the text, typed in its layout, with their own places, scores and
  replacements. None is protected, is held back for leaving no letter, or has a lead under -400.
- `find_runs` puts every flagged word in a run. Its runs and their words are in order, and no word
  is there twice.
- Converting a run changes only its own words. No run has any byte of a mention, and nor does any
  suggestion from `check`, so a mention stays as typed.
- `learn_sent` learns just the words that are scored, have at most 40 characters and are in none of
  the message's runs, once each and in order. It picks them all before it learns any. If the message
  has more than 2,000 characters, it learns none.

**Protection**
- `protect` protects each word that it's given, and no word loses its protection by that.
- Protection outlasts learning and typing. Saving and loading keep the same protected words.
- `unprotect` only affects words that the same text would protect.

**Converting and undoing**
- A conversion puts each replacement in place of its word, and changes nothing before, between or
  after them. It succeeds if and only if each word is still in its place with nothing joined to it,
  and no two suggestions overlap without being repeats. So what `check` or `find_runs` has just
  returned can always be converted.
- Undoing a conversion succeeds and restores every byte, even if more was typed at the end, unless
  that added a letter, a digit or a visible mark, such as a vowel or an accent, to a converted word.
- After any other edit, an undo only replaces what the conversion spans. That has to be in its place
  and unchanged, with nothing joined to its start, and none of those joined to its end.
- Neither panics, whatever it's given, and neither changes anything if it fails.

**The tables**
- A lookup finds a trigram's count. If there's room, counting a trigram adds one to that and changes
  no other count.
- If there isn't, every count is first halved, just as many times as it takes. That always ends, and
  a table's size never changes.
- A detector that's saved and then loads has the same settings, listed keys and counts.

**The work for a key**
- A key within a word makes at most four lookups, and doesn't score the word's earlier keys again.
  Updating or reading the scores always ends, and allocates nothing. Storing the character may.
- Whitespace doesn't score its word again, and `end_word` only does so for one of at most 40
  characters that it has just learned. Neither goes through a whole table unless it has to halve it.

## What's only tested

Nothing in this section is proved. `stet test --scripts` runs the tests. Among them,
tests/comparing.tests gives the same calls to the detector and to a plain version of it, and expects
the same scores, suggestions, runs and saved bytes from both.

- **Scores.** Tests check how a score is worked out from the counts, and so that mistyped words are
  the ones that win.
- **Characters.** Tests check which are a layout's letters and capitals, which marks are passed
  over, which character a key types, and that the other layout's capitals stay as they are.
- **Runs.** Tests check which unflagged words a run takes in, that it keeps to one line, and that it
  goes on past a mention. They check that `run_at_cursor` finds a run when there is one, and that
  it's the same run that `find_runs` gives.
- **Protection.** Tests check that `unprotect` takes back one `protect` exactly, so that
  unprotecting `C#` leaves `C++` protected. They check which differences of case, marks and outer
  punctuation are ignored, and where a longer word's parts are.
- **Converting and undoing.** Tests check which place a failure gives, and which characters stop an
  undo.
- **Learning.** Tests check that learning a text or a word counts each of its trigrams once,
  including by the faster way that's used for a long text. They check that no one message makes a
  detector forget anything, if it has tables of the default size and has only learned the demo's
  pages.
- **Saving.** Tests check that saved bytes do load, and that damaged ones are refused.
- **Panics.** Apart from converting and undoing, only tests show that the calls don't panic.
- **The time for a key.** The proofs only count calls. test/keystroke_time.stet fails if a key gets
  ten times slower with the largest tables, a very long word or text, or many or long protected
  words. `resume` does score its whole last word. A word that wins is also looked up among the
  protected ones, once for each of its parts and each length that they have.
- **The time for runs.** test/run_time.stet fails if a text that's 200 times as long takes ten times
  as long for each word, or if a long document makes the run at the cursor ten times slower.
- **Importing.** test/importing.sh checks that a program which relies on the claims can be released,
  and test/readme.sh checks that this page's example prints what it shows.
