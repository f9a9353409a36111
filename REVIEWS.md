# Reviews

## 2027-01-08, at bdbfbc8

Each case starts from a new English and Hebrew detector with the default settings, which has learned
the demo's two pages.

### What I tried
- 100,000 random messages at five margins, against a model of NOTES.md's rules for runs that I wrote
  afresh, which took each word's scores and protection from the detector. They had mentions,
  protected and letterless words, line ends and odd whitespace. `check`, typing,
  `find_runs`, `run_at_cursor` and converting always agreed with it.
- Texts of 6 to 14 million characters: prose, one word, one run, and millions of runs or mentions.
  No call took more than 2.3 s.
- Saving and loading the smallest and largest tables, the largest margin and a million protected
  words. A saved detector was refused when cut at any byte, or with a bit flipped in any byte.
- A Russian key map, 3,000 rounds of learning, URLs and abbreviations, and README.md's two programs.

### Bugs
**1. A run converts a mention if `check` flags it, so the message no longer mentions that person.**
The ticket says that a mention "joins no run, adds nothing to a run's lead, and stays as typed",
whatever its other characters are. NOTES.md has this as its open question, since rule 10 says the
opposite, but it's the very harm that the ticket was filed to stop.

| Input | Right answer | What it did |
|-|-|-|
| Convert the runs of `@yuval ,rtv t, zv` | `@yuval תראה את זה` | `@טוהשך תראה את זה` |
| Convert the runs of `to @yuval`, which is correct as typed | No run | `אם @טוהשך` |
| The run at the cursor after `to @yuval` | None | Both words, with a lead of 600 |
| `learn_sent("השמש זורחת")`, then convert the runs of `@dana ,rtv t, zv` | `@dana תראה את זה` | `@גשמש תראה את זה` |

The last row is the ticket's own first case. One ordinary message takes the lead of `@dana` from 331
to 456, so a name that's safe today may not be tomorrow. A margin of 300 does the same. To see it,
run `tmp/demo "השמש זורחת" "@dana ,rtv t, zv"`.

Of 91 common names and handles, 9 were flagged from the start: ehud, eyal, gal, guy, tzvi, yuval,
ziv, zohar and zvi. Sending `thanks @yuval` doesn't teach the detector that name, since it's in a
run. Protecting the name does work, as README.md says.

### For the owner to decide
1. **One long stretch of a letter in supplied text wipes what was learned of its language.** NOTES.md
   says that `learn` has no limit on a word's length. I gave it `data:image/bmp;base64,` and the
   base64 of 50,000 zero bytes, as an exported chat might have. The correct `just in case` then
   converted to `חודא in בשדק`, and of 861 mistyped English words it caught 546, down from 818.
   Nothing warns of it. Should `learn` pass over such a word, as typing and `learn_sent` do?
2. **Converting can't tell when the same word has slid into a suggestion's place.** Check
   `tbh kt kt`, apply the first suggestion, and then apply the third. That gives `אני לא kt`, so the
   second word was converted. README.md promised `TextChanged` for a word that has moved. You've
   accepted this for undo, but converting meets it with no edit by the user, when they accept
   suggestions one at a time. Should it be refused?
3. **Suggestions from two detectors can make `Conversion.apply` panic.** A user of three layouts needs
   two detectors. A Hebrew and a Russian one both flag `cgfcb,j` (спасибо), and applying both lists
   together ends the program. README.md only warned of suggestions that a caller made up. Should
   that be a failure that can be caught?

I also saw the gaps that you've already accepted, and they're as README.md says: a run takes in a
correct `to`, protecting `R` hides `hu,r`, and an undo can change a twin of its word.

## 2027-01-08, at 59fbbe0

The code is as it was for the review above, so its findings stand. I looked elsewhere.

### What I tried
- Russian, Greek, Georgian, Persian, Hindi and Thai key maps, which learned real software messages.
- Scores against a model that I wrote afresh in floating point, for 4,000 words on each of four key
  maps. They agreed to within a point for each letter.
- 120 random texts, learned whole and again word by word with a save and a load halfway, in tables of
  16 to 8,192 slots. The saved bytes were always the same.
- A JavaScript build, which gave the native one's answers and bytes on 40 random sessions, and took
  time in proportion to the text. A detector as a constant, a copied one, and two undos in a row.
- Detectors saved by four earlier commits, which all loaded and gave today's suggestions.
- Chat slang, emoji, channel names, and sent messages full of ids, logs or hex.

### Bugs
Neither affects the built-in key map. Both need a layout that lists vowel marks, as Thai and Hindi
do. NOTES.md makes such a mark a letter, and scoring treats it as one. Each case starts from:

```stet
var detector = Detector.new(KeyMap.new(
  "qwertyuiop[]asdfghjkl;'zxcvbnm,./",
  "ๆไำพะัีรนยบลฟหกดเ้่าสวงผปแอิืทมใฝ",
))
detector.learn(english)  // The demo's page
detector.learn("วันนี้ กิน ข้าว กัน")
```

**1. Words that differ only in their listed vowels are protected and unprotected as one.** So a word
can lose its protection though the user never took that back, against rule 2. And a mistyped word
that wins goes unflagged though the user never protected it, against rule 8.

| Input | Right answer | What it did |
|-|-|-|
| `protect("กิน กัน")`, `unprotect("กัน")`, `is_protected("กิน")` | True, since "eat" isn't "together" | False |
| `protect("นี้")`, then `check("ันี นื")` | `you` and `on`, as before | Nothing |

With a Hindi (InScript) key map, protecting the everyday words `पा` and `दो` hid the mistyped `the`,
`to` and `for`. A word that's all marks has nothing left to tell it by: protecting the mistyped `are`
hid `as` and `at`, and in Thai `protect("...")` hid `by`. NOTES.md does say that protecting passes
over vowel points, but it says so of scoring and learning too, and those count the listed ones.

**2. An undo goes ahead after its word has gained a listed vowel, and leaves it in two layouts.**
Convert `;yoo` to `วันน`, type `ี้` to finish the word `วันนี้`, and undo. That should fail with
`TextChanged`, since the word has gained letters, as it does if `ก` is typed instead. It succeeded,
and left `;yooี้`. In Hindi, `kjv` became `करन` and then `करने`, and the undo left `kjvे`.

### For the owner to decide
These use English and Hebrew with the default settings, after the demo's two pages.

1. **One sent message can wipe what was learned, though none of its words is long.** So the limit of
   40 characters that the review above suggests for `learn` wouldn't be enough. I gave `learn_sent` a
   hex dump of 2,000 lines like `00000010: ffffffff ffffffff ffffffff ffffffff`. The correct
   `just in case` then converted to `חודא in בשדק`, and `יקךךם איקרק` was no longer caught. 3,000
   random ids of 28 characters took the flags on 2,000 correct English words from 3 to 169. After
   500 KB more English they only went from 0 to 18. Should there be a limit on what one message can
   teach?
2. **A run converts a channel's name.** `#general tbh kt nmkhj` becomes `#עקמקרשך אני לא מצליח`,
   though `#general` isn't flagged. That's by the rules, and README.md warns of a correct short word.
   But a channel is picked from a menu just as a name is. Should runs pass over it too?
3. **`unprotect` silently does nothing for some words in an old save.** In a detector saved before
   f4d76da, `C++`, `.NET` and `@yuval` stay protected after they're unprotected by those names. Only
   that commit's message says so, and that it takes `unprotect("C")`. Does anyone have such a save?
