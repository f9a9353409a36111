# Reviews

## 2027-01-08, at bdbfbc8

Each case starts from a new English and Hebrew detector with the default settings, which has learned
the demo's two pages.

### What I tried
- 100,000 random messages at five margins, against a model of NOTES.md's rules for runs that I wrote
  afresh, which took each word's scores and protection from the detector. They had mentions,
  protected and letterless words, line ends and odd whitespace. `check`, typing,
  `find_runs`, `run_at_cursor` and converting always agreed with it.
- Texts of 6 to 14 million characters: prose, one word, one run, and millions of runs or mentions.
  No call took more than 2.3 s.
- Saving and loading the smallest and largest tables, the largest margin and a million protected
  words. A saved detector was refused when cut at any byte, or with a bit flipped in any byte.
- A Russian key map, 3,000 rounds of learning, URLs and abbreviations, and README.md's two programs.

### Bugs
**1. A run converts a mention if `check` flags it, so the message no longer mentions that person.**
The ticket says that a mention "joins no run, adds nothing to a run's lead, and stays as typed",
whatever its other characters are. NOTES.md has this as its open question, since rule 10 says the
opposite, but it's the very harm that the ticket was filed to stop.

| Input | Right answer | What it did |
|-|-|-|
| Convert the runs of `@yuval ,rtv t, zv` | `@yuval תראה את זה` | `@טוהשך תראה את זה` |
| Convert the runs of `to @yuval`, which is correct as typed | No run | `אם @טוהשך` |
| The run at the cursor after `to @yuval` | None | Both words, with a lead of 600 |
| `learn_sent("השמש זורחת")`, then convert the runs of `@dana ,rtv t, zv` | `@dana תראה את זה` | `@גשמש תראה את זה` |

The last row is the ticket's own first case. One ordinary message takes the lead of `@dana` from 331
to 456, so a name that's safe today may not be tomorrow. A margin of 300 does the same. To see it,
run `tmp/demo "השמש זורחת" "@dana ,rtv t, zv"`.

Of 91 common names and handles, 9 were flagged from the start: ehud, eyal, gal, guy, tzvi, yuval,
ziv, zohar and zvi. Sending `thanks @yuval` doesn't teach the detector that name, since it's in a
run. Protecting the name does work, as README.md says.

### For the owner to decide
1. **One long stretch of a letter in supplied text wipes what was learned of its language.** NOTES.md
   says that `learn` has no limit on a word's length. I gave it `data:image/bmp;base64,` and the
   base64 of 50,000 zero bytes, as an exported chat might have. The correct `just in case` then
   converted to `חודא in בשדק`, and of 861 mistyped English words it caught 546, down from 818.
   Nothing warns of it. Should `learn` pass over such a word, as typing and `learn_sent` do?
2. **Converting can't tell when the same word has slid into a suggestion's place.** Check
   `tbh kt kt`, apply the first suggestion, and then apply the third. That gives `אני לא kt`, so the
   second word was converted. README.md promised `TextChanged` for a word that has moved. You've
   accepted this for undo, but converting meets it with no edit by the user, when they accept
   suggestions one at a time. Should it be refused?
3. **Suggestions from two detectors can make `Conversion.apply` panic.** A user of three layouts needs
   two detectors. A Hebrew and a Russian one both flag `cgfcb,j` (спасибо), and applying both lists
   together ends the program. README.md only warned of suggestions that a caller made up. Should
   that be a failure that can be caught?

I also saw the gaps that you've already accepted, and they're as README.md says: a run takes in a
correct `to`, protecting `R` hides `hu,r`, and an undo can change a twin of its word.
