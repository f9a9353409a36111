# Notes

## Open questions
None.

## Rules that must always hold
1. A word is flagged if and only if its other reading wins by the margin that I chose, and it isn't
   protected, a mention or held back. It's *held back* if converting it would leave no letter,
   unless each letter becomes a period or a comma. A run has to win by my margin as a whole, and
   never has a word that's protected, a mention or held back.
2. A word that I've protected stays protected until I unprotect that word.
3. A word gets the same scores and the same answer whether it's typed, resumed or checked.
4. Every flagged word is in exactly one run, and no word is in two.
5. The run at the cursor is one that the text before the cursor has. Asking for it, or for a text's
   runs, changes nothing.
6. Converting changes only the words of the suggestions or runs that I chose, so a mention keeps
   every character. Converting and undoing never damage the rest of my text, even if I've edited it
   since. They either succeed, or fail in a way that can be caught and leave my text alone.
7. Undo gives me back exactly what I typed, with its punctuation and capitals.
8. A sent message teaches nothing from its runs, and nothing at all if it has more than 2,000
   characters, counting whitespace.
9. While teaching by typing is off, typing and ending a word change no count.
10. The tables never grow and never stop learning: a full one halves its counts to make room.
11. Typing never lags: a keystroke is scored in a few probes, however much has been learned, and a
    long document doesn't slow the run at the cursor.

## Other rules
- A word is all that lies between whitespace, and its punctuation is converted with it.
- A capital that converting would lose counts against the conversion.
- A word that's held back keeps its scores, and counts as not flagged. Only ASCII's "." and "," are
  a period and a comma in that rule.
- While typing teaches, a typed word is learned if it was scored, wasn't flagged, and has at most 40
  characters. The setting counts as it is when the word ends.
- A word's 40 characters and a message's 2,000 are code points, so each mark counts as one.
- Teaching by typing is on in a detector that was saved before it had that setting.
- A vowel mark, tone mark or accent that a layout lists is a letter in scoring, learning, holding
  back, protecting and unprotecting. They all pass over any other, and over a direction mark or a
  joiner even if it's listed.
- Protection goes by the word as typed. It doesn't cover a longer word unless punctuation sets the
  protected one off, so "API" covers "API's", but not "APIs".
- Unprotecting ignores case, quotes, brackets and a final `.,:;!?`, but no other punctuation. So
  unprotecting "C#" or "C" leaves "C++" protected, and that goes on covering all three. The oldest
  saves only kept "C" for it, so there it takes unprotecting "C".
- A conversion spans the text from its first word to its last, so an edit between them stops its
  undo.
- A letter, a digit, a vowel mark, a tone mark or an accent that's joined to the last converted word
  stops an undo, even behind punctuation, and whether or not a layout lists it. Punctuation,
  invisible marks and emoji don't, unless the emoji has a letter or a digit, as a keycap "1" does.
- Suggestions repeat each other if they have the same place, word and replacement, whatever their
  scores. Any others overlap if they share a byte or a start. The failure gives the start of the
  first in the text that overlaps an earlier one, unless some word has changed, which comes first.
- Undoing doesn't protect a word. Only the user does.

## How runs are found
1. A word may join a run if it's scored, isn't protected, a mention or held back, and has a lead of
   at least -400, whatever the margin.
2. A stretch is as many such words in a row as there are, on one line and typed in one layout. Only
   a line feed or a carriage return ends a line. A word with no letter is passed over: it ends
   nothing, isn't the word just before or after a stretch, is in no run, and stays as typed. So is a
   mention. Any other word with a letter of neither layout does end a stretch.
3. A stretch with no flagged word gives no run.
4. If the word just before the stretch, on its line, is scored as typed in the same layout, the
   words before its first flagged one are dropped. The same goes for the word just after it, and
   those after its last flagged one.
5. What's left is one run if its leads add up to at least the margin. Otherwise each of its flagged
   words is a run by itself.
