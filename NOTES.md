# Notes

## Open questions
None.

## Rules that must always hold
1. I'm offered a conversion only when the other reading wins by the margin that I chose. A run
   has to win by it as a whole.
2. A word that I've protected is never flagged, and is never in a run. It stays protected until I
   unprotect that word.
3. Undo gives me back exactly what I typed, with its punctuation and capitals.
4. Converting and undoing never damage the rest of my text, even if I've edited it since.
5. The tables never grow and never stop learning: a full one halves its counts to make room.
6. Typing never lags: a keystroke is scored in a few probes, however much has been learned.
7. I'm never offered a conversion that leaves no letter, unless each letter becomes a period or a
   comma.
8. Apart from that, a word is flagged if and only if its other reading wins by my margin, I haven't
   protected it, and it isn't a mention.
9. A word gets the same scores and the same answer whether it's typed, resumed or checked.
10. Every flagged word is in exactly one run, and no word is in two.
11. The run at the cursor is one that the text before the cursor has, and a long document doesn't
    slow it. Asking for it, or for a text's runs, changes nothing.
12. A sent message teaches nothing from its runs, and nothing at all if it has more than 2,000
    characters, counting whitespace.
13. While teaching by typing is off, typing and ending a word change no count.
14. Converting a run changes only that run's own words.
15. The rules for mentions make no difference to the runs of a text that has none.
16. A mention is never flagged, and converting a text's suggestions or runs keeps every character of
    it.
17. Converting and undoing either succeed, or fail in a way that can be caught and leave my text
    alone.

## Other rules
- A word is everything between two stretches of whitespace, and its punctuation is converted with it.
- A mention is a word whose first character is "@", not counting the marks that scoring passes over.
  So "dana@acme.com" and "(@david)" aren't mentions, and nor is a channel's name like "#general".
- A margin is at least 1, so a tie is never suggested. Winning by exactly the margin is enough.
- A word has to win alone to be flagged, so "do" (גם) is only converted as part of a run.
- A word isn't scored if it has no letters, has a letter of neither layout, or mixes the two layouts.
  If its first letter is a capital, no capital of that layout counts as mixing, since Shift types
  them in the Hebrew layout too. Its other letters then say which layout it was typed in, so
  "GШЕ" and "IT-Отдел" are scored as Russian.
- A capital that converting would lose counts against the conversion.
- A word that rule 7 holds back keeps its scores, and counts as not flagged. Only ASCII's "." and
  "," are a period and a comma there, and a vowel point is only a letter if a layout lists it.
- Nothing is scored until some text of each language has been learned.
- While typing teaches, a typed word is learned if it was scored, wasn't flagged, and has at most 40
  characters. The setting counts as it is when the word ends. `learn` has no such limits.
- A sent message's word is learned if it was scored, is in no run, and has at most 40 characters.
  That's so even if it's a mention, or typing has already taught it.
- A word's 40 characters and a message's 2,000 are code points, so each mark counts as one.
- Teaching by typing is on in a new detector, and in one that was saved before it had that setting.
- A vowel mark, tone mark or accent that a layout lists is a letter in scoring, learning, protecting
  and unprotecting. They all pass over any other, and over a direction mark or a joiner even if it's
  listed.
- Protection goes by the word as typed. It also covers a longer word in which punctuation sets the
  protected one off, so "API" covers "API/SDK" and "API's", but not "APIs".
- Unprotecting ignores case, quotes, brackets and a final `.,:;!?`, but no other punctuation. So
  unprotecting "C#" or "C" leaves "C++" protected, and that goes on covering all three. The oldest
  saves only kept "C" for it, so there it takes unprotecting "C".
- A conversion runs from its first word to its last, so an edit between them stops its undo.
- A letter, a digit, a vowel mark, a tone mark or an accent that's joined to the last converted word
  stops an undo, even behind punctuation, and whether or not a layout lists it. Punctuation,
  invisible marks and emoji don't, unless the emoji has a letter or a digit, as a keycap "1" does.
- Converting and undoing go ahead if the same word has slid into the place of theirs.
- Suggestions repeat each other if they have the same place, word and replacement, whatever their
  scores. Any others overlap if they share a byte or a start. The failure gives the start of the
  first in the text that overlaps an earlier one, unless some word has changed, which comes first.
- Undoing doesn't protect a word. Only the user does.
- Saved bytes that have been damaged are refused whole.

## How runs are found
1. A word may join a run if it's scored, isn't protected, isn't held back by rule 7, and has a lead
   of at least -400, whatever the margin. A mention never may.
2. A stretch is as many such words in a row as there are, on one line and typed in one layout. Only
   a line feed or a carriage return ends a line. A word with no letter is passed over: it ends
   nothing, isn't the word just before or after a stretch, is in no run, and stays as typed. So is a
   mention. Any other word with a letter of neither layout does end a stretch.
3. A stretch with no flagged word gives no run.
4. If the word just before the stretch, on its line, is scored as typed in the same layout, the
   words before its first flagged one are dropped. The same goes for the word just after it, and
   those after its last flagged one.
5. What's left is one run if its leads add up to at least the margin. Otherwise each of its flagged
   words is a run by itself.

The run at the cursor is the one that has the last word on the cursor's line that has a letter and
isn't a mention. The text after the cursor isn't seen, so a run that ends partway through a word
can't be converted.
