# Notes

## Open questions
- Where both layouts have capitals, should "GШЕ" or "IT-Отдел" be scored? Here they are, as Russian,
  since the letters besides the Latin capitals are all of one layout. Hebrew isn't affected.

## Rules that must always hold
1. I'm offered a conversion only when the other reading wins by the margin that I chose.
2. A word that I've protected is never flagged.
3. Undo gives me back exactly what I typed, with its punctuation and capitals.
4. Converting and undoing never damage the rest of my text, even if I've edited it since.
5. The tables never grow and never stop learning: a full one halves its counts to make room.
6. Typing never lags: a keystroke is scored in a few probes, however much has been learned.
7. I'm never offered a conversion that leaves no letter, unless each letter becomes a period or a
   comma.
8. Apart from that, a word is flagged if and only if its other reading wins by my margin and I
   haven't protected it.
9. A word gets the same scores and the same answer whether it's typed, resumed or checked.

## Other rules
- A word is everything between two stretches of whitespace, and its punctuation is converted with it.
- A margin is at least 1, so a tie is never suggested. Winning by exactly the margin is enough.
- Each word has to win alone, so "do" (גם) stays as typed even when its neighbors are converted.
- A word isn't scored if it has no letters, has a letter of neither layout, or mixes the two layouts.
  If its first letter is a capital, no capital of that layout counts as mixing, since Shift types
  them in the Hebrew layout too. Its other letters then say which layout it was typed in.
- A capital that converting would lose counts against the conversion.
- A word that rule 7 holds back keeps its scores, and counts as not flagged. Only ASCII's "." and
  "," are a period and a comma there, and a vowel point is only a letter if a layout lists it.
- Nothing is scored until some text of each language has been learned.
- A typed word is learned if it was scored, wasn't flagged, and has at most 40 characters. `learn`
  has no such limits.
- Vowel points and invisible marks are passed over in scoring, learning and protecting.
- Protection goes by the word as typed. It also covers a longer word in which punctuation sets the
  protected one off, so "API" covers "API/SDK" and "API's", but not "APIs".
- Unprotecting ignores case, quotes, brackets and a final `.,:;!?`, but no other punctuation. So
  unprotecting "C#" or "C" leaves "C++" protected, and that goes on covering all three.
- A conversion runs from its first word to its last, so an edit between them stops its undo.
- Undoing doesn't protect a word. Only the user does.
- Saved bytes that have been damaged are refused whole.
