# Notes

## Open questions
- Does the margin apply to each word, or to a run of words? Here each word has to win alone. So a
  short word that is real in both layouts, such as "do" (גם), stays as typed even when its neighbors
  are converted.
- Should undoing a conversion protect the word? Here it doesn't. Only the user protects a word.

## Rules that must always hold
1. I'm offered a conversion only when the other reading wins by the margin that I chose.
2. A word that I've protected is never flagged.
3. Undo gives me back exactly what I typed, with its punctuation and capitals.
4. Converting and undoing never damage the rest of my text, even if I've edited it since.
5. The tables never grow and never stop learning: a full one halves its counts to make room.
6. Typing never lags: a keystroke is scored in a few probes, however much has been learned.
