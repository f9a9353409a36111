// The words that could be converted.

import ./scoring { Scores }

// A word that reads better in the other layout. `start` is its offset in the text, in bytes.
pub data Suggestion { start: Size, original: Text, replacement: Text, scores: Scores }
