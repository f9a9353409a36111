// Finds runs of neighboring words, which are converted as a whole.
//
// A stretch is as many words in a row as may join a run, on one line and typed in one layout. Each
// stretch is judged by itself, knowing only the layouts of the two words beside it.

import ./keymap { KeyMap, Layout }
import ./scoring { Scores }
import ./suggestions { Suggester, Suggestion }
import ./words { is_line_end, is_word_at, previous_end_on_line }

// A word that reads better as it is by more than this never joins a run, whatever the margin.
const lowest_lead_in_run = -400

// Words that read better in the other layout when they're taken together, though some may not
// alone. `lead` is the sum of theirs.
pub data Run { typed_in: Layout, lead: Int, words: List<Suggestion> }

pub fn words_of(runs: [Run]) -> List<Suggestion> { runs.flat_map(run => run.words) }

// Where each of the runs' words starts.
pub fn starts_of(runs: [Run]) -> Set<Size> {
  claim every start: Size { result.has(start) == has_start(runs, start) }

  Set.of(words_of(runs).map(word => word.start))
}

// Walks forward through the whole text.
pub simd fn find_all(suggester: Suggester, text: Str) -> List<Run> {
  claim every run in result { may_offer(suggester, run, text) }
  claim are_in_order(result) and has_every_flagged_word(suggester, result, text)

  var finder = RunFinder.new(suggester.margin), tally = suggester.model.new_tally(), start: Size = 0
  while start < text.size {
    invariant every held: Suggestion {
      if finder.holds(held) { held.start < start and may_join(suggester, held, text) }
    }

    invariant every at in 0..start {
      every other: Text {
        if is_word_at(text, at, other) and suggester.must_flag(other) {
          any held: Suggestion {
            finder.holds(held) and held.start == at and held.original == other
          }
        }
      }
    }

    (word, next) = suggester.model.tally_word_at(edit tally, text, start)
    scores = tally.scores()
    if suggest_for_run(suggester, word, scores, start) is some(found) {
      finder.add(found)
    } else if ends_stretch(suggester.model.keys, word) {
      finder.end_stretch(scores?.typed_in)
    }

    if is_line_end(text, start + word.size) { finder.end_stretch(none) }
    start = next
  }

  finder.finish()
}

// Walks back from the cursor, through just one stretch.
pub simd fn find_at_cursor(suggester: Suggester, before_cursor: Str) -> Run? {
  claim if result is some(run) { may_offer(suggester, run, before_cursor) }

  var stretch = List<Suggestion>(), before: Layout? = none
  var tally = suggester.model.new_tally(), end = before_cursor.size
  loop {
    invariant every held in stretch {
      held.start > end
        and may_join(suggester, held, before_cursor)
        and held.scores.typed_in == stretch[0].scores.typed_in
    }

    invariant every j, held in stretch {
      every i in 0..j { held.start < stretch[i].start }
    }

    (word, start) = suggester.model.tally_word_before(edit tally, before_cursor, end)
    scores = tally.scores()
    if suggest_for_run(suggester, word, scores, start) is some(found) {
      if not continues(stretch, found) { break }
      stretch.push(found)
    } else if ends_stretch(suggester.model.keys, word) {
      before = scores?.typed_in
      break
    }

    end = previous_end_on_line(before_cursor, start) else break
  }

  stretch.reverse()
  prove every held in stretch { may_join(suggester, held, before_cursor) }
  runs_of(stretch, before, none, suggester.margin)
    .first_where(run => run.words.last() == stretch.last())
}

// Returns none unless the word may join a run.
inline fn suggest_for_run(
  suggester: Suggester,
  word: Str,
  scores: Scores?,
  start: Size,
) -> Suggestion? {
  found = try scores
  if found.lead() >= lowest_lead_in_run { suggester.suggest(word, found, start) } else { none }
}

// Whether a word that can't join a run ends the stretch. If not, it's passed over.
inline fn ends_stretch(keys: KeyMap, word: Str) -> Bool {
  not keys.is_mention(word) and keys.has_letter(word)
}

// `before` and `after` are the layouts of the stretch's neighbors, if they're scored and on its
// line.
fn runs_of(stretch: [Suggestion], before: Layout?, after: Layout?, margin: Int) -> List<Run> {
  proved require is_stretch(stretch)

  claim every run in result { is_winner(run, margin) }
  claim every run in result {
    every word in run.words { stretch.has(word) }
  }

  claim every word in stretch {
    if is_flagged(word, margin) { has_word(result, word) }
  }

  claim are_in_order(result)

  first = stretch.find_where(word => is_flagged(word, margin)) else return []
  last = stretch.find_last_where(word => is_flagged(word, margin)) else first

  // Close calls beside correct text in their own layout probably belong to that.
  typed_in = stretch[first].scores.typed_in
  start = if before == typed_in { first } else { 0 }
  end = if after == typed_in { last + 1 } else { stretch.size }

  whole = run_of(stretch[start..end])
  if whole.lead >= margin { return [whole] }
  stretch.filter(word => is_flagged(word, margin)).map(word => run_of([word]))
}

fn run_of(take words: List<Suggestion>) -> Run {
  Run { typed_in: words[0].scores.typed_in, lead: words.sum(word => word.scores.lead()), words }
}

// Whether a word is in the stretch's layout. One that isn't counts for nothing as its neighbor.
fn continues(stretch: [Suggestion], word: Suggestion) -> Bool {
  stretch.is_empty() or stretch[0].scores.typed_in == word.scores.typed_in
}

// A word of a stretch has passed the other tests already.
fn is_flagged(word: Suggestion, margin: Int) -> Bool { word.scores.lead() >= margin }

// Finds the runs of a text whose words it's given in order.
type RunFinder {
  margin: Int,
  runs: List<Run> = [],
  stretch: List<Suggestion> = [],
  before: Layout? = none,
}
  claim every run in @runs { is_winner(run, @margin) }
  claim are_in_order(@runs) and is_stretch(@stretch)
  claim every run in @runs { comes_before(run.words, @stretch) }

spec fn RunFinder.holds(self, word: Suggestion) -> Bool {
  has_word(@runs, word) or @stretch.has(word)
}

fn RunFinder.new(margin: Int) -> RunFinder { RunFinder { margin } }

// Takes a word that may join a run.
fn RunFinder.add(edit self, take word: Suggestion) {
  proved require every earlier: Suggestion {
    if @holds(earlier) { earlier.start < word.start }
  }

  claim @holds(word) and @margin == old @margin
  claim every other: Suggestion {
    if @holds(other) { (old self).holds(other) or other == word }
  }

  claim every other: Suggestion {
    if (old self).holds(other) and is_flagged(other, @margin) { @holds(other) }
  }

  if not continues(@stretch, word) { @end_stretch(none) }
  @stretch.push(word)
}

// Takes a word that can't join a run, by its layout if it's scored, or else the end of a line.
fn RunFinder.end_stretch(edit self, neighbor: Layout?) {
  claim @stretch.is_empty() and @margin == old @margin
  claim every word: Suggestion {
    if @holds(word) { (old self).holds(word) }
  }

  claim every word: Suggestion {
    if (old self).holds(word) and is_flagged(word, @margin) { @holds(word) }
  }

  @runs.append(runs_of(@stretch, @before, neighbor, @margin))
  @stretch.clear()
  @before = neighbor
}

fn RunFinder.finish(take self) -> List<Run> {
  claim every run in result { is_winner(run, old @margin) }
  claim are_in_order(result)
  claim every word: Suggestion {
    if has_word(result, word) { (old self).holds(word) }
  }

  claim every word: Suggestion {
    if (old self).holds(word) and is_flagged(word, old @margin) { has_word(result, word) }
  }

  @end_stretch(none)
  take @runs
}

// The run wins by the margin as a whole, and each of its words may be in a run.
pub spec fn may_offer(suggester: Suggester, run: Run, text: Str) -> Bool {
  is_winner(run, suggester.margin) and every word in run.words { may_join(suggester, word, text) }
}

pub spec fn has_every_flagged_word(suggester: Suggester, runs: [Run], text: Str) -> Bool {
  every start in 0..text.size {
    every word: Text {
      if is_word_at(text, start, word) and suggester.must_flag(word) {
        any found: Suggestion {
          has_word(runs, found) and found.start == start and found.original == word
        }
      }
    }
  }
}

// It's a word of the text that may be converted, and its other reading loses by at most 400.
spec fn may_join(suggester: Suggester, word: Suggestion, text: Str) -> Bool {
  is_word_at(text, word.start, word.original)
    and suggester.may_convert(word)
    and word.scores.converted <= word.scores.as_typed + 400
}

// Its words are of one layout. They win by the margin together, and one of them does alone.
spec fn is_winner(run: Run, margin: Int) -> Bool {
  run.lead == run.words.sum(word => word.scores.as_typed - word.scores.converted)
    and run.lead >= margin
    and every word in run.words { word.scores.typed_in == run.typed_in }
    and any word in run.words { word.scores.converted + margin <= word.scores.as_typed }
}

spec fn has_word(runs: [Run], word: Suggestion) -> Bool {
  any run in runs { run.words.has(word) }
}

pub spec fn has_start(runs: [Run], start: Int) -> Bool {
  any run in runs {
    any word in run.words { word.start == start }
  }
}

// Each word starts after all the earlier ones, so none is there twice.
pub spec fn are_in_order(runs: [Run]) -> Bool {
  every j, later in runs {
    is_in_order(later.words) and every i in 0..j { comes_before(runs[i].words, later.words) }
  }
}

spec fn is_in_order(words: [Suggestion]) -> Bool {
  every j, later in words {
    every i in 0..j { words[i].start < later.start }
  }
}

spec fn comes_before(earlier: [Suggestion], later: [Suggestion]) -> Bool {
  every a in earlier {
    every b in later { a.start < b.start }
  }
}

spec fn is_stretch(words: [Suggestion]) -> Bool {
  is_in_order(words) and every word in words { word.scores.typed_in == words[0].scores.typed_in }
}
