// Groups neighboring words into runs, which are converted as a whole.
//
// A stretch is as many words in a row as may join a run, on one line and typed in one layout. Each
// stretch is judged by itself, knowing only the layouts of the two words beside it.

import ./conversion { Run, words_of }
import ./keymap { Layout }
import ./suggestions { Suggestion }

// A word that reads better as it is by more than this never joins a run, whatever the margin.
pub const lowest_lead_in_run = -400

fn run_of(take words: List<Suggestion>) -> Run {
  Run { typed_in: words[0].scores.typed_in, lead: words.sum(word => word.scores.lead()), words }
}

// `before` and `after` are the layouts of the stretch's neighbors, if they're scored and on its
// line.
pub fn runs_of(stretch: [Suggestion], before: Layout?, after: Layout?, margin: Int) -> List<Run> {
  proved require is_stretch(stretch)

  claim every run in result { is_winner(run, margin) }
  claim every run in result {
    every word in run.words { stretch.has(word) }
  }

  claim every word in stretch {
    if is_flagged(word, margin) { has_word(result, word) }
  }

  claim are_in_order(result)

  first = stretch.find_where(word => is_flagged(word, margin)) else return []
  last = stretch.find_last_where(word => is_flagged(word, margin)) else first

  // Close calls beside correct text in their own layout probably belong to that.
  typed_in = stretch[first].scores.typed_in
  start = if before == typed_in { first } else { 0 }
  end = if after == typed_in { last + 1 } else { stretch.size }

  whole = run_of(stretch[start..end])
  if whole.lead >= margin { return [whole] }
  stretch.filter(word => is_flagged(word, margin)).map(word => run_of([word]))
}

// Whether a word is in the stretch's layout. One that isn't counts for nothing as its neighbor.
pub fn continues(stretch: [Suggestion], word: Suggestion) -> Bool {
  stretch.is_empty() or stretch[0].scores.typed_in == word.scores.typed_in
}

// A word of a stretch has passed the other tests already.
fn is_flagged(word: Suggestion, margin: Int) -> Bool { word.scores.lead() >= margin }

// Where each of the runs' words starts.
pub fn starts_of(runs: [Run]) -> Set<Size> {
  claim every start: Size { result.has(start) == has_start(runs, start) }

  Set.of(words_of(runs).map(word => word.start))
}

// Finds the runs of a text whose words it's given in order.
pub type RunFinder {
  pub readonly margin: Int,
  runs: List<Run> = [],
  stretch: List<Suggestion> = [],
  before: Layout? = none,
}
  claim every run in @runs { is_winner(run, @margin) }
  claim are_in_order(@runs) and is_stretch(@stretch)
  claim every run in @runs { comes_before(run.words, @stretch) }

pub spec fn RunFinder.holds(self, word: Suggestion) -> Bool {
  has_word(@runs, word) or @stretch.has(word)
}

pub fn RunFinder.new(margin: Int) -> RunFinder { RunFinder { margin } }

// Takes a word that may join a run.
pub fn RunFinder.add(edit self, take word: Suggestion) {
  proved require every earlier: Suggestion {
    if @holds(earlier) { earlier.start < word.start }
  }

  claim @holds(word) and @margin == old @margin
  claim every other: Suggestion {
    if @holds(other) { (old self).holds(other) or other == word }
  }

  claim every other: Suggestion {
    if (old self).holds(other) and is_flagged(other, @margin) { @holds(other) }
  }

  if not continues(@stretch, word) { @end_stretch(none) }
  @stretch.push(word)
}

// Takes a word that can't join a run, by its layout if it's scored, or else the end of a line.
pub fn RunFinder.end_stretch(edit self, neighbor: Layout?) {
  claim @stretch.is_empty() and @margin == old @margin
  claim every word: Suggestion {
    if @holds(word) { (old self).holds(word) }
  }

  claim every word: Suggestion {
    if (old self).holds(word) and is_flagged(word, @margin) { @holds(word) }
  }

  @runs.append(runs_of(@stretch, @before, neighbor, @margin))
  @stretch.clear()
  @before = neighbor
}

pub fn RunFinder.finish(take self) -> List<Run> {
  claim every run in result { is_winner(run, old @margin) }
  claim are_in_order(result)
  claim every word: Suggestion {
    if has_word(result, word) { (old self).holds(word) }
  }

  claim every word: Suggestion {
    if (old self).holds(word) and is_flagged(word, old @margin) { has_word(result, word) }
  }

  @end_stretch(none)
  take @runs
}

// Its words are of one layout. They win by the margin together, and one of them does alone.
pub spec fn is_winner(run: Run, margin: Int) -> Bool {
  run.lead == run.words.sum(word => word.scores.as_typed - word.scores.converted)
    and run.lead >= margin
    and every word in run.words { word.scores.typed_in == run.typed_in }
    and any word in run.words { word.scores.converted + margin <= word.scores.as_typed }
}

pub spec fn has_word(runs: [Run], word: Suggestion) -> Bool {
  any run in runs { run.words.has(word) }
}

pub spec fn has_start(runs: [Run], start: Int) -> Bool {
  any run in runs {
    any word in run.words { word.start == start }
  }
}

// Each word starts after all the earlier ones, so none is there twice.
pub spec fn are_in_order(runs: [Run]) -> Bool {
  every j, later in runs {
    is_in_order(later.words) and every i in 0..j { comes_before(runs[i].words, later.words) }
  }
}

spec fn is_in_order(words: [Suggestion]) -> Bool {
  every j, later in words {
    every i in 0..j { words[i].start < later.start }
  }
}

spec fn comes_before(earlier: [Suggestion], later: [Suggestion]) -> Bool {
  every a in earlier {
    every b in later { a.start < b.start }
  }
}

pub spec fn is_stretch(words: [Suggestion]) -> Bool {
  is_in_order(words) and every word in words { word.scores.typed_in == words[0].scores.typed_in }
}
