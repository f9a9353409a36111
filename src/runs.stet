// Groups neighboring words into runs, which are converted as a whole.
//
// A stretch is as many words in a row as may join a run, on one line and typed in one layout. Each
// stretch is judged by itself, knowing only the layouts of the two words beside it.

import ./conversion { Run, Suggestion }
import ./keymap { Layout }

// A word that reads better as it is by more than this never joins a run, whatever the margin.
pub const lowest_lead_in_run = -400

fn run_of(take words: List<Suggestion>) -> Run {
  Run { typed_in: words[0].scores.typed_in, lead: words.sum(word => word.scores.lead()), words }
}

// `before` and `after` are the layouts of the stretch's neighbors, if they're scored and on its
// line.
pub fn runs_of(stretch: [Suggestion], before: Layout?, after: Layout?, margin: Int) -> List<Run> {
  first = stretch.find_where(word => is_flagged(word, margin)) else return []
  last = stretch.find_last_where(word => is_flagged(word, margin)) else first

  // Close calls beside correct text in their own layout probably belong to that.
  typed_in = stretch[first].scores.typed_in
  start = if before == typed_in { first } else { 0 }
  end = if after == typed_in { last + 1 } else { stretch.size }

  whole = run_of(stretch[start..end])
  if whole.lead >= margin { return [whole] }
  stretch.filter(word => is_flagged(word, margin)).map(word => run_of([word]))
}

// Whether a word is in the stretch's layout. One that isn't counts for nothing as its neighbor.
pub fn continues(stretch: [Suggestion], word: Suggestion) -> Bool {
  stretch.is_empty() or stretch[0].scores.typed_in == word.scores.typed_in
}

// A word of a stretch has passed the other tests already.
fn is_flagged(word: Suggestion, margin: Int) -> Bool { word.scores.lead() >= margin }

// Finds the runs of a text whose words it's given in order.
pub type RunFinder {
  margin: Int,
  runs: List<Run> = [],
  stretch: List<Suggestion> = [],
  before: Layout? = none,
}

pub fn RunFinder.new(margin: Int) -> RunFinder { RunFinder { margin } }

// Takes a word that may join a run.
pub fn RunFinder.add(edit self, take word: Suggestion) {
  if not continues(@stretch, word) { @end_stretch(none) }
  @stretch.push(word)
}

// Takes a word that can't join a run, by its layout if it's scored, or else the end of a line.
pub fn RunFinder.end_stretch(edit self, neighbor: Layout?) {
  @runs.append(runs_of(@stretch, @before, neighbor, @margin))
  @stretch.clear()
  @before = neighbor
}

pub fn RunFinder.finish(take self) -> List<Run> {
  @end_stretch(none)
  take @runs
}
