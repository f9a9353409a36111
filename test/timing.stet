// What the scripts that check times share.

// The best of several rounds is the one that other programs disturbed least.
pub fn best_time(rounds: Int, work: fn()) -> Duration {
  var best = 1h
  for _ in 0..rounds {
    start = Clock.monotonic()
    work()
    best = min(best, Clock.monotonic() - start)
  }

  best
}
