import random
import ./totals { LetterTotals, PairTotals }
import ./trigrams { trigram_of }

// What `letter` costs after some others, or with `no_letter`, what the end of the chain does.
fn Language.cost(self, before: [u8], letter: Letter) -> Int {
  var reading = @start()
  for earlier in before { @read(edit reading, earlier) }
  pending = reading.pending
  whole = @log_whole(reading)
  if letter == no_letter and reading.context != 0 { return reading.cost - pending + whole }

  @read_counted(edit reading, letter, @counts.count(reading.context | u32(letter)))
  reading.pending - @log_whole(reading) - pending + whole
}

fn Language.log_whole(self, reading: Reading) -> Int {
  (a, b, _) = trigrams.letters_of(reading.context)
  starting = @totals.pairs[Int(a) * @totals.width + b].starting
  log_points(u64(reading.pair_whole) * (starting + pair_weight))
}

test "log_points is close to the real logarithm" (n: u64) {
  if n > 0 {
    expect (F64(log_points(n)) - 100.0 * F64(n).log2()).abs() <= 1.1
  }
}

test "with nothing learned, every letter is as likely as the end of the chain" {
  expect Language.new(7, Table.new(16)).cost([], u8(each(0..8))) == 300
}

test "a known trigram costs less than a known pair, which costs less than neither" {
  var language = Language.new(26, Table.new(64))
  var context: Context = trigram_of(1, 2, no_letter)
  language.learn(edit context, 3)
  language.finish_learning()
  known_pair = language.cost([9, 2], 3)
  expect language.cost([1, 2], 3) < known_pair
  expect known_pair < language.cost([9, 9], 3)
}

// Learns enough random letters to fill the table several times.
fn babble(seed: u32) -> Language {
  var rng = random.new(seed), language = Language.new(5, Table.new(32)), context: Context = 0
  for _ in 0..300 {
    language.learn(edit context, u8(rng.below(1 + rng.below(6))))
  }

  language.finish_learning()
  language
}

test "the totals follow the table as it fills and halves" (seed: u32) {
  language = babble(seed)
  expect language.totals == Totals.of(language.counts, 5)
  expect language.terms == Language.new(5, language.counts).terms
}

test "the chances of what comes next add up to 1" (seed: u32) {
  language = babble(seed)
  for n in 0..36 {
    context = [u8(n / 6), u8(n % 6)]
    var total = 0.0
    for letter in 0..6 {
      total += F64(2).pow(-F64(language.cost(context, u8(letter))) / 100.0)
    }

    expect (total - 1.0).abs() < 0.012  // A cost can be off by 1.6 points.
  }
}

test "the largest totals that a table can have don't overflow" {
  totals = Totals {
    trigrams: 1 << 18,
    width: 64,
    pairs: List.filled(4096, PairTotals { starting: 64 * 16_383, closing: 16_383, ending: 64 }),
    letters: [LetterTotals { middle: 4096, last: 4096, closing: 64 }; 64],
  }

  var language = Language { counts: Table.new(16), letter_count: 63, totals }
  language.finish_learning()

  // The pair has a chance of 1/64, and 8 parts in about 2^20 of the blend.
  expect language.cost([], 1) == 600 + 1700
}
