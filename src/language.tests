import random

test "log_points is close to the real logarithm" (n: u64) {
  if n > 0 {
    expect (F64(log_points(n)) - 100.0 * F64(n).log2()).abs() <= 1.1
  }
}

test "with nothing learned, every letter is as likely as the end of the run" {
  expect Language.new(7, Table.new(16)).cost(Context {}, u8(each(0..8))) == 300
}

test "a known trigram costs less than a known pair, which costs less than neither" {
  var language = Language.new(26, Table.new(64))
  language.learn(Context { before: 1, last: 2 }, 3)
  known_pair = language.cost(Context { before: 9, last: 2 }, 3)
  expect language.cost(Context { before: 1, last: 2 }, 3) < known_pair
  expect known_pair < language.cost(Context { before: 9, last: 9 }, 3)
}

// Learns enough random letters to fill the table several times.
fn babble(seed: u32) -> Language {
  var rng = random.new(seed), language = Language.new(5, Table.new(32)), context = Context {}
  for _ in 0..300 {
    letter = u8(rng.below(1 + rng.below(6)))
    language.learn(context, letter)
    context = context.after(letter)
  }

  language
}

test "the totals follow the table as it fills and halves" (seed: u32) {
  language = babble(seed)
  expect language.totals == totals_of(language.counts)
}

test "the chances of what comes next add up to 1" (seed: u32) {
  language = babble(seed)
  for n in 0..36 {
    context = Context { before: u8(n / 6), last: u8(n % 6) }
    var total = 0.0
    for letter in 0..6 {
      total += F64(2).pow(-F64(language.cost(context, u8(letter))) / 100.0)
    }

    expect (total - 1.0).abs() < 0.012  // A cost can be off by 1.6 points.
  }
}

test "the largest totals that a table can have don't overflow" {
  totals = Totals {
    starting: [64 * 16_383; 4096],
    ending: [64; 4096],
    middle: [4096; 64],
    last: [4096; 64],
    trigrams: 1 << 18,
  }

  // The pair has a chance of 1/64, and 8 parts in about 2^20 of the blend.
  expect Language { ..Language.new(63, Table.new(16)), totals }.cost(Context {}, 1) == 600 + 1700
}
