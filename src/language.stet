// What has been learned of one layout's language, and how likely that makes each next letter.
//
// A trigram's count is blended with the variety of trigrams that end in the same two letters, and
// in the same last letter, as in Kneser-Ney smoothing. So a new but natural sequence costs much
// less than one that the language never comes near.

import ./keymap { no_letter }
import ./trigrams { Count, Letter, Table, letter_codes, letters_of, trigram_of }

// How many observations the shorter sequence's estimate is worth, at each level of the blend.
const pair_weight = 8
const letter_weight = 4

const points_per_bit = 100

// The last two letters of a run. Both are `no_letter` between runs.
pub data Context { before: Letter = no_letter, last: Letter = no_letter }

pub fn Context.is_in_run(self) -> Bool { @last != no_letter }

pub fn Context.after(self, letter: Letter) -> Context {
  if letter == no_letter { Context {} } else { Context { before: @last, last: letter } }
}

// Sums over a table, which are kept so that scoring a letter needs just one lookup in it.
type Totals {
  // The sum of the counts of the trigrams that start with each pair.
  starting: [u32; letter_codes * letter_codes] = [0; letter_codes * letter_codes],

  // How many different trigrams there are with each last pair, middle letter and last letter.
  ending: [u8; letter_codes * letter_codes] = [0; letter_codes * letter_codes],
  middle: [u16; letter_codes] = [0; letter_codes],
  last: [u16; letter_codes] = [0; letter_codes],
  trigrams: u32 = 0,
}

fn pair(a: Letter, b: Letter) -> Int { Int(a) * letter_codes + b }

fn Totals.add_new(edit self, a: Letter, b: Letter, c: Letter, count: Count) {
  @starting[pair(a, b)] += count
  @ending[pair(b, c)] += 1
  @middle[b] += 1
  @last[c] += 1
  @trigrams += 1
}

fn totals_of(counts: Table) -> Totals {
  var totals = Totals {}
  counts.each((trigram, count) => {
    (a, b, c) = letters_of(trigram)
    totals.add_new(a, b, c, count)
  })

  totals
}

pub type Language { letter_count: Letter, pub readonly counts: Table, totals: Totals }

pub fn Language.new(letter_count: Letter, take counts: Table) -> Language {
  totals = totals_of(counts)
  Language { letter_count, counts, totals }
}

pub fn Language.trigram_count(self) -> Int { @totals.trigrams }

// Counts a letter that followed `context`, or with `no_letter`, the end of a run.
pub fn Language.learn(edit self, context: Context, letter: Letter) {
  match @counts.add(trigram_of(context.before, context.last, letter)) {
    :again => @totals.starting[pair(context.before, context.last)] += 1
    :first_time => @totals.add_new(context.before, context.last, letter, 1)
    :halved => @totals = totals_of(@counts)
  }
}

// How surprising a letter is after `context`, in points. A letter that's half as likely costs 100
// more.
pub inline fn Language.cost(self, context: Context, letter: Letter) -> Int {
  (a, b) = (context.before, context.last)

  // Each estimate is a fraction, so that there's nothing to divide. None passes 2^52.
  letter_part = Int(@totals.last[letter]) + 1
  letter_whole = Int(@totals.trigrams) + @letter_count + 1
  pair_part = letter_whole * @totals.ending[pair(b, letter)] + letter_weight * letter_part
  pair_whole = letter_whole * (Int(@totals.middle[b]) + letter_weight)
  part = pair_whole * @counts.count(trigram_of(a, b, letter)) + pair_weight * pair_part
  whole = pair_whole * (Int(@totals.starting[pair(a, b)]) + pair_weight)
  log_points(u64(whole)) - log_points(u64(part))
}

// The logarithm of each number from 1 to 2, in steps of 1/256.
const fraction_points: List<u8> = List.filled_by(256, step => {
  points = F64(points_per_bit) * (1.0 + F64(step) / 256.0).log2()
  u8(points.round().to_int() else panic("a logarithm isn't finite"))
})

// Returns 100 * log2(n), to within 1.1.
inline fn log_points(n: u64) -> Int {
  require n > 0

  zeros = n.leading_zeros()
  (63 - zeros) * points_per_bit + fraction_points[u8.wrap((n <<% zeros) >> 55)]
}
