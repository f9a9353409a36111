// What has been learned of one layout's language, and how likely that makes each next letter.
//
// A trigram's count is blended with the variety of trigrams that end in the same two letters, and
// in the same last letter, as in Kneser-Ney smoothing. So a new but natural sequence costs much
// less than one that the language never comes near.
//
// Each estimate is a fraction, so that there's nothing to divide. For c after a and b:
//
//     letter_part  = last(c) + 1
//     letter_whole = trigrams + letter_count + 1
//     pair_part    = letter_whole * ending(b, c) + letter_weight * letter_part
//     pair_whole   = letter_whole * (middle(b) + letter_weight)
//     part         = pair_whole * count(a, b, c) + pair_weight * pair_part
//     whole        = pair_whole * (starting(a, b) + pair_weight)
//
// Then c costs log(whole) - log(part) points. Neither passes 2^52.

import ./keymap { no_letter }
import ./totals { Totals }
import ./trigrams { Count, Credit, Letter, Table, Trigram, count_both, letter_bits, letter_codes }

// How many observations the shorter sequence's estimate is worth, at each level of the blend.
const pair_weight = 8
const letter_weight = 4

const points_per_bit = 100

// These costs aren't learned. They're the same in both languages, so a character that isn't a
// letter in either reading favors neither.
const symbol_cost = 400
const letter_after_symbol_cost = 500

// The last two letters of a chain, as a trigram whose third is yet to come. It's 0 between chains.
pub type Context = Trigram

inline fn context_after(trigram: Trigram) -> Context {
  (trigram & (letter_codes * letter_codes - 1)) << letter_bits
}

type Term = u32 where it > 0

// What a letter puts into the fractions, whatever comes before it.
type Terms {
  part: Term = 1,          // Its own `part`, if its pair had never been seen
  pair_whole: Term = 1,    // For the letter after it
  closing_part: Term = 1,  // The `part` of the end of a chain after it, if that had no count
  row: u32 = 0,            // Where the totals have the pairs that start with it
}

// `part_per_ending` and `terms` only change when a trigram is new or the counts are halved, which
// is seldom. They're then stale until `finish_learning`.
pub type Language {
  pub readonly counts: Table,
  part_per_ending: u32 = 0,
  is_stale: Bool = true,
  letter_count: Letter,
  totals: Totals,
  terms: [Terms; letter_codes] = [Terms {}; letter_codes],
  credit: ProofOnly<Credit?> = proof_only(none),  // That of the lesson it's in, if any
}
  claim @totals.pairs.size > 0
  claim if @credit is some(credit) { @counts.backs(credit) }
  claim @is_stale or @part_per_ending == pair_weight * (@totals.trigrams + @letter_count + 1)
  claim @is_stale or every letter in 0..=Int(@letter_count) {
    are_terms_of(@terms[letter], letter, @totals, @letter_count)
  }

spec fn are_terms_of(terms: Terms, letter: Int, totals: Totals, letter_count: Letter) -> Bool {
  require 0 <= letter < letter_codes

  sums = totals.letters[letter]
  letter_whole = totals.trigrams + letter_count + 1
  closing_letter_part = totals.letters[no_letter].last + 1
  terms.part == pair_weight * letter_weight * (sums.last + 1)
    and terms.pair_whole == letter_whole * (sums.middle + letter_weight)
    and terms.closing_part
      == pair_weight * (letter_whole * sums.closing + letter_weight * closing_letter_part)
    and terms.row == letter * totals.width
}

pub spec fn Language.is_in_lesson(self) -> Bool { @credit is not none }
pub spec fn Language.is_in(self, lesson: Lesson) -> Bool { @credit == lesson.credit }

// Whether it can score a word.
pub spec fn Language.is_ready(self) -> Bool { not @is_stale and not @is_in_lesson() }

pub fn Language.new(letter_count: Letter, take counts: Table) -> Language {
  claim result.is_ready() and result.counts == counts

  totals = Totals.of(counts, letter_count)
  var language = Language { counts, letter_count, totals }
  language.finish_learning()
  language
}

internal fn Language.trigram_count(self) -> Int {
  proved require not @is_in_lesson()

  @totals.trigrams
}

// Counts a letter that followed `context`. With `no_letter`, it counts the end of the chain, if
// any.
internal inline fn Language.learn(edit self, edit context: Context, letter: Letter) {
  proved require not @is_in_lesson()

  spec learned = old context | u32(letter)

  claim if learned == 0 {
    @counts == old @counts
  } else {
    @counts.is_after_adding(old @counts, learned)
  }

  // It only goes through the whole table after that has been halved.
  claim before Table.each { last Table.add returned :halved }

  trigram = context | u32(letter)
  if letter != no_letter {
    context = context_after(trigram)
    if @counts.increment(trigram) { @totals.add_again(trigram, false) } else { @add(trigram) }
  } else if context != 0 {
    context = 0
    if @counts.increment(trigram) { @totals.add_again(trigram, true) } else { @add(trigram) }
  }
}

// Counts a trigram that's new, or whose count is full.
simd fn Language.add(edit self, trigram: Trigram) {
  proved require not @is_in_lesson()

  if @counts.add(trigram) is :first_time {
    @totals.add_new(trigram)
  } else {
    @totals = Totals.of(@counts, @letter_count)
  }

  @is_stale = true
}

// A long text that's being learned. The language can't be used for anything else until it ends.
pub type Lesson { context: Context, credit: Credit }

internal fn Language.start_lesson(edit self) -> Lesson {
  proved require not @is_in_lesson()

  claim @is_in(result)

  credit = Credit.new(@letter_count)
  @credit = proof_only(credit)
  Lesson { context: 0, credit }
}

// Does what `learn` does, but it leaves the totals for the end.
internal inline fn Language.study(edit self, edit lesson: Lesson, letter: Letter) {
  proved require @is_in(lesson)

  spec learned = old lesson.context | u32(letter)

  claim @is_in(lesson)
  claim learned == 0
    or @counts.settled(lesson.credit)
      .is_after_adding((old @counts).settled(old lesson.credit), learned)

  trigram = lesson.context | u32(letter)
  if trigram == 0 { return }
  lesson.context = if letter == no_letter { 0 } else { context_after(trigram) }
  @counts.add_on_credit(edit lesson.credit, trigram)
  @credit = proof_only(lesson.credit)
}

internal fn Language.end_lesson(edit self, edit lesson: Lesson) {
  proved require @is_in(lesson)

  claim not @is_in_lesson()

  @counts.settle(edit lesson.credit)
  @credit = proof_only(none)
  @totals = Totals.of(@counts, @letter_count)
  @is_stale = true
}

internal inline fn Language.finish_learning(edit self) {
  proved require not @is_in_lesson()

  claim @is_ready()

  if @is_stale { @update_terms() }
}

fn Language.update_terms(edit self) {
  letter_whole = @totals.trigrams + @letter_count + 1
  closing_letter_part = u32(@totals.letters[no_letter].last) + 1
  for letter in 0..=Int(@letter_count) {
    sums = @totals.letters[letter]
    @terms[letter] = Terms {
      part: pair_weight * letter_weight * (u32(sums.last) + 1),
      pair_whole: letter_whole * (u32(sums.middle) + letter_weight),
      closing_part: pair_weight
        * (letter_whole * sums.closing + letter_weight * closing_letter_part),
      row: u32(letter) * @totals.width,
    }
  }

  @part_per_ending = pair_weight * letter_whole
  @is_stale = false
}

// A word so far, as one language reads it. The next letter's `whole` is the same for every letter,
// and for the end of the chain, so it's worked out once.
pub type Reading {
  pub readonly cost: Int,  // If the word ends here
  pending: Int,            // If a letter is next, but without the logarithm of its `part`
  context: Context,
  pair_whole: u32,  // These two are the last letter's terms.
  row: u32,
}

// A word that has no characters yet.
internal inline fn Language.start(self) -> Reading {
  proved require @is_ready()

  pair_whole = @terms[no_letter].pair_whole
  whole = u64(pair_whole) * (@totals.pairs[0].starting + pair_weight)
  Reading { cost: 0, pending: log_points(whole), context: 0, pair_whole, row: 0 }
}

pub inline fn Reading.add_cost(edit self, points: Int) {
  @cost += points
  @pending += points
}

// Adds a letter to a reading, or with `no_letter`, any other character.
internal inline fn Language.read(self, edit reading: Reading, letter: Letter) {
  proved require @is_ready()

  if letter != no_letter {
    @read_counted(edit reading, letter, @counts.count(reading.context | u32(letter)))
    return
  }

  cost = reading.cost + symbol_cost
  reading = @start()
  reading.add_cost(cost)
  reading.pending += letter_after_symbol_cost
}

// Like `read` in each language, for two letters. It's faster, since their lookups overlap.
internal simd fn read_both(
  languages: [Language; 2],
  edit readings: [Reading; 2],
  first: Letter,
  second: Letter,
) {
  proved require languages[0].is_ready() and languages[1].is_ready()
  proved require first != no_letter and second != no_letter

  trigrams = (readings[0].context | u32(first), readings[1].context | u32(second))
  counts = count_both(languages[0].counts, trigrams.0, languages[1].counts, trigrams.1)
  languages[0].read_counted(edit readings[0], first, counts.0)
  languages[1].read_counted(edit readings[1], second, counts.1)
}

inline fn Language.read_counted(self, edit reading: Reading, letter: Letter, count: Count) {
  proved require @is_ready()

  pair = @totals.pairs[Int(reading.row) + letter]
  terms = @terms[letter]
  part = u64(reading.pair_whole) * count + u64(@part_per_ending) * pair.ending + terms.part
  next_whole = u64(terms.pair_whole) * (pair.starting + pair_weight)
  closing_part = u64(terms.pair_whole) * pair.closing + terms.closing_part

  reading.pending += log_points(next_whole) - log_points(part)
  reading.cost = reading.pending - log_points(closing_part)
  reading.context = context_after(reading.context | u32(letter))
  reading.pair_whole = terms.pair_whole
  reading.row = terms.row
}

// The logarithm of each 64-bit number whose top bit is set, by its top nine bits.
const top_points = make_top_points()

fn make_top_points() -> [u16; 512] {
  var all = [u16(0); 512]
  for top in 256..512 {
    points = F64(points_per_bit) * (63.0 + (F64(top) / 256.0).log2())
    all[top] = u16(points.round().to_int() else panic("a logarithm isn't finite"))
  }

  all
}

// Returns 100 * log2(n), to within 1.1.
inline fn log_points(n: u64) -> Int {
  require n > 0

  zeros = n.leading_zeros()
  Int(top_points[Int((n <<% zeros) >> 55)]) - zeros * points_per_bit
}
