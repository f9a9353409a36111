// Sums over a table of trigrams, which are kept so that scoring a letter needs just one lookup in
// it.

import ./keymap { no_letter }
import ./trigrams { Letter, Table, Trigram, letter_codes, letters_of, max_count }

type Sum = u32 where it <= letter_codes * max_count

// All that a keystroke needs to know about a pair of letters, side by side in eight bytes.
pub data PairTotals {
  starting: Sum = 0,  // The sum of the counts of the trigrams that start with it
  closing: u16 = 0,   // The count of the one of those that ends a chain
  ending: u16 = 0,    // How many different trigrams end with it
}

// How many different trigrams have a letter in the middle, last, and just before the end of a
// chain.
pub data LetterTotals { middle: u16 = 0, last: u16 = 0, closing: u16 = 0 }

// `pairs` is a square, with a row for each first letter. It's only as wide as the alphabet, since
// the less room a detector takes, the more of it stays in the processor's cache.
pub data Totals {
  trigrams: u32 = 0,
  width: u32,
  pairs: List<PairTotals>,
  letters: [LetterTotals; letter_codes] = [LetterTotals {}; letter_codes],
}

pub simd fn Totals.of(counts: Table, letter_count: Letter) -> Totals {
  // Saved bytes could have letters that the layout doesn't.
  width = u32(max(letter_count, counts.highest_letter())) + 1
  var totals = Totals { width, pairs: List.filled(width * width, PairTotals {}) }
  counts.each((trigram, count) => {
    (a, b, c) = letters_of(trigram)
    totals.pairs[totals.place_of(b, c)].ending += 1
    edit pair = totals.pairs[totals.place_of(a, b)]
    pair.starting += count
    pair.closing += u16(count) * u16(c == no_letter)
  })

  for b in 0..Int(width) {
    for c in 0..Int(width) {
      ending = totals.pairs[b * width + c].ending
      if ending > 0 { totals.add_endings(u8(b), u8(c), ending) }
    }
  }

  totals
}

inline fn Totals.place_of(self, a: Letter, b: Letter) -> Int { Int(a) * @width + b }

inline fn Totals.add_endings(edit self, b: Letter, c: Letter, trigrams: u16) {
  @letters[b].middle += trigrams
  @letters[c].last += trigrams
  if c == no_letter { @letters[b].closing += trigrams }
  @trigrams += trigrams
}

// Follows a count that has gone up by one. `is_closing` says if its last letter is `no_letter`.
pub inline fn Totals.add_again(edit self, trigram: Trigram, is_closing: Bool) {
  (a, b, _) = letters_of(trigram)
  edit pair = @pairs[@place_of(a, b)]
  pair.starting += 1
  if is_closing { pair.closing += 1 }
}

// Follows a trigram that has been counted for the first time.
pub fn Totals.add_new(edit self, trigram: Trigram) {
  (_, b, c) = letters_of(trigram)
  @add_again(trigram, c == no_letter)
  @pairs[@place_of(b, c)].ending += 1
  @add_endings(b, c, 1)
}
