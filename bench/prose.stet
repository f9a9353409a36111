// Makes up any amount of text in a language, from a page of it.

import random { Rng }

const vocabulary_size = 30_000

// The words follow Zipf's law. The commonest are the sample's own, and the rest are invented, so
// that the text has about as many different trigrams as real prose does.
pub fn imitate(sample: Str, size: Size, edit rng: Rng) -> Text {
  words = vocabulary(sample, edit rng)
  var text = ""
  while text.size < size {
    rank = F64(words.size / 2).pow(rng.float()) * 2.0 - 2.0
    text.add(words[rank.to_int() else panic("a rank isn't finite")])
    text.push(' ')
  }

  text
}

fn vocabulary(sample: Str, edit rng: Rng) -> List<Text> {
  var counts = Map<Text, Int>()
  for word in sample.words() { counts.increment(word) }
  var words = counts.keys().sorted_by(word => -(counts.get(word) else 0))

  // A new word is the start of one real word and the end of another.
  real = words.map(word => word.char_list())
  while words.size < vocabulary_size {
    (head, tail) = (real[rng.below(real.size)], real[rng.below(real.size)])
    start = head.first_items(rng.between(2, 4))
    if start.last() is some(c) and c is '.' | ',' | '?' | '!' | ':' { continue }
    words.push(Text.from_chars(start + tail.last_items(rng.between(2, 4))))
  }

  words
}
