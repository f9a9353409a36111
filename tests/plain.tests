// A plain version of the detector, which the real one has to agree with exactly. It works on whole
// words, keeps nothing between keystrokes but the text, and shares no code with the real one.

import unicode
import wronglayout { Layout, Run, Scores, Suggestion }
import ../src/saving { Saved, SavedLayout }

// A layout's keys and its language. `totals` has the sums over `slots`, with -1 for any letter.
type Side {
  listing: Text,
  keys: List<Char>,
  letters: List<Char>,
  slots: List<u32>,
  totals: Map<Total, Int>,
}

type Total = counts(Int, Int) | kinds(Int, Int)

fn Side.new(saved: SavedLayout) -> Side {
  var side = Side { listing: saved.keys, keys: [], letters: [], slots: saved.slots, totals: Map() }
  for c in saved.keys.chars {
    small = unicode.lower_char(c)
    side.keys.push(if saved.keys.contains("{small}") or side.keys.has(small) { c } else { small })
    if unicode.is_letter(c) or is_mark(c) { side.letters.push_unique(small) }
  }

  side.recount()
  side
}

fn is_mark(c: Char) -> Bool { unicode.category(c) is :nonspacing_mark | :spacing_mark }
fn is_decoration(c: Char) -> Bool { is_mark(c) or unicode.is_default_ignorable(c) }

fn Side.code(self, c: Char) -> Int { (@letters.find(unicode.lower_char(c)) else -1) + 1 }
fn Side.total(self, total: Total) -> Int { @totals.get(total) else 0 }

fn Side.add_to_totals(edit self, trigram: Int, count: Int, is_new: Bool) {
  (a, b, c) = (trigram / 4096, trigram / 64 % 64, trigram % 64)
  @totals.get_or_insert(:counts(a, b), 0) += count
  if is_new {
    for (middle, last) in [(b, c), (b, -1), (-1, c), (-1, -1)] {
      @totals.increment(:kinds(middle, last))
    }
  }
}

fn Side.recount(edit self) {
  @totals = Map()
  for slot in copy @slots {
    if slot != 0 { @add_to_totals(slot / 16_384, slot % 16_384, true) }
  }
}

// The places in a trigram's two buckets.
fn Side.places(self, trigram: Int) -> (List<Int>, List<Int>) {
  half = @slots.size / 16
  left = trigram * 0x9e37_79b1 % (1 << 32) * half / (1 << 32)
  right = trigram * 0x85eb_ca6b % (1 << 32) * half / (1 << 32) + half
  (List.filled_by(8, lane => 8 * left + lane), List.filled_by(8, lane => 8 * right + lane))
}

fn Side.find(self, trigram: Int) -> Int? {
  (left, right) = @places(trigram)
  (left + right).first_where(at => @slots[at] != 0 and @slots[at] / 16_384 == trigram)
}

fn Side.add(edit self, trigram: Int) {
  loop {
    if @find(trigram) is some(at) {
      if @slots[at] % 16_384 < 16_383 {
        @slots[at] += 1
        @add_to_totals(trigram, 1, false)
        return
      }
    } else {
      (left, right) = @places(trigram)
      (free_left, free_right) =
        (left.filter(at => @slots[at] == 0), right.filter(at => @slots[at] == 0))
      if (if free_left.size >= free_right.size { free_left } else { free_right }) is [at, ..] {
        @slots[at] = u32(trigram * 16_384 + 1)
        @add_to_totals(trigram, 1, true)
        return
      }
    }

    for edit slot in @slots {
      count = slot % 16_384
      slot = if count < 2 { 0 } else { slot - count + count / 2 }
    }

    @recount()
  }
}

// The trigrams of each chain of letters, including the one that ends it.
fn Side.trigrams(self, chars: [Char]) -> List<Int> {
  var found = List<Int>(), context = 0
  for code in chars.map(c => @code(c)) + [0] {
    if code != 0 or context != 0 { found.push(context * 64 + code) }
    context = if code == 0 { 0 } else { context % 64 * 64 + code }
  }

  found
}

// 100 * log2(n), from its nine leading bits.
fn points(n: Int) -> Int {
  exponent = u64(n).bit_width() - 1
  leading = (n << 8) >> exponent
  100 * exponent + ((100.0 * (F64(leading) / 256.0).log2()).round().to_int() else panic("no log"))
}

fn Side.cost(self, chars: [Char]) -> Int {
  var cost = 0
  for trigram in @trigrams(chars) {
    (a, b, c) = (trigram / 4096, trigram / 64 % 64, trigram % 64)
    count: Int = if @find(trigram) is some(at) { @slots[at] % 16_384 } else { 0 }
    letter_whole = @total(:kinds(-1, -1)) + @letters.size + 1
    pair_part = letter_whole * @total(:kinds(b, c)) + 4 * (@total(:kinds(-1, c)) + 1)
    pair_whole = letter_whole * (@total(:kinds(b, -1)) + 4)
    cost += points(pair_whole * (@total(:counts(a, b)) + 8))
    cost -= points(pair_whole * count + 8 * pair_part)
  }

  for at, c in chars {
    if @code(c) == 0 { cost += 400 } else if at > 0 and @code(chars[at - 1]) == 0 { cost += 500 }
  }

  cost
}

pub type Plain {
  margin: Int,
  pub learns_from_typing: Bool,
  sides: [Side; 2],
  protected: List<Text>,
  before_cursor: Text = "",
  word_start: Size = 0,
  is_ended: Bool = false,
}

pub fn Plain.new(saved: Saved) -> Plain {
  sides = [Side.new(saved.layouts[0]), Side.new(saved.layouts[1])]
  protected = Set.of(saved.protected).keys()
  Plain { margin: saved.margin, learns_from_typing: saved.learns_from_typing, sides, protected }
}

pub fn Plain.saved(self) -> Saved {
  layouts = [0, 1].map(n => SavedLayout { keys: @sides[n].listing, slots: @sides[n].slots })
  Saved {
    margin: @margin,
    learns_from_typing: @learns_from_typing,
    layouts: [layouts[0], layouts[1]],
    protected: @protected,
  }
}

fn Plain.side_of(self, c: Char) -> Int? { @sides.find_where(side => side.code(c) != 0) }

fn Plain.is_letter(self, c: Char) -> Bool {
  @side_of(c) is not none or (unicode.is_letter(c) and not is_decoration(c))
}

fn Plain.scored_chars(self, text: Str) -> List<Char> {
  text.char_list().filter(c => @side_of(c) is not none or not is_decoration(c))
}

fn Plain.is_mention(self, word: Str) -> Bool { @scored_chars(word).first() == '@' }

fn Plain.retype(self, c: Char, side: Int) -> Char {
  (own, other) = (@sides[side].keys, @sides[1 - side].keys)
  if own.find(c) is some(at) { return other[at] }
  if own.find(unicode.lower_char(c)) is some(at) { unicode.upper_char(other[at]) } else { c }
}

pub fn Plain.learn(edit self, text: Str) {
  chars = @scored_chars(text)
  for edit side in @sides {
    for trigram in side.trigrams(chars) { side.add(trigram) }
  }
}

// If the first letter is a capital, that layout's capitals are set aside. The other letters have to
// be of one layout.
fn Plain.typed_in(self, chars: [Char]) -> Int? {
  if chars.any(c => unicode.is_letter(c) and @side_of(c) is none) { return none }
  letters = chars.filter(c => @side_of(c) is not none)
  first = try letters.first()
  others = letters.filter(c => {
    not (unicode.is_upper(first) and unicode.is_upper(c) and @side_of(c) == @side_of(first))
  })

  side = @side_of(others.first() else first)
  if others.all(c => @side_of(c) == side) { side } else { none }
}

fn Plain.score(self, word: Str) -> Scores? {
  if @sides.any(side => side.totals.is_empty()) { return none }
  chars = @scored_chars(word)
  side = try @typed_in(chars)
  lost_capitals = chars.count(c => {
    @side_of(c) == side and unicode.is_upper(c) and not unicode.is_upper(@retype(c, side))
  })

  Scores {
    typed_in: Layout.all[side],
    as_typed: @sides[side].cost(chars),
    converted: @sides[1 - side].cost(chars.map(c => @retype(c, side))) + 300 * lost_capitals,
  }
}

fn is_quote_or_bracket(c: Char) -> Bool {
  c is '"' | '\'' or unicode.category(c).label is "Ps" | "Pe" | "Pi" | "Pf"
}

fn Plain.name_of(self, word: Str) -> Text {
  var chars = @scored_chars(word).map(c => unicode.fold_char(c))
  while chars.first() is some(c) and is_quote_or_bracket(c) { chars.remove(0) }
  while chars.last() is some(c) and (is_quote_or_bracket(c) or ".,:;!?".char_list().has(c)) {
    _ = chars.pop()
  }

  Text.from_chars(chars)
}

// The only marks in a name are a layout's letters.
fn is_alphanumeric(c: Char) -> Bool { unicode.is_letter(c) or is_mark(c) or unicode.is_digit(c) }

fn spelling_of(name: Str) -> List<Char> {
  unicode.trim_where(name, c => not is_alphanumeric(c)).char_list()
}

pub fn Plain.protect(edit self, text: Str) {
  for word in unicode.words(text) { @protected.push_unique(@name_of(word)) }
}

pub fn Plain.unprotect(edit self, text: Str) {
  for word in unicode.words(text) {
    if @protected.find(@name_of(word)) is some(at) { @protected.swap_remove(at) }
  }
}

pub fn Plain.is_protected(self, word: Str) -> Bool {
  spelling = spelling_of(@name_of(word))
  protected = @protected.map(name => spelling_of(name))
  is_inside = [false] + spelling.map(c => is_alphanumeric(c)) + [false]
  for start in 0..spelling.size {
    if is_inside[start] or not is_inside[start + 1] { continue }
    for end in start + 1..=spelling.size {
      if not is_inside[end] or is_inside[end + 1] { continue }
      if protected.has(spelling[start..end]) { return true }
    }
  }

  protected.has(spelling)
}

fn Plain.suggest(self, word: Str, start: Size, least_lead: Int) -> Suggestion? {
  scores = try @score(word)
  if scores.as_typed - scores.converted < least_lead { return none }
  if @is_protected(word) or @is_mention(word) { return none }
  changes = word.char_list().map(c => (c, @retype(c, Int(scores.typed_in))))
  if changes.all(((_, after)) => not @is_letter(after)) {
    for (before, after) in changes {
      if @is_letter(before) and after != '.' and after != ',' { return none }
    }
  }

  replacement = Text.from_chars(changes.map(((_, after)) => after))
  Suggestion { start, original: word, replacement, scores }
}

type Word { text: Text, start: Size, line: Int }

fn line_at(text: Str, at: Size) -> Int { text.bytes[..at].count(byte => byte is '\n' | '\r') }

fn words_in(text: Str) -> List<Word> {
  var found = List<Word>(), start = 0
  for word in unicode.words(text) {
    start += text[start..].find_bytes(word) else panic("a word isn't in its text")
    found.push(Word { text: word, start, line: line_at(text, start) })
    start += word.size
  }

  found
}

pub fn Plain.check(self, text: Str) -> List<Suggestion> {
  words_in(text).filter_map(word => @suggest(word.text, word.start, @margin))
}

// The words that runs don't pass over.
fn Plain.counted_words(self, text: Str) -> List<Word> {
  words_in(text).filter(word => {
    not @is_mention(word.text) and word.text.chars.any(c => @is_letter(c))
  })
}

pub fn Plain.find_runs(self, text: Str) -> List<Run> {
  @counted_words(text).chunks_by(word => word.line).flat_map(line => @runs_on(line))
}

pub fn Plain.run_at_cursor(self, text: Str) -> Run? {
  last = try @counted_words(text).last_where(word => word.line == line_at(text, text.size))
  @find_runs(text).first_where(run => run.words.any(word => word.start == last.start))
}

fn Plain.runs_on(self, line: [Word]) -> List<Run> {
  layouts = line.map(word => @score(word.text)?.typed_in)
  joining = line.map(word => @suggest(word.text, word.start, -400))
  is_flagged = line.map(word => @suggest(word.text, word.start, @margin) is not none)
  places = List.filled_by(line.size, at => at)

  var runs = List<Run>()
  for stretch in places.chunks_by(at => (joining[at] is not none, layouts[at]?.name else "")) {
    flagged = stretch.filter(at => is_flagged[at])
    if flagged.is_empty() { continue }
    (first, last) = (stretch[0], stretch[stretch.size - 1])
    var left = copy stretch
    if first > 0 and layouts[first - 1] == layouts[first] { left.retain(at => at >= flagged[0]) }
    if last + 1 < line.size and layouts[last + 1] == layouts[last] {
      left.retain(at => at <= flagged[flagged.size - 1])
    }

    whole = run_of(left.filter_map(at => joining[at]))
    if whole.lead >= @margin {
      runs.push(whole)
    } else {
      for word in flagged.filter_map(at => joining[at]) { runs.push(run_of([word])) }
    }
  }

  runs
}

fn run_of(words: [Suggestion]) -> Run {
  lead = words.sum(word => word.scores.as_typed) - words.sum(word => word.scores.converted)
  Run { typed_in: words[0].scores.typed_in, lead, words }
}

pub fn Plain.learn_sent(edit self, message: Str) {
  if message.char_list().size > 2000 { return }
  runs = @find_runs(message)
  words = words_in(message).filter(word => {
    @score(word.text) is not none
      and word.text.char_count() <= 40
      and runs.all(run => run.words.all(mistyped => mistyped.start != word.start))
  })

  for word in words { @learn(word.text) }
}

pub fn Plain.scores(self) -> Scores? {
  if @is_ended { none } else { @score(@before_cursor[@word_start..]) }
}

pub fn Plain.end_word(edit self) -> Suggestion? {
  if @is_ended { return none }
  word: Text = @before_cursor[@word_start..]
  suggestion = @suggest(word, @word_start, @margin)
  may_learn = suggestion is none and @scores() is not none and word.char_count() <= 40
  if may_learn and @learns_from_typing { @learn(word) }
  @is_ended = true
  suggestion
}

pub fn Plain.press(edit self, c: Char) -> Suggestion? {
  suggestion = if c.is_space() { @end_word() } else { none }
  @before_cursor.push_char(c)
  @is_ended = false
  if c.is_space() { @word_start = @before_cursor.size }
  suggestion
}

pub fn Plain.resume(edit self, before_cursor: Str) {
  @before_cursor = before_cursor
  @is_ended = false
  @word_start = unicode.split_suffix_where(before_cursor, c => not c.is_space()).0.size
}
