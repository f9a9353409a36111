// Times the chat of a team of 50, who each have a detector.
//
//     team [MESSAGES_PER_TURN [ENGLISH_FILE HEBREW_FILE]]
//
// By default they take turns after every message, which is the hardest on the processor's caches,
// and the prose is made up. It prints a checksum of the answers, and logs the times.

import crc
import io
import random { Rng }
import wronglayout { Conversion, Detector, KeyMap, Layout, Scores, Suggestion }
import ./prose

const english: Str = embed "../demo/english.txt"
const hebrew: Str = embed "../demo/hebrew.txt"

const team_size = 50
const training_size = 500_000
const protected_count = 200
const message_count = 20_000
const messages_between_saves = 1000

// Words with a space after each, and the offset of each word. People learn the start of the text,
// and their messages go round all of it.
type Prose { text: Text, starts: List<u32> }

fn Prose.new(source: Str) -> Prose {
  var text = "", starts = [u32(0)].list()
  for word in source.words() {
    text.add(word)
    text.push(' ')
    starts.push(u32(text.size))
  }

  Prose { text, starts }
}

fn Prose.word_count(self) -> Int { @starts.size - 1 }

fn Prose.quote(self, first: Int, count: Int) -> Str {
  @text[@starts[first]..@starts[first + count] - 1]
}

type Chat {
  keys: KeyMap = KeyMap.english_hebrew(),
  rng: Rng = random.new(2),
  next_words: [Int; 2] = [0, 0],
  text: Text = "",
  suggestions: List<Suggestion> = [],
  keys_until_backspace: Int = 30,
  keystrokes: Int = 0,
  conversions: Int = 0,
  checksum: u64 = 0,
}

fn Chat.record(edit self, n: Int) { @checksum = @checksum *% 31 +% u64.wrap(n) }

fn Chat.show(edit self, scores: Scores?) {
  @keystrokes += 1
  if scores is some(found) { @record(found.as_typed * 3 + found.converted) }
}

fn Chat.type_in(edit self, edit detector: Detector, keys: Str) {
  for c in keys.chars {
    @text.push_char(c)
    if detector.press(c) is some(suggestion) { @suggestions.push(suggestion) }
    @show(detector.scores())

    @keys_until_backspace -= 1
    if @keys_until_backspace == 0 {
      @keys_until_backspace = @rng.between(15, 45)
      @retype_last(edit detector, c)
    }
  }
}

// A backspace, and then the same key again.
fn Chat.retype_last(edit self, edit detector: Detector, c: Char) {
  _ = @text.pop()
  if @suggestions.last() is some(last) and last.end() == @text.size { _ = @suggestions.pop() }
  detector.resume(@text)
  @show(detector.scores())

  @text.push_char(c)
  if detector.press(c) is some(suggestion) { @suggestions.push(suggestion) }
  @show(detector.scores())
}

fn Chat.send(edit self, edit detector: Detector, languages: [Prose; 2]) {
  layout = Layout.all[@rng.below(2)]
  language = languages[Int(layout)]
  count = @rng.between(3, 25)
  edit next_word = @next_words[Int(layout)]
  first = if next_word + count <= language.word_count() { next_word } else { 0 }
  next_word = first + count

  message = language.quote(first, count)
  half = if @rng.below(10) == 0 { language.quote(first, count / 2) } else { "" }
  mistyped = @keys.retype(half, layout)

  @text.clear()
  @suggestions.clear()
  detector.resume("")
  if @rng.below(20) == 0 {
    @text.add(mistyped)
    @text.add(message[half.size..])
    @suggestions = detector.check(@text)
  } else {
    @type_in(edit detector, mistyped)
    @type_in(edit detector, message[half.size..])
    if detector.end_word() is some(suggestion) { @suggestions.push(suggestion) }
  }

  @record(@suggestions.size)
  if not half.is_empty() and not @suggestions.is_empty() { @convert(edit detector) }
}

fn Chat.convert(edit self, edit detector: Detector) {
  conversion = Conversion.apply(edit @text, @suggestions)
  @conversions += 1
  if @rng.below(10) == 0 { conversion.undo(edit @text) }
  detector.resume(@text)
  @record(crc.crc32(0, @text))
}

fn new_detector(languages: [Prose; 2], edit rng: Rng) -> Detector {
  var detector = Detector.new(KeyMap.english_hebrew())
  for language in languages { detector.learn(language.text.first_bytes(training_size)) }
  for n in 0..protected_count {
    language = languages[n % 2]
    term = language.quote(rng.below(language.word_count()), 1)
    detector.protect(if n % 4 == 0 { "{term}.js" } else { "{term}{n % 7}" })
  }

  detector
}

fn read_languages() -> [Prose; 2] {
  if Env.args() is [_, first, second] {
    return [Prose.new(io.read_text("{first}")), Prose.new(io.read_text("{second}"))]
  }

  var rng = random.new(1)
  first = Prose.new(prose.imitate(english, 2 * training_size, edit rng))
  [first, Prose.new(prose.imitate(hebrew, 2 * training_size, edit rng))]
}

fn main() {
  turn = Env.args().first()?.to_int() else 1
  languages = read_languages()
  var chat = Chat {}, team = List<Detector>(), saving = 0s

  start = Clock.monotonic()
  for _ in 0..team_size { team.push(new_detector(languages, edit chat.rng)) }
  learning = Clock.monotonic() - start

  for _ in 0..message_count by messages_between_saves {
    for _ in 0..messages_between_saves by turn {
      for edit detector in team {
        for _ in 0..turn { chat.send(edit detector, languages) }
      }
    }

    before = Clock.monotonic()
    for edit detector in team {
      saved = detector.to_bytes()
      detector = Detector.from_bytes(saved)
      chat.record(crc.crc32c(0, saved))
    }

    saving += Clock.monotonic() - before
  }

  total = Clock.monotonic() - start
  Console.print("{chat.keystrokes} keys, {chat.conversions} conversions, checksum {chat.checksum}")
  Log.line("{total}: learning {learning}, chatting {total - learning - saving}, saving {saving}")
}
