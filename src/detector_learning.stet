// Which of its user's words a detector learns, as each is typed and when a message is sent.

part of wronglayout

// Anything longer is likely a token or a key that was held down, which would crowd out real words.
const longest_learned_word = 40

// Anything longer is likely a paste, such as a log, whose counts could halve the real ones away.
const longest_learned_message = 2000

// Suggests or learns the word that's being typed, and moves past the whitespace after it, if any.
simd fn Detector.judge(edit self, space: Char?) -> Suggestion? {
  require if space is some(c) { c.is_space() }

  claim @margin == old @margin and @learns_from_typing == old @learns_from_typing
  claim if result is some(suggestion) { (old self).may_suggest(suggestion) }
  claim (old self).is_verdict(result) and @current.is_ended == (space is none)
  claim @current.chars() == if space is none { (old @current).chars() } else { [] }
  claim if space is some(c) {
    @current.before_cursor() == (old @current).before_cursor() + "{c}".bytes
  } else {
    @current.before_cursor() == (old @current).before_cursor()
  }

  claim if result is not none or not @learns_from_typing { identical(@model, old @model) }
  claim CurrentWord.teach.calls.size == Int(
    result is none
      and @learns_from_typing
      and (old self).scores() is not none
      and (old @current).char_count() <= longest_learned_word
  )

  // It only scores the word again if that may go on, and was short enough to be learned.
  claim never uses Model.advance except [CurrentWord.rescore]
  claim CurrentWord.rescore.calls.size
    == if space is none { CurrentWord.teach.calls.size } else { 0 }

  // It only adds up a whole table after that has been halved.
  claim never uses Table.each except [Language.learn, Language.end_lesson]
  claim Language.end_lesson never called

  var suggestion: Suggestion? = none
  if @scores() is some(scores) {
    if @suggester().wins(scores) {
      word = @current.text()
      start = @current.cursor - word.size
      suggestion = @suggester().suggest(word, scores, start)
    }

    if suggestion is none
        and @learns_from_typing
        and @current.char_count() <= longest_learned_word {
      @current.teach(edit @model)
      if space is none { @current.rescore(@model) }
    }
  }

  if space is some(c) { @current.skip(@model, c) } else { @current.end() }
  suggestion
}

type Word { start: Size, text: Str }

simd fn Detector.words_to_learn(self, message: Str) -> List<Word> {
  from message

  claim every word in result { @is_taught(message, word.start, word.text) }
  claim every i in 1..result.size { result[i - 1].start < result[i].start }
  claim every start in 0..message.size {
    every text: Text {
      if @is_taught(message, start, text) {
        any word in result { word.start == start and word.text == text }
      }
    }
  }

  if message.char_count() > longest_learned_message { return [] }
  starts_in_runs = starts_of(@find_runs(message))
  var words = List<Word>(), tally = @model.new_tally(), start: Size = 0
  while start < message.size {
    invariant every word in words {
      word.start < start and @is_taught(message, word.start, word.text)
    }

    invariant every i in 1..words.size { words[i - 1].start < words[i].start }
    invariant every at in 0..start {
      every other: Text {
        if @is_taught(message, at, other) {
          any word in words { word.start == at and word.text == other }
        }
      }
    }

    (text, next) = @model.tally_word_at(edit tally, message, start)
    may_learn = tally.scores() is not none and text.char_count() <= longest_learned_word
    if may_learn and not starts_in_runs.has(start) { words.push(Word { start, text }) }
    start = next
  }

  words
}
