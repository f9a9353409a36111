// Laws about several calls. This file is only here for its proofs, and can't be imported by users.

import ./src/runs { words_of }
import ./src/words {
  follows_space, inserted_is_there, is_word_at, replacing_keeps_the_edges, stands_alone,
  word_goes_on,
}
import ./wronglayout { Conversion, Detector, Layout, Run, Suggestion }

// Undoing a conversion restores every byte, even after more has been typed. It always works,
// unless that has added a letter, a digit or a visible mark to a converted word.
pub fn convert_type_and_undo(edit text: Text, suggestions: [Suggestion], more: Str) {
  claim if succeeds { text.bytes == (old text).bytes + more.bytes }
  claim if fails {
    word_goes_on(more, 0) and suggestions.any(last => last.end() == (old text).size)
  }

  conversion: Conversion? = Conversion.apply(edit text, suggestions) catch _ { none }
  text.add(more)
  done = conversion else return
  proof if suggestions.size > 0 {
    end = done.start + done.original.size
    replacing_keeps_the_edges(old text, done.start, end, done.replacement, more)
  }

  done.undo(edit text)
}

// A detector that's saved and then loaded has the same settings, keys, counts and protected words.
pub proof fn save_and_load(detector: Detector, word: Str, layout: Layout) {
  claim if Detector.from_bytes(detector.to_bytes()) returns loaded {
    loaded.margin == detector.margin
      and loaded.learns_from_typing == detector.learns_from_typing
      and loaded.listing(layout) == detector.listing(layout)
      and loaded.counts(layout) == detector.counts(layout)
      and loaded.keeps_name(word) == detector.keeps_name(word)
  }
}

// What `check` suggests for a text can always be converted.
pub fn check_and_convert(detector: Detector, edit text: Text) {
  claim succeeds

  _ = Conversion.apply(edit text, detector.check(text))
}

// A text's runs can always be converted, and one undo then restores every byte.
pub fn convert_runs_and_undo(detector: Detector, edit text: Text) {
  claim succeeds
  claim text == old text

  runs = detector.find_runs(text)
  prove every word in words_of(runs) { is_word_at(text, word.start, word.original) }
  done = Conversion.apply_runs(edit text, runs)
  proof if words_of(runs).size > 0 {
    end = done.start + done.original.size
    replacing_keeps_the_edges(old text, done.start, end, done.replacement, "")
    inserted_is_there(old text, done.start, end, done.replacement, text)
  }

  done.undo(edit text)
}

// No suggestion and no run has any byte of a mention. Converting changes only the words that it's
// given, so the mention stays whole.
pub proof fn mentions_are_spared(detector: Detector, text: Str, at: Size, mention: Str) {
  require is_word_at(text, at, mention), detector.spells_mention(mention)

  claim every word in detector.check(text) { is_clear_of(word, at, mention) }
  claim every run in detector.find_runs(text) {
    every word in run.words { is_clear_of(word, at, mention) }
  }

  claim if detector.run_at_cursor(text) is some(run) {
    every word in run.words { is_clear_of(word, at, mention) }
  }

  prove every word: Suggestion {
    if is_word_at(text, word.start, word.original) {
      is_clear_of(word, at, mention) or (word.start == at and word.original == mention)
    }
  }
}

spec fn is_clear_of(word: Suggestion, at: Int, other: Str) -> Bool {
  word.end() <= at or at + other.size <= word.start
}
