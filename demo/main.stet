// A program that uses the package. It types some messages key by key, converts their runs, undoes
// that, and learns from what's sent. Its arguments, if it has any, are the messages.

import wronglayout { Conversion, Detector, KeyMap, Suggestion }

const english: Str = embed "english.txt"
const hebrew: Str = embed "hebrew.txt"

const samples: List<Text> = [
  "akuo kfuko' nv akunl?",
  "do tbh kt nmkhj kv,jcr",
  "Hקךךםת איק דקרהקר is down again",
  "try mv or cp",
]

// Returns the words that were flagged as they were typed.
fn type_in(edit detector: Detector, message: Str) -> List<Suggestion> {
  detector.resume("")
  var flagged = message.char_list().filter_map(c => detector.press(c))
  if detector.end_word() is some(suggestion) { flagged.push(suggestion) }
  flagged
}

fn show(edit detector: Detector, message: Str) {
  Console.print("typed      {message}")
  for word in type_in(edit detector, message) {
    Console.print("  flagged by {word.scores.lead()} points: {word.original}")
  }

  runs = detector.find_runs(message)
  for run in runs {
    original = run.words.map(word => word.original).join(" ")
    replacement = run.words.map(word => word.replacement).join(" ")
    Console.print("  a run by {run.lead} points: {original} -> {replacement}")
  }

  var text: Text = message
  if not runs.is_empty() {
    conversion = Conversion.apply_runs(edit text, runs)
    Console.print("converted  {text}")
    conversion.undo(edit text)
    Console.print("undone     {text}")
  }

  detector.learn_sent(text)
}

fn main() {
  var detector = Detector.new(KeyMap.english_hebrew())
  detector.learn(english)
  detector.learn(hebrew)
  detector.protect("mv")               // It would be taken for "צה".
  detector.learns_from_typing = false  // Typing would learn the close calls in a run as correct.

  arguments = Env.args().map(argument => argument.utf8_lossy())
  for message in (if arguments.is_empty() { samples } else { arguments }) {
    show(edit detector, message)
  }
}
