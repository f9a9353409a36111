// A program that uses the package. It types some messages key by key, converts the words that are
// flagged, and then undoes that. Its arguments, if it has any, are the messages.

import wronglayout { Conversion, Detector, KeyMap, Suggestion }

const english: Str = embed "english.txt"
const hebrew: Str = embed "hebrew.txt"

const samples: List<Text> = [
  "akuo kfuko' nv akunl?",
  "Hקךךםת איק דקרהקר is down again",
  "try mv or cp",
]

fn show(edit detector: Detector, message: Str) {
  var suggestions = List<Suggestion>()
  detector.resume("")
  for c in message.chars {
    if detector.press(c) is some(suggestion) { suggestions.push(suggestion) }
  }

  if detector.end_word() is some(suggestion) { suggestions.push(suggestion) }

  Console.print("typed      {message}")
  for found in suggestions {
    Console.print("  by {found.scores.lead()} points: {found.original} -> {found.replacement}")
  }

  if suggestions.is_empty() { return }

  var text: Text = message
  conversion = Conversion.apply(edit text, suggestions)
  Console.print("converted  {text}")
  conversion.undo(edit text)
  Console.print("undone     {text}")
}

fn main() {
  var detector = Detector.new(KeyMap.english_hebrew())
  detector.learn(english)
  detector.learn(hebrew)
  detector.protect("mv")  // It would be taken for "צה".

  arguments = Env.args().map(argument => argument.utf8_lossy())
  for message in (if arguments.is_empty() { samples } else { arguments }) {
    show(edit detector, message)
  }
}
