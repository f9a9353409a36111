// Laws about several calls. This file is only here for its proofs, and can't be imported by users.

import ./wronglayout { Conversion, Suggestion }

// Undoing a conversion always works, and restores every byte, even after more has been typed.
pub fn convert_type_and_undo(edit text: Text, suggestions: [Suggestion], more: Str) {
  require every i in 1..suggestions.size { suggestions[i - 1].end() <= suggestions[i].start }

  claim succeeds and text.bytes == (old text).bytes + more.bytes

  conversion: Conversion? = Conversion.apply(edit text, suggestions) catch _ { none }
  text.add(more)
  if conversion is some(done) { done.undo(edit text) }
}
