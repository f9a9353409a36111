// What counts as a letter or a mark. Scoring, protecting and undoing differ on purpose:
//
//                               Scoring, learning   Protecting        After a converted word
//     A letter                  a letter            spelled           stops an undo
//     A digit                   a symbol            spelled           stops an undo
//     A listed visible mark     a letter            spelled           stops an undo
//     Any other visible mark    passed over         passed over       stops an undo
//     An invisible mark         passed over         passed over       allows it
//     Punctuation or an emoji   a symbol            sets off a part   allows it
//
// A visible mark is a vowel mark, a tone mark or an accent, and it's listed if a layout has a key
// for it. Scoring only has counts for a layout's letters. Protecting has to tell "mp3" from "mp".
// An undo has no key map, and mustn't leave a word in two layouts.
//
// There are two rare exceptions. Scoring and protecting take an invisible mark as a letter if it's
// both combining and listed, and pass over an invisible letter unless it's listed.
//
// Only a key map knows what's listed, so `KeyMap.passes_over` adds that to the tests here.

import unicode

// Scoring takes `c` as a letter of the layout that lists it.
pub fn is_letter_if_listed(c: Char) -> Bool { unicode.is_letter(c) or is_combining(c) }

// Whether `c` is drawn on another character, or not at all. Scoring and protecting pass over it,
// unless it's a layout's letter.
pub fn is_decoration(c: Char) -> Bool { is_combining(c) or is_invisible(c) }

// Whether protecting takes `c` as part of a word's spelling. It has dropped the marks that it
// passes over by then, so any that's left is a layout's letter.
pub fn is_spelled(c: Char) -> Bool { is_letter_or_digit(c) or is_combining(c) }

// Whether typing `c` after a word makes it another word, which stops an undo. An invisible mark
// doesn't, such as the one that ends many emoji.
pub fn extends_word(c: Char) -> Bool {
  is_letter_or_digit(c) or (is_combining(c) and not is_invisible(c))
}

fn is_letter_or_digit(c: Char) -> Bool { unicode.is_letter(c) or unicode.is_digit(c) }

// Whether `c` belongs to the character before it, as a vowel mark or an accent does.
fn is_combining(c: Char) -> Bool { unicode.category(c) is :nonspacing_mark | :spacing_mark }

fn is_invisible(c: Char) -> Bool { unicode.is_default_ignorable(c) }
