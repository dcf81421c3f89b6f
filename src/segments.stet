// Cuts a text wherever a name can begin or end.
import unicode
import ./alphabets
import ./document { Span }
import ./hidden { is_invisible }
import ./words

pub fn is_unspaced(char: Char) -> Bool {
  alphabets.alphabet(char) is some(script) and alphabets.is_unspaced(script)
}

// Whether a name can't end between these two.
fn are_joined(before: Char, after: Char) -> Bool {
  if not (words.is_spelling(before) and words.is_spelling(after)) { return false }

  // The vowel or the last consonant of a Korean syllable may be a character with no width.
  alphabets.is_mark(after)
    or unicode.char_width(after) == 0
    or not (is_unspaced(before) or is_unspaced(after))
}

// Returns what names are made of: each word, sign and space, and each letter of an alphabet that
// has no spaces. Only invisible characters lie between them.
pub fn split(chars: [Char]) -> List<Span> {
  var found = List<Span>()
  for at, char in chars {
    if is_invisible(char) { continue }

    if found.last() is some(last) and are_joined(chars[last.end - 1], char) {
      found[found.size - 1] = Span { start: last.start, end: at + 1 }
    } else {
      found.push(Span { start: at, end: at + 1 })
    }
  }

  found
}
