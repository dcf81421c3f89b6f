// Reads a text as letters, leaving aside their accents and whether they're capital or small. A
// digit, a sign or a space counts as a letter here.
import unicode
import ./alphabets
import ./document { Span }
import ./hidden
import ./lookalikes
import ./words

// A mark that belongs to one script, such as a Thai vowel, is a letter and not an accent.
pub fn is_accent(char: Char) -> Bool {
  not lookalikes.is_ascii(char) and alphabets.is_mark(char) and unicode.script(char) is :inherited
}

// Returns each character that can be seen, together with the accents that follow it.
pub fn split(chars: [Char]) -> List<Span> {
  var found = List<Span>()
  for at, char in chars {
    if hidden.is_invisible(char) { continue }

    if is_accent(char) and found.last() is some(last) and words.is_spelling(chars[last.start]) {
      found[found.size - 1] = Span { start: last.start, end: at + 1 }
    } else {
      found.push(Span { start: at, end: at + 1 })
    }
  }

  found
}

// Returns a letter without its accents or its style. An accent that's on no letter stays.
pub fn bare(letter: Char) -> Text {
  parts = if lookalikes.is_styled(letter) {
    unicode.nfkd("{letter}")
  } else {
    unicode.nfd("{letter}")
  }

  if is_accent(letter) {
    parts
  } else {
    Text.from_chars(parts.chars.filter(part => not is_accent(part)))
  }
}

// The appearances that a letter has as it is, as a small letter and as a capital. They can't be
// merged into one, since Greek ν passes for v, and its capital for N, but v doesn't pass for n.
pub type Looks = List<List<Char>>

pub fn looks(letter: Char) -> Looks {
  plain = bare(letter)
  var found = Looks()
  for form in [plain, unicode.lower(plain), unicode.upper(plain)] {
    found.push_unique(lookalikes.appearance(form.char_list()).char_list())
  }

  found
}

expect looks('É') == [['E'], ['e']] and looks('m') == [['r', 'n'], ['M']]
expect looks('\u{3bd}') == [['v'], ['N']] and looks('0') == [['O']]
expect split("e\u{200b}\u{301}.\u{301}".char_list()).map(span => span.start) == [0, 3, 4]
