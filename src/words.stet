// Splits a text into words, and into names, which are words with signs between them.
import unicode { Script }
import ./alphabets
import ./document { Span }
import ./ends
import ./hidden
import ./lookalikes

// A sign that joins the words of a domain, an address or a name. The findings treat both kinds
// alike, but the check only lets the second join an address to the word before it.
pub type Connector = of_any_name | of_address

table ascii_connector(char: Char) -> Connector? {
  '.' or '-' or '_' or '@' => :of_any_name
  '+' or '\''              => :of_address
  else                     => none
}

// Returns the kind of connector that this is, or passes for.
pub fn connector(char: Char) -> Connector? {
  if lookalikes.is_ascii(char) { return ascii_connector(char) }
  if lookalikes.plain(char).char_list() is [plain] { ascii_connector(plain) } else { none }
}

fn is_connector(char: Char) -> Bool { connector(char) is not none }

// Whether this is a letter, a digit or an accent, or has no standard appearance and so may be one.
pub fn is_spelling(char: Char) -> Bool {
  if char is ' '..='~' { return char is 'a'..='z' | 'A'..='Z' | '0'..='9' }
  if hidden.kind(char) is some(kind) { return kind is :unprintable }

  is_written = unicode.is_letter(char)
    or alphabets.is_mark(char)
    or unicode.category(char) is :decimal_number | :letter_number
  is_written and not is_connector(char)
}

// Returns how many letters and digits a word has. An accent goes with its letter.
pub fn letter_count(word: [Char]) -> Size {
  word.count(char => is_spelling(char) and not alphabets.is_mark(char))
}

fn is_in_word(chars: [Char], at: Size, follows_word: Bool) -> Bool {
  if not hidden.is_invisible(chars[at]) { return is_spelling(chars[at]) }
  ends.is_in_word(chars, at, follows_word)
}

// Whether `words` would find any.
pub fn has_word(chars: [Char]) -> Bool {
  for at in 0..chars.size {
    if is_in_word(chars, at, follows_word: false) { return true }
  }

  false
}

fn is_word_break(before: Script, after: Script) -> Bool {
  before != after and (alphabets.is_unspaced(before) or alphabets.is_unspaced(after))
}

// Whether this letter of an unspaced alphabet is only standing in for a Latin one, as Myanmar ဝ may
// for o. It isn't if it begins a word of its own alphabet.
fn is_stand_in(chars: [Char], at: Size, script: Script) -> Bool {
  if not (alphabets.is_unspaced(script) and lookalikes.is_listed_as_ascii(chars[at])) {
    return false
  }

  if at > 0 and chars[at - 1] == chars[at] { return true }

  next = chars[at..].first_where(char => char != chars[at]) else return true
  alphabets.alphabet(next) != script
}

// Whether the spans are in order, don't overlap and end by `end`.
pub spec fn are_apart(spans: [Span], end: Int) -> Bool {
  every j, span in spans {
    span.end <= end and every i in 0..j { spans[i].end <= span.start }
  }
}

// Returns each run of letters, digits and accents, with the invisible characters that touch it.
pub fn words(chars: [Char]) -> List<Span> {
  claim are_apart(result, chars.size)

  var found = List<Span>(), start = 0, last_alphabet: Script? = none
  for at, char in chars {
    invariant start <= at and are_apart(found, start)

    if not is_in_word(chars, at, follows_word: start < at) {
      if start < at { found.push(Span { start, end: at }) }
      (start, last_alphabet) = (at + 1, none)
    } else if unicode.is_letter(char)
        and alphabets.alphabet(char) is some(script)
        and not is_stand_in(chars, at, script) {
      if last_alphabet is some(before) and is_word_break(before, script) {
        found.push(Span { start, end: at })
        start = at
      }

      last_alphabet = script
    }
  }

  if start < chars.size { found.push(Span { start, end: chars.size }) }
  found
}

// Returns the words, with those that have one connector between them joined, as in "ann@shop.com".
pub fn names(chars: [Char]) -> List<Span> {
  claim every name in result { name.end <= chars.size }

  var found = List<Span>()
  for word in words(chars) {
    if found.last() is some(name) and name.end + 1 == word.start and is_connector(chars[name.end]) {
      found[found.size - 1] = Span { start: name.start, end: word.end }
    } else {
      found.push(word)
    }
  }

  found
}
