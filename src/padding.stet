// Finds the spaces at the ends of the account's names. Nobody sees them, but they spoil a match.
import ./document { Span }
import ./hidden

// Whether this is a tab or any kind of space.
pub fn is_space(char: Char) -> Bool { char == ' ' or hidden.kind(char) == :blank }

fn is_space_or_invisible(char: Char) -> Bool {
  char == ' ' or hidden.kind(char) is some(:blank | :invisible)
}

fn ends_line(char: Char) -> Bool { char == '\n' or hidden.kind(char) == :line_break }

// Returns where a name is without the spaces at its ends, and any invisible characters beyond them.
pub fn core(name: [Char]) -> Span {
  claim result.end <= name.size

  first = name.find_where(char => not is_space_or_invisible(char))
    else return Span { start: 0, end: name.size }
  last =
    name.find_last_where(char => not is_space_or_invisible(char)) else panic("something is seen")
  Span {
    start: name[..first].find_last_where(is_space).map(space => space + 1) else 0,
    end: name[last..].find_where(is_space).map(space => last + space) else name.size,
  }
}

pub fn unpadded(name: [Char]) -> [Char] {
  span = core(name)
  name[span.start..span.end]
}

pub fn is_padded(name: [Char]) -> Bool { core(name).size() < name.size }

// Returns each line of the account on which something can be seen.
pub fn names(account: [Char]) -> List<Span> {
  claim every name in result { name.end <= account.size }

  var found = List<Span>(), start = 0
  while start < account.size {
    size = account[start..].find_where(ends_line) else (account.size - start)
    if not account[start..start + size].all(is_space_or_invisible) {
      found.push(Span { start, end: start + size })
    }

    start += size + 1
  }

  found
}

// Returns each of those that has a space at an end.
pub fn padded_names(account: [Char]) -> List<Span> {
  claim every name in result { name.end <= account.size }

  names(account).filter(name => is_padded(account[name.start..name.end]))
}

// Returns the line that `span` is on, if nothing else on that line can be seen.
pub fn line_around(chars: [Char], span: Span) -> Span? {
  claim if result is some(line) {
    line.start <= span.start and span.end <= line.end <= chars.size
  }

  before = chars[..span.start].find_last_where(char => not is_space_or_invisible(char))
  after =
    chars[span.end..].find_where(char => not is_space_or_invisible(char)).map(gap => span.end + gap)
  if [before, after].any(edge => edge is some(at) and not ends_line(chars[at])) { return none }

  Span { start: before.map(at => at + 1) else 0, end: after else chars.size }
}

expect core(" \u{200b}\ta\u{200b} b\u{200b}\u{a0}".char_list()) == Span { start: 3, end: 8 }

expect padded_names("a\r\n \t\n b\r\nc d\u{2028}e ".char_list())
  == [Span { start: 6, end: 8 }, Span { start: 14, end: 16 }]
