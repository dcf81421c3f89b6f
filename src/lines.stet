// Positions as a person counts them: lines and columns from 1, with a column for each code point.

pub data Position { line: Int, column: Int }

// The line of the character at `at`, which is one more than the line feeds before it.
pub spec fn line_of(chars: [Char], at: Int) -> Int {
  claim result >= 1

  if not (0 < at <= chars.size) { return 1 }
  line_of(chars, at - 1) + if chars[at - 1] == '\n' { 1 } else { 0 }
}

// Its column, which is one more than the characters between it and the last line feed.
pub spec fn column_of(chars: [Char], at: Int) -> Int {
  if not (0 < at <= chars.size) or chars[at - 1] == '\n' { return 1 }
  column_of(chars, at - 1) + 1
}

// Whether these are where the lines start, as far as `end`.
spec fn are_starts(starts: [Int], chars: [Char], end: Int) -> Bool {
  every at in 0..=end {
    line_of(chars, at) <= starts.size
      and starts[line_of(chars, at) - 1] == at - column_of(chars, at) + 1
      and every i, start in starts { (start <= at) == (i < line_of(chars, at)) }
  }
}

// Where each line of a text starts, so that finding a position doesn't take a pass over the text.
pub type Lines {
  starts: List<Int>,
  pub readonly size: Size,
  pub readonly chars: ProofOnly<List<Char>>,
}
  claim @size == @chars.size and are_starts(@starts, @chars, @chars.size)

pub fn Lines.new(chars: [Char]) -> Lines {
  claim result.chars == chars

  var starts: List<Int> = [0]
  for at, char in chars {
    invariant starts.size == line_of(chars, at) and are_starts(starts, chars, at)

    if char == '\n' { starts.push(at + 1) }
  }

  Lines { starts, size: chars.size, chars: proof_only(chars) }
}

pub fn Lines.position(self, at: Size) -> Position {
  require at <= @size
  claim result.line == line_of(@chars, at) and result.column == column_of(@chars, at)

  line = @starts.partition_point(start => start <= at)
  Position { line, column: at - @starts[line - 1] + 1 }
}

test "a position is what counting from the start gives" (breaks: List<Bool>) {
  chars: List<Char> = breaks.map(is_break => if is_break { '\n' } else { '\u{200b}' })
  lines = Lines.new(chars)
  var line = 1, column = 1
  for at in 0..=chars.size {
    expect lines.position(at) == Position { line, column }
    (line, column) = if chars.get(at) == '\n' { (line + 1, 1) } else { (line, column + 1) }
  }
}
