// Positions as a person counts them: lines and columns from 1, with a column for each code point.

pub data Position { line: Int, column: Int }

// Where each line of a text starts, so that finding a position doesn't take a pass over the text.
pub type Lines { starts: List<Int> }

pub fn Lines.new(chars: [Char]) -> Lines {
  var starts: List<Int> = [0]
  for at, char in chars {
    if char == '\n' { starts.push(at + 1) }
  }

  Lines { starts }
}

pub fn Lines.position(self, at: Size) -> Position {
  line = @starts.partition_point(start => start <= at)
  Position { line, column: at - @starts[line - 1] + 1 }
}

test "a position is what counting from the start gives" (breaks: List<Bool>) {
  chars: List<Char> = breaks.map(is_break => if is_break { '\n' } else { '\u{200b}' })
  lines = Lines.new(chars)
  var line = 1, column = 1
  for at in 0..=chars.size {
    expect lines.position(at) == Position { line, column }
    (line, column) = if chars.get(at) == '\n' { (line + 1, 1) } else { (line, column + 1) }
  }
}
