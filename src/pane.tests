fn carets(text: Str, motions: [Motion]) -> List<Int> {
  var pane = Pane.new(text), stops = List<Int>()
  pane.fit(11, 2)
  for motion in motions {
    pane.move(motion, false)
    stops.push(pane.document.caret)
  }

  stops
}

expect carets("a\u{200b}\u{200d}b", [:right, :right, :right, :right, :right]) == [1, 2, 3, 4, 4]
expect carets("one  two", [:word_right, :word_right, :word_left, :word_left]) == [5, 8, 5, 0]
expect carets("abcd\nx\nabcd", [:row_end, :down, :down, :down, :page_up]) == [4, 6, 11, 11, 4]
expect carets("abcd\n\u{200b}x", [:row_end, :down, :up, :up]) == [4, 5, 4, 0]
expect carets("first second", [:row_end, :text_end, :row_start]) == [5, 12, 6]

test "the caret stays in the box" (text: Text, motions: List<Motion>, height: u8) {
  var pane = Pane.new(text)
  pane.fit(12, height)
  for motion in motions {
    pane.move(motion, false)
    pane.fit(12, height)
    expect 0 <= pane.top_row <= pane.caret_row() < pane.top_row + max(height, 1)
    expect pane.caret_column() < 12
  }
}
