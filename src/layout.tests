fn drawn(text: Str, columns: Int = 40) -> List<Text> {
  chars = text.char_list()
  wrap(chars, columns)
    .map(row => List.filled_by(row.size(), at => glyph(chars, row.start + at)).join(""))
}

expect drawn("pay\u{200b}pal\u{a0}com") == ["pay‹ZWSP›pal‹NBSP›com"]
expect drawn("cafe\u{301} café") == ["cafe◌\u{301} café"]
expect drawn("हिन्दी") == ["हिन्दी"]
expect drawn("a b \nc\n") == ["a b·", "c", ""]
expect drawn("one two three", 8) == ["one two ", "three"]
expect drawn("abc\u{200b}def", 7) == ["abc", "‹ZWSP›d", "ef"]
expect drawn("日本語", 5) == ["日本", "語"]

test "every code point takes room on the screen after a letter, and is safe to print" {
  for number in 0..=0x10ffff {
    char = Char.of(u32(number)) else continue
    if char == '\n' { continue }
    chars = ['a', char]
    expect width(chars, 1) > 0
    expect glyph(chars, 1).chars.all(each => not each.is_unsafe_to_print())
  }
}

test "the rows hold every character once, and fit" (text: Text, columns: u8) {
  chars = text.char_list()
  var next = 0
  for row in wrap(chars, columns) {
    expect row.start == next

    // A character that's wider than the row, as a badge may be, gets a row to itself.
    expect span_width(chars, row) <= columns or span_width(chars, row) == width(chars, row.start)
    next = row.end
  }

  expect next == chars.size
}

expect drawn("\u{10ffff}a", 0) == ["‹U+10FFFF›", "a"]
