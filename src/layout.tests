import extra/tui

fn drawn(text: Str, columns: Int = 40) -> List<Text> {
  chars = text.char_list()
  wrap(chars, columns)
    .map(row => List.filled_by(row.size(), at => glyph(chars, row.start + at)).join(""))
}

expect drawn("pay\u{200b}pal\u{a0}com") == ["pay‹ZWSP›pal‹NBSP›com"]
expect drawn("cafe\u{301} café") == ["cafe◌\u{301} café"]
expect drawn("हिन्दी") == ["हिन्दी"]
expect drawn("a b \nc\n") == ["a b·", "c", ""]
expect drawn("one two three", 8) == ["one two ", "three"]
expect drawn("abc\u{200b}def", 7) == ["abc", "‹ZWSP›d", "ef"]
expect drawn("日本語", 5) == ["日本", "語"]

test "every code point takes room on the screen after a letter, and is safe to print" {
  for number in 0..=0x10ffff {
    char = Char.of(u32(number)) else continue
    if char == '\n' { continue }
    chars = ['a', char]
    expect width(chars, 1) > 0
    expect glyph(chars, 1).chars.all(each => not each.is_unsafe_to_print())
  }
}

// Returns a letter of each script that has one.
fn letters() -> Map<unicode.Script, Char> {
  var found = Map<unicode.Script, Char>()
  for number in reverse 0..=0x10ffff {
    char = Char.of(u32(number)) else continue
    if unicode.is_letter(char) and unicode.char_width(char) > 0 and not hidden.is_hidden(char) {
      found[unicode.script(char)] = char
    }
  }

  found
}

// Whether the character at `at` takes room, and a frame shows all that's drawn for it. A mark may
// take none if `may_attach` is true, and then has to be kept with the character before it.
fn is_shown(chars: [Char], at: Size, may_attach: Bool) -> Bool {
  text = glyph(chars, at)
  if text.chars.any(each => each.is_unsafe_to_print() or hidden.is_hidden(each)) { return false }

  is_attached = width(chars, at) == 0
  if is_attached and not (may_attach and alphabets.is_mark(chars[at])) { return false }

  cell = if is_attached { glyph(chars, at - 1) + text } else { text }
  var frame = tui.Frame.new((12, 1))
  frame.put_row(0, 0, [tui.Run { text: cell + "|" }])
  frame.text().starts_with(cell + "|")
    and (is_attached or tui.display_width(text) == width(chars, at))
}

test "every code point is shown at the start of a line, after a space and in its own script" {
  set_time_limit(120s)
  letter_of = letters()
  for number in 0..=0x10ffff {
    char = Char.of(u32(number)) else continue

    // A claim covers the hidden ones wherever they stand, and most of those are unassigned.
    if char is '\n' | ' ' or unicode.category(char) is :unassigned | :private_use { continue }

    letter = letter_of.get(unicode.script(char)) else 'a'
    chars = [char, '\n', char, ' ', char, letter, char, char]
    for at in [0, 2, 4, 6, 7] { expect is_shown(chars, at, may_attach: at == 6) }
  }
}

// The screen joins some characters into one picture, which a sum of their own widths would miss.
test "beside any other character, an emoji or a tone takes the room that the screen gives it" {
  set_time_limit(120s)
  for number in 0..0x20000 {
    char = Char.of(u32(number)) else continue
    for chars in [['\u{1f44d}', char], ['\u{261d}', char], [char, '\u{1f3fd}']] {
      expect span_width(chars, Span { start: 0, end: 2 })
        == tui.display_width(glyph(chars, 0) + glyph(chars, 1))
    }
  }
}

test "the rows hold every character once, and fit" (text: Text, columns: u8) {
  chars = text.char_list()
  var next = 0
  for row in wrap(chars, columns) {
    expect row.start == next

    // A character that's wider than the row, as a badge may be, gets a row to itself.
    expect span_width(chars, row) <= columns or span_width(chars, row) == width(chars, row.start)
    next = row.end
  }

  expect next == chars.size
}

expect drawn("\u{10ffff}a", 0) == ["‹U+10FFFF›", "a"]
