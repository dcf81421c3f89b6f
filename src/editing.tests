// Typing, pasting and moving in the boxes, and where the caret is drawn.
import extra/term_ui as ui
import extra/tui { Frame }
import ./desk { Desk }
import ./field { Field }
import ./keyboard {
  ctrl_h, ctrl_j, delete, down, end, home, left, page_down, page_up, paste, redo, right, select_all,
  shift_right, shift_tab, tab, text_end, text_start, undo, up, word_left, word_right,
}

test "pasted text is kept as it came, and its hidden characters are shown" {
  var desk = Desk.new()
  screen = desk.press(paste("pay\u{200b}pal\u{202e}\x1b[2J\rnext\r\n\tlast")).text()
  expect desk.text(:message) == "pay\u{200b}pal\u{202e}\x1b[2J\nnext\r\n\tlast"
  expect screen.contains("pay‹ZWSP›pal‹RLO›‹ESC›[2J") and screen.contains("‹TAB›last")
}

test "hidden characters survive a terminal that sends a paste as keys" {
  var desk = Desk.new()
  desk.press("a\u{200b}\u{feff}\u{a0}\u{202e}b")
  expect desk.text(:message) == "a\u{200b}\u{feff}\u{a0}\u{202e}b"
}

test "the caret stops on each invisible character" {
  var desk = Desk.new("a\u{200b}\u{200b}b")
  for column in [2, 8, 14, 15] { expect desk.press(right).cursor == (column, 1) }
}

// Returns what's drawn in the caret's row, from the box's edge up to the caret.
fn left_of_caret(frame: Frame) -> Text {
  (column, row) = frame.cursor else panic("the caret is shown")
  chars = frame.text().lines()[row].char_list()
  starts = List.filled_by(chars.size, size => Text.from_chars(chars[..size]))
  found = starts.last_where(start => tui.display_width(start) == column)
  (found else panic("the caret is inside a picture")).trim_prefix("│")
}

test "after an emoji with a skin tone, the caret is drawn on what Delete takes" {
  (field, count) = (each(Field.all), each(1, 2))
  emoji = "\u{1f44d}\u{1f3fd}".repeat(count)
  var desk = Desk.new()
  desk.press(tab.repeat(Int(field)) + paste("{emoji} shop.com") + home)
  expect left_of_caret(desk.press(right.repeat(2 * count + 1))) == "{emoji} "
  desk.press(delete)
  expect desk.text(field) == "{emoji} hop.com"
}

// Each row has characters that are drawn as one, and what's drawn for them.
const cells: [(Str, Str); 12] = [
  ("a", "a"),
  ("語", "語"),
  ("\u{1f44d}\u{1f3fd}", "\u{1f44d}\u{1f3fd}"),
  ("\u{270c}\u{1f3fb}", "\u{270c}\u{1f3fb}"),  // This emoji is narrow without its tone.
  ("1\u{1f3ff}", "1\u{1f3ff}"),
  ("\u{1f3fd}", "\u{1f3fd}"),
  ("ก\u{e34}\u{e48}", "ก\u{e34}\u{e48}"),
  ("ב\u{5b8}", "ב\u{5b8}"),
  ("\u{301}", "◌\u{301}"),
  ("\u{200d}", "‹ZWJ›"),
  ("\u{fe0f}", "‹VS16›"),
  ("\u{1fae0}\u{1f3fc}", "\u{1fae0}\u{1f3fc}"),
]

test "at every stop, the caret is drawn on the cell that has its character" (choices: List<u8>) {
  row = choices.first_items(8).map(choice => cells[choice % cells.size])
  var desk = Desk.new(row.map(cell => cell.0).join("")), before = ""
  key = each(right, shift_right)
  var frame = desk.press("")
  for (chars, drawn) in row {
    for _ in chars.chars {
      expect left_of_caret(frame) == before
      frame = desk.press(key)
    }

    before.add(drawn)
  }

  expect left_of_caret(frame) == before
}

test "a tone that follows no emoji has a cell of its own" {
  var desk = Desk.new("a\u{1f3fd}b")
  for before in ["a", "a\u{1f3fd}"] { expect left_of_caret(desk.press(right)) == before }
}

test "the tone keeps its own caret stop" {
  var desk = Desk.new("\u{1f44d}\u{1f3fd} shop.com")
  expect desk.press(right).text().contains("Line 1, column 2: U+1F3FD")
  desk.press(delete)
  expect desk.text(:message) == "\u{1f44d} shop.com"
}

test "an invisible character can be selected, deleted and brought back" {
  var desk = Desk.new("a\u{200b}b")
  expect ui.highlighted_text(desk.press(right + shift_right)).contains("‹ZWSP›")
  desk.press(delete)
  expect desk.text(:message) == "ab"
  desk.press(undo)
  expect desk.text(:message) == "a\u{200b}b"
  desk.press(redo)
  expect desk.text(:message) == "ab"
}

test "each key moves the caret as the help says" {
  var desk = Desk.new("one two\nthree four\nfive")
  (key, caret) = each(
    (left, 9),
    (right, 11),
    (up, 2),
    (down, 21),
    (word_left, 8),
    (word_right, 14),
    (home, 8),
    (end, 18),
    (text_start, 0),
    (text_end, 23),
    (page_up, 0),
    (page_down, 23),
  )
  desk.press(right.repeat(10) + key)
  expect desk.app.texts.message.document.caret == caret
}

test "Ctrl-H is Backspace, and Ctrl-J is Enter" {
  var desk = Desk.new("hi there")
  desk.press("{end}{ctrl_h}{ctrl_j}x")
  expect desk.text(:message) == "hi ther\nx"
}

test "Tab goes round the fields" {
  var desk = Desk.new()
  desk.press("m{tab}a{tab}r{tab}{shift_tab}{select_all}R")
  expect Field.all.map(field => desk.text(field)) == ["m", "a", "R"]
}
