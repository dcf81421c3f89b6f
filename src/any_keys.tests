// What has to hold whichever keys are pressed, and whichever dialog is open.
import ./desk { Desk, message_pieces }
import ./encoded_names
import ./field { Field }
import ./helpers { sample }
import ./keyboard {
  backspace, check, clean, ctrl_c, decode, delete, down, end, enter, escape, explain, f1, next,
  page_down, previous, redo, right, select_all, shift_right, tab, undo, up, word_left,
}

const looking_keys = [
  right,
  shift_right,
  down,
  up,
  word_left,
  end,
  page_down,
  tab,
  select_all,
  next,
  previous,
  clean,
  check,
  escape,
  f1,
]

const changing_keys = ["a", " ", "\u{200b}", enter, backspace, delete, explain, decode, undo, redo]

test "looking around, and opening the cleaning dialog, changes no text" (
  message: List<u8>,
  presses: List<u8>,
) {
  var desk = Desk.new(sample(message, message_pieces), "am.a")
  for press in presses.first_items(40) { desk.press(looking_keys[press % looking_keys.size]) }
  expect Field.all.map(field => desk.text(field)) == [sample(message, message_pieces), "am.a", ""]
}

test "whatever went before, Ctrl-K and Enter change just the ticked characters" (
  message: List<u8>,
  presses: List<u8>,
  size: (u8, u8),
) {
  var desk = Desk.new(sample(message, message_pieces), "am.a")
  desk.session.resize((size.0 % 100, size.1 % 30))
  all_keys = looking_keys[..] + changing_keys[..]
  for press in presses.first_items(20) { desk.press(all_keys[press % all_keys.size]) }

  var expected = Field.all.map(field => desk.text(field).char_list())
  desk.press(clean)
  if desk.app.proposal() is some(offer) {
    edit chars = expected[Int(offer.selection.field)]
    for change in reverse offer.chosen() {
      chars.replace_range(change.span.start, change.span.end, change.replacement)
    }
  }

  desk.press(enter)
  expect Field.all.map(field => desk.text(field).char_list()) == expected
}

test "whatever is pressed, on a screen of any size, undo brings the texts back" (
  message: List<u8>,
  presses: List<u8>,
  size: (u8, u8),
) {
  var desk = Desk.new(sample(message, message_pieces), "am.a")
  desk.session.resize((size.0 % 100, size.1 % 30))
  all_keys = looking_keys[..] + changing_keys[..]
  pressed = presses.first_items(40)
  for press in pressed { desk.press(all_keys[press % all_keys.size]) }

  desk.press(escape)
  desk.press("{undo.repeat(pressed.size)}{tab}".repeat(3))
  expect Field.all.map(field => desk.text(field)) == [sample(message, message_pieces), "am.a", ""]
}

test "Ctrl-C and Ctrl-Z close a dialog, and the program carries on" {
  var desk = Desk.new("a\u{200b}")
  desk.press(each(f1, clean, check))
  desk.press(each(ctrl_c, undo))
  desk.press("{select_all}b")
  expect desk.text(:message) == "b" and not desk.session.has_quit()
}

const name_pieces = ["xn--tda", "xn--p1ai.", "xn--", ".", "a", " ", "\n", "\u{200b}", "\u{430}"]

test "whatever is pressed, each box knows the name that's at its caret now" (
  message: List<u8>,
  presses: List<u8>,
) {
  var desk = Desk.new(sample(message.first_items(12), name_pieces), "xn--tda a.xn--p1ai")
  all_keys = looking_keys[..] + changing_keys[..]
  for press in presses.first_items(20) {
    desk.press(all_keys[press % all_keys.size])
    for field in Field.all {
      pane = desk.app.texts.pane(field)
      (chars, caret) = (pane.document.chars, pane.document.caret)
      expect pane.encoded_name() == encoded_names.Run.around(chars, caret).name_at(caret)
    }
  }
}
