// Encoded names on the status line, and Ctrl-D.
import extra/tui { Frame }
import ./desk { Desk, dialog_lines }
import ./field { Field }
import ./keyboard {
  check, clean, decode, enter, explain, f1, home, left, right, select_all, shift_right, shift_tab,
  tab, text_end, text_start, undo,
}

fn status_line(frame: Frame) -> Text {
  frame.text().lines().first_where(row => row.starts_with("Line ")) else panic("it has no status")
}

test "the status line says what the name at the caret stands for" {
  var desk = Desk.new("See xn--mnchen-3ya.de.")
  for column in 1..=23 {
    expect status_line(desk.press("")).ends_with("; stands for münchen.de") == (5 <= column <= 22)
    desk.press(right)
  }

  expect desk.app.report.findings.is_empty()
}

test "it does so on the account too, but not in the reply" {
  var desk = Desk.new()
  expect status_line(desk.press("{tab}ann@xn--e1afmkfd.xn--p1ai"))
    == "Line 1, column 26: end of the text; stands for пример.рф"
  expect status_line(desk.press("{tab}xn--p1ai")) == "Line 1, column 9: end of the text"
}

test "the status line follows a name as it's edited, and says if it can't be decoded" {
  var desk = Desk.new("xn--mnchen-3y")
  desk.session.resize((80, 24))
  expect status_line(desk.press(""))
    == "Line 1, column 1: U+0078 Latin small letter x; name can't be decoded"
  expect status_line(desk.press("{text_end}a")).ends_with("; stands for münchen")
  expect status_line(desk.press(undo)).ends_with("; name can't be decoded")
}

test "the status line shows a name's hidden characters and accents" {
  (name, shown) = each(
    ("xn--paypal-df0c.com", "pay‹ZWSP›pal.com"),
    ("xn--ab-g4t.com", "a‹RLO›b.com"),
    ("xn--2j-lca", "‹U+009B›2j"),
    ("xn--munchen-gie.de", "mu◌\u{308}nchen.de"),
  )
  var desk = Desk.new(name)
  expect status_line(desk.press("")).ends_with("; stands for {shown}")
}

test "a long name is cut off, but a bad part is noticed however far away it is" {
  var desk = Desk.new("xn--tda.".repeat(1000))
  desk.session.resize((each(80, 700), 24))
  line = status_line(desk.press(""))
  expect line.contains("; stands for ü.ü.ü.") and line.ends_with("…")
  expect status_line(desk.press("{text_end}xn--zz{text_start}")).ends_with("can't be decoded")
}

const munich = """
  "xn--mnchen-3ya.de" in your message (line 1, column 5) stands for "münchen.de":
  - Character 2 of that is U+00FC, Latin small letter ü.

  """

test "Ctrl-D adds what the name stands for to the reply, and one undo takes it out" {
  var desk = Desk.new("See xn--mnchen-3ya.de.")
  desk.press(right.repeat(each(5, 21, 22) - 1) + decode)
  expect Field.all.map(field => desk.text(field)) == ["See xn--mnchen-3ya.de.", "", munich]
  expect desk.app.focus == :reply and desk.app.report.findings.is_empty()
  desk.press(undo)
  expect desk.text(:reply) == ""
}

test "that paragraph goes at the reply's caret, on lines of its own" {
  var desk = Desk.new("See xn--mnchen-3ya.de.")
  desk.press("{shift_tab}Hello!Bye{left.repeat(3)}{tab}{text_end}{left}{decode}")
  expect desk.text(:reply) == "Hello!\n{munich}Bye"
  desk.press(undo)
  expect desk.text(:reply) == "Hello!Bye"
}

test "an encoded lookalike is spelled out, and the check still doesn't find it" {
  var desk = Desk.new("https://www.xn--pypal-4ve.com/login", "paypal.com")
  desk.press(right.repeat(8) + decode)
  expect desk.text(:reply).lines() == [
    "\"www.xn--pypal-4ve.com\" in your message (line 1, column 9) stands for \"www.p\u{430}ypal.com\":",
    "- Character 6 of that is U+0430, Cyrillic small letter a.",
  ]

  expect dialog_lines(desk.press(check)) == ["paypal.com", "not in the message"]
}

test "a name on the account is decoded with no line or column" {
  var desk = Desk.new("", "ann@xn--e1afmkfd.xn--p1ai")
  desk.press("{tab}{text_end}{decode}")
  reply = desk.text(:reply)
  lines = reply.lines()
  expect lines[0] == `"xn--e1afmkfd.xn--p1ai" on your account stands for "пример.рф":`
  expect lines[1..].map(line => line.words().get(2)?.to_int()) == [1, 2, 3, 4, 5, 6, 8, 9]
  expect lines[1].contains(" is U+043F, ") and lines[8].contains(" is U+0444, ")
}

test "a decoded character counts as one, and a hidden one isn't passed on" {
  var desk = Desk.new("xn--ls8h.la xn--ls8h.xn--paypal-df0c")
  desk.press("{decode}{tab}{text_end}{decode}")
  expect desk.text(:reply).lines() == [
    "\"xn--ls8h.la\" in your message (line 1, column 1) stands for \"\u{1f4a9}.la\":",
    "- Character 1 of that is U+1F4A9, symbol \u{1f4a9}.",
    "\"xn--ls8h.xn--paypal-df0c\" in your message (line 1, column 13) stands for \"\u{1f4a9}.pay[U+200B]pal\":",
    "- Character 1 of that is U+1F4A9, symbol \u{1f4a9}.",
    "- Character 6 of that is U+200B, zero width space, which is invisible.",
  ]
}

test "Ctrl-D adds nothing for a name that can't be decoded, and says so" {
  name = each(
    "xn--.com",
    "xn--abc-.com",
    "xn--mnchen-3y.de",
    "xn--99999999999a.com",
    "xn--mnchen-3ya.xn--zz",
  )
  var desk = Desk.new(name)
  expect desk.press(decode).text().contains("This name can't be decoded, so nothing was added.")
  expect Field.all.map(field => desk.text(field)) == [name, "", ""] and desk.app.focus == :message
}

test "Ctrl-D adds nothing outside a name, and says why" {
  (message, column) = each(
    ("See xn--mnchen-3ya.de.", 4),
    ("See xn--mnchen-3ya.de.", 23),
    ("axn--mnchen-3ya.de", 2),
    ("", 1),
  )
  var desk = Desk.new(message)
  expect desk.press(right.repeat(column - 1) + decode).text().contains("Put the caret in an xn--")
  expect Field.all.map(field => desk.text(field)) == [message, "", ""]
}

test "Ctrl-D does nothing in the reply, and never replaces what's selected there" {
  var desk = Desk.new("xn--bcher-kva.de")
  screen = desk.press("{shift_tab}xn--mnchen-3ya.de{select_all}{decode}").text()
  expect screen.contains("in the message or on the account first")
  expect Field.all.map(field => desk.text(field)) == ["xn--bcher-kva.de", "", "xn--mnchen-3ya.de"]
  desk.press("{tab}{decode}")
  expect desk.text(:reply).lines() == [
    `"xn--bcher-kva.de" in your message (line 1, column 1) stands for "bücher.de":`,
    "- Character 2 of that is U+00FC, Latin small letter ü.",
    "xn--mnchen-3ya.de",
  ]
}

test "after a cleaning, a name has the customer's position, and Ctrl-E still explains that" {
  var desk = Desk.new("a\u{2028}\u{200b} xn--mnchen\u{200b}-3ya.de")
  desk.press("{select_all}{clean}{enter}{decode}")
  expect desk.text(:message) == "a\n xn--mnchen-3ya.de"
  expect desk.text(:reply) == munich.replace("your message", "your message, as we cleaned it")
  desk.press(explain)
  expect desk.text(:reply).contains("(line 1, column 15) is U+200B")
}

test "Ctrl-D doesn't call a name hers that cleaning has altered" {
  var desk = Desk.new("xn--mnchen-3y\u{430}.de")
  desk.press("{clean}{enter}{home}{decode}")
  expect desk.text(:reply).lines()[0]
    == `"xn--mnchen-3ya.de" in your message, as we cleaned it (line 1, column 1) stands for "münchen.de":`
}

test "it still does if only another name was cleaned" {
  var desk = Desk.new("sh\u{43e}p.com or xn--mnchen-3ya.de")
  desk.press("{clean}{enter}{text_end}{decode}")
  expect desk.text(:message) == "shop.com or xn--mnchen-3ya.de"
  expect desk.text(:reply) == munich.replace("column 5", "column 13")
}

test "or only an invisible character beside it" {
  var desk = Desk.new("\u{200b}xn--mnchen-3ya.de")
  desk.press("{clean}{enter}{home}{decode}")
  expect desk.text(:reply) == munich.replace("column 5", "column 2")
}

test "whatever was cleaned, Ctrl-D calls a name hers just if she sent it at that column" (
  extras: [u8; 4],
) {
  [before, inside, after_dot, after] = extras[..].map(
    at => ["", "", "\u{200b}", "\u{430}", "\u{fb01}", "\u{a0}"][at % 6]
  ) else panic("there are four")
  message: Text = "{before} {before}a.xn--td{inside}a.{after_dot}de{after}"
  var desk = Desk.new(message)
  desk.press("{select_all}{clean}{enter}{home}")
  while desk.app.encoded_name() is none { desk.press(right) }
  desk.press(decode)

  reply = desk.text(:reply)
  name = reply.split('"').get(1) else return
  column = reply.split_text(", column ").get(1)?.cut(')').0.to_int() else panic("it has a column")
  is_hers = message.char_list()[column - 1..].starts_with(name.char_list())
  expect reply.contains("in your message (") == is_hers
  expect reply.contains("in your message, as we cleaned it (") == not is_hers
}

test "Ctrl-D does nothing while a dialog is open" {
  var desk = Desk.new("xn--tda p\u{430}y", "pay")
  desk.press(each(f1, check, select_all + clean, shift_right + clean) + decode)
  expect desk.app.has_dialog() and desk.text(:reply) == ""
}
