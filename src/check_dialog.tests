// Ctrl-R, on the screen.
import ./desk { Desk, dialog_lines }
import ./field { Field }
import ./keyboard {
  backspace, check, clean, ctrl_c, down, end, enter, escape, explain, f1, paste, quit, select_all,
  shift_tab, tab, undo,
}

test "Ctrl-R gives a verdict on each name, though there's no finding" {
  var desk = Desk.new("Try Example.com, exmaple.com or Example.com.", "example.com\npay.net")
  expect desk.app.report.findings.is_empty()
  expect dialog_lines(desk.press(check)) == [
    "example.com",
    "[x] close, at 1:5, twice Example.com",
    "[x] close, at 1:18, once exmaple.com",
    "pay.net",
    "not in the message",
  ]
}

test "the check counts how often a spelling occurs" {
  var desk = Desk.new("Hi\nibm ibm, ibm", "ibm")
  expect dialog_lines(desk.press(check)) == ["ibm", "[ ] same, at 2:1, 3 times ibm"]
}

const three_ways = "See https://shop.com/cart, www.shop.com and shop.com\u{200b} now"

test "the check shows hidden characters, and its rows are ticked as changes are" {
  var desk = Desk.new(three_ways, "shop.com")
  expect dialog_lines(desk.press(check)) == [
    "shop.com",
    "[ ] same, at 1:13, once shop.com",
    "[ ] longer, at 1:28, once www.shop.com",
    "[x] looks alike, at 1:45, once shop.com‹ZWSP›",
  ]

  (keys, marks) = each(("{down} ", "-xx"), ("a", "xxx"), ("n", "---"), ("n ", "x--"))
  rows = dialog_lines(desk.press(keys))[1..]
  expect rows.map(row => if row.starts_with("[x]") { "x" } else { "-" }).join("") == marks
}

test "the check judges the message as she sent it, until it's edited" {
  var desk = Desk.new("Use p\u{430}y.net", "pay.net")
  alike: List<Text> = ["pay.net", "[x] looks alike, at 1:5, once p\u{430}y.net"]
  expect dialog_lines(desk.press("{clean}{enter}{check}")) == alike
  expect desk.text(:message) == "Use pay.net"
  desk.press(escape)
  expect dialog_lines(desk.press("{end}!{check}"))[1] == "[ ] same, at 1:5, once pay.net"
  desk.press(escape)
  expect dialog_lines(desk.press(undo + check)) == alike
}

test "the check judges the account as it stands" {
  var desk = Desk.new("shop.com is mine", "shop.com ")
  expect dialog_lines(desk.press(check)) == ["shop.com·", "[x] looks alike, at 1:1, once shop.com"]
  desk.press(escape)
  expect dialog_lines(desk.press("{tab}{select_all}{clean}{enter}{check}"))
    == ["shop.com", "[ ] same, at 1:1, once shop.com"]
}

test "with no names the check says so, and takes the keys" {
  var desk = Desk.new("Hi")
  screen = desk.press("{shift_tab}Hello{select_all}{check}").text()
  expect screen.contains("There are no names on the account.")
  desk.press("x{enter}")
  expect Field.all.map(field => desk.text(field)) == ["Hi", "", "Hello"]
  expect not desk.app.has_dialog()
}

test "Enter adds a paragraph for each ticked row, and one undo takes them all out" {
  var desk = Desk.new("Try Example.com, exmaple.com or Example.com.", "example.com\npay.net")
  desk.press("{shift_tab}Hello!{tab}{check}{enter}")
  expect desk.text(:reply).lines() == [
    "Hello!",
    "The name that you sent is close to the one on your account, and differs from it by capitals.",
    `Here is "Example.com" in your message (line 1, column 5), against "example.com" on your account:`,
    "- In your message, character 1 (line 1, column 5) is U+0045, Latin capital letter E. On your account, character 1 is U+0065, Latin small letter e.",
    `Please type the name by hand, just as it is on your account: "example.com".`,
    "",
    "The name that you sent is close to the one on your account, and differs from it by a typing slip.",
    `Here is "exmaple.com" in your message (line 1, column 18), against "example.com" on your account:`,
    "- In your message, character 3 (line 1, column 20) is U+006D, Latin small letter m, and character 4 (line 1, column 21) is U+0061, Latin small letter a. On your account, character 3 is U+0061, Latin small letter a, and character 4 is U+006D, Latin small letter m.",
    `Please type the name by hand, just as it is on your account: "example.com".`,
  ]

  desk.press(undo)
  expect desk.text(:reply) == "Hello!"
}

test "Enter says how many paragraphs it added" {
  var desk = Desk.new("Shop.com SHOP.com", "shop.com")
  expect desk.press("{check}{enter}").text().contains("Added 2 paragraphs to the reply.")
}

test "a longer spelling is answered only if it's ticked, with each extra character" {
  var desk = Desk.new(three_ways, "shop.com")
  desk.press("{check}{enter}")
  expect desk.text(:reply).starts_with(
    "The name that you sent looks like the one on your account, and differs from it by an invisible character.\n"
  )
  expect desk.text(:reply).contains("column 53) is U+200B")
    and desk.text(:reply).count(") is U+") == 1

  desk.press("{undo}{check}n{down} {enter}")
  for column in 28..=31 { expect desk.text(:reply).contains("column {column}) is U+") }
  expect desk.text(:reply).count(" is U+") == 4 and not desk.text(:reply).contains("look")
}

test "a longer lookalike is answered with both kinds of difference" {
  var desk = Desk.new("my-sh\u{43e}p.com", "shop.com")
  expect dialog_lines(desk.press(check))
    == ["shop.com", "[ ] longer, at 1:1, once my-sh\u{43e}p.com"]
  desk.press(" {enter}")
  expect desk.text(:reply).lines()[0].ends_with("by a lookalike character and extra text.")
  for cited in ["1) is U+006D", "2) is U+0079", "3) is U+002D", "6) is U+043E"] {
    expect desk.text(:reply).contains("(line 1, column {cited},")
  }
}

test "an invisible character at a name's end is answered, though a word touches it" {
  (message, account, cited) = each(
    ("I am 山田\u{200b}san", "山田", "character 3 (line 1, column 8) is U+200B"),
    ("san\u{200b}山田 here", "山田", "character 1 (line 1, column 4) is U+200B"),
    ("高辻\u{e0100}090-1234-5678", "高辻", "character 3 (line 1, column 3) is U+E0100"),
  )
  var desk = Desk.new(message, account)
  expect dialog_lines(desk.press(check))[1].starts_with("[x] looks alike")
  desk.press(each(enter, "n{enter}{explain}"))
  expect desk.text(:reply).contains("In your message, {cited},")
}

test "one that's on file too isn't said to be missing" {
  (message, account) = each(
    ("My name is Anna❤\u{fe0f}and it fails", "Anna❤\u{fe0f}"),
    ("san\u{200b}山田 here", "\u{200b}山田"),
  )
  var desk = Desk.new(message, account)
  expect dialog_lines(desk.press(check))[1].starts_with("[ ] same")
  expect desk.app.report.findings.all(finding => finding.twin is none)
  expect desk.app.report.findings.is_empty() == account.starts_with("Anna")
}

test "a name that was cleaned is answered as she sent it, and Ctrl-E still explains the cleaning" {
  var desk = Desk.new("Use p\u{430}y.net", "pay.net")
  desk.press("{clean}{enter}{check}{enter}")
  expect desk.text(:reply).contains("(line 1, column 6) is U+0430")
    and desk.app.cleaning_explanation is not none

  desk.press("{undo}{tab}{end}!{check} {enter}")
  expect desk.text(:reply)
    == "\"pay.net\" in your message (line 1, column 5) matches \"pay.net\" on your account.\n"
}

test "she isn't asked to type a name that has an odd character on file" {
  (account, cited) = each(("shop.com ", "9 is U+0020"), ("sh\u{43e}p.com", "3 is U+043E"))
  var desk = Desk.new("shop.com is mine", account)
  desk.press("{check}{enter}")
  expect desk.text(:reply).contains("On your account, character {cited},")
  expect desk.text(:reply).ends_with("ours needs correcting.\n")
  expect not desk.text(:reply).contains("type")
}

test "the check adds nothing if it's closed or nothing is ticked, and keeps keys from the texts" {
  var desk = Desk.new("Shop.com", "shop.com")
  desk.press("{shift_tab}Hello{select_all}{check}")
  desk.press(each("x", backspace, paste("x\r"), explain, check, tab, quit))
  desk.press(each(escape, ctrl_c, undo, "n{enter}", " {enter}"))
  expect Field.all.map(field => desk.text(field)) == ["Shop.com", "shop.com", "Hello"]
  expect not desk.app.has_dialog() and not desk.session.has_quit()
}

test "Ctrl-K and Enter add no paragraph, though the check is open" {
  var desk = Desk.new("Sh\u{43e}p.com shop.c0m", "shop.com")
  expect desk.press("{check}{down} {clean}").text().contains("Close the check first.")
  desk.press(enter)
  expect Field.all.map(field => desk.text(field)) == ["Sh\u{43e}p.com shop.c0m", "shop.com", ""]
  desk.press(" {enter}")
  expect desk.text(:reply).count("Please type") == 2
}

test "the keys that close any dialog close both that refusal and the check" {
  var desk = Desk.new("Shop.com", "shop.com")
  desk.press(check + clean)
  desk.press(each(escape, f1, ctrl_c, undo))
  expect not desk.app.has_dialog() and desk.text(:reply) == ""
}

test "a paragraph doesn't replace what's selected in the reply" {
  var desk = Desk.new("Shop.com", "shop.com")
  desk.press("{shift_tab}Hello!{select_all}{check}{enter}")
  expect desk.text(:reply).ends_with("\"shop.com\".\nHello!")
}

test "each of 200 names can be reached on a small screen, and the last one answered" {
  set_time_limit(120s)
  names: List<Text> = List.filled_by(200, at => "n{at + 200}x")
  var desk = Desk.new("N399x", names.join("\n"))
  desk.session.resize((80, 24))
  var frame = desk.press("{check}n")
  for name in names {
    expect ui.highlighted_text(frame).contains(name)
    frame = desk.press(down)
  }

  expect desk.press(" ").text().contains("[x] close, at 1:1, once")
  desk.press(enter)
  expect desk.text(:reply).ends_with("\"n399x\".\n") and desk.text(:reply).count("Please") == 1
}
