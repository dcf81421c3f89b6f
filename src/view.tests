import extra/tui { Frame }
import ./desk { Desk, dialog_lines }
import ./drawing
import ./keyboard {
  backspace, check, clean, ctrl_c, decode, down, end, enter, escape, explain, f1, home, left, next,
  paste, previous, quit, right, select_all, shift_right, shift_tab, tab, text_end, text_start, undo,
}

// Returns what's in this style on the message's first row.
fn text_in(frame: Frame, style: Style) -> List<Text> {
  row = copy frame.runs()[1][1..]
  border = row.find_where(run => run.text.contains("│")) else panic("the message has a border")
  row[..border].filter(run => run.style == style).map(run => run.text)
}

test "stray letters and hidden characters stand out, and foreign words don't" {
  var desk = Desk.new()
  frame = desk.press("привет p\u{430}y\u{200b}pal می\u{200c}خواهم")
  expect text_in(frame, drawing.stray_style) == ["\u{430}"]
  expect text_in(frame, drawing.hidden_style) == ["‹ZWSP›"]
}

test "the status line names the character under the caret" {
  var desk = Desk.new("\np\u{200b}\u{430}")
  expect desk.press(right + right).text().contains("Line 2, column 2: U+200B zero width space")
  expect desk.press(right).text().contains("Line 2, column 3: U+0430 Cyrillic small letter a")
  expect desk.press(right).text().contains("Line 2, column 4: end of the text")
}

test "lookalikes are listed under the name that they pass for" {
  var desk = Desk.new("p\u{430}ypal.com or\npaypa1.com\u{a0}")
  screen = desk.press("{tab}paypal.com").text()
  rows = screen.lines().filter_map(line => line.split_text("││").get(1)?.trim_suffix("│").trim())
  expect rows[..3]
    == ["Looks like paypal.com (account)", "> p\u{430}ypal.com (1:1)", "paypa1.com (2:1)"]
  expect rows[3..5] == ["Has odd characters", "‹NBSP› (2:11)"]
}

test "letters that differ from a twin's are marked, even in a word of one alphabet" {
  var desk = Desk.new("paypa1", "paypal")
  expect text_in(desk.press(""), drawing.differing_style) == ["1"]
}

test "a mark that shares its letter's cell is marked and selected there" {
  var desk = Desk.new("ก\u{e48}\u{e38}", "ก\u{e38}\u{e48}")
  expect text_in(desk.press(""), drawing.differing_style) == ["ก\u{e48}\u{e38}"]
  expect ui.highlighted_text(desk.press(right + shift_right)).contains("ก\u{e48}\u{e38}")
}

test "only the wrong letter is marked, even if it makes the right ones look odd" {
  var desk = Desk.new("Верa", "Вер\u{430}")
  frame = desk.press("")
  expect text_in(frame, drawing.differing_style) == ["a"]
  expect text_in(frame, drawing.stray_style).is_empty()
}

test "Ctrl-N and Ctrl-P select each finding in turn" {
  var desk = Desk.new("ok sh\u{43e}p and c\u{430}rt")
  expect ui.highlighted_text(desk.press(next)).trim() == "sh\u{43e}p"
  expect ui.highlighted_text(desk.press(next)).trim() == "c\u{430}rt"
  expect ui.highlighted_text(desk.press(next + previous)).trim() == "c\u{430}rt"
}

test "Ctrl-N says so if there are no findings" {
  var desk = Desk.new("hi")
  expect desk.press(next).text().contains("There are no findings.")
}

test "the finding at the caret is the current one" {
  var desk = Desk.new("sh\u{43e}p c\u{430}rt")
  expect desk.press(right.repeat(6)).text().contains("Finding 2 of 2")
}

test "a long list scrolls to the current finding" {
  var desk = Desk.new("sh\u{43e}p\n".repeat(60))
  expect desk.press(next.repeat(50)).text().contains("> sh\u{43e}p (50:1)")
}

test "spaces at the ends of the account's name are drawn as dots, and stand out" {
  var desk = Desk.new("", "  Ann Lee  ")
  frame = desk.press("")
  expect frame.text().contains("│··Ann Lee··") and frame.text().contains("> ··Ann Lee·· (account)")
  expect frame.runs()
    .any(row => row.any(run => run.text == "··" and run.style == drawing.hidden_style))
}

test "F1 shows the help, and keys don't reach the text behind it" {
  var desk = Desk.new("hello")
  expect desk.press("{f1}xyz").text().contains("undo and redo")
  expect not desk.press(escape).text().contains("undo and redo")
  expect desk.text(:message) == "hello"
}

test "Ctrl-R gives a verdict on each name, though there's no finding" {
  var desk = Desk.new("Try Example.com, exmaple.com or Example.com.", "example.com\npay.net")
  expect desk.app.report.findings.is_empty()
  expect dialog_lines(desk.press(check)) == [
    "example.com",
    "[x] close, at 1:5, twice Example.com",
    "[x] close, at 1:18, once exmaple.com",
    "pay.net",
    "not in the message",
  ]
}

test "the check counts how often a spelling occurs" {
  var desk = Desk.new("Hi\nibm ibm, ibm", "ibm")
  expect dialog_lines(desk.press(check)) == ["ibm", "[ ] same, at 2:1, 3 times ibm"]
}

const three_ways = "See https://shop.com/cart, www.shop.com and shop.com\u{200b} now"

test "the check shows hidden characters, and its rows are ticked as changes are" {
  var desk = Desk.new(three_ways, "shop.com")
  expect dialog_lines(desk.press(check)) == [
    "shop.com",
    "[ ] same, at 1:13, once shop.com",
    "[ ] longer, at 1:28, once www.shop.com",
    "[x] looks alike, at 1:45, once shop.com‹ZWSP›",
  ]

  (keys, marks) = each(("{down} ", "-xx"), ("a", "xxx"), ("n", "---"), ("n ", "x--"))
  rows = dialog_lines(desk.press(keys))[1..]
  expect rows.map(row => if row.starts_with("[x]") { "x" } else { "-" }).join("") == marks
}

test "the check judges the message as she sent it, until it's edited" {
  var desk = Desk.new("Use p\u{430}y.net", "pay.net")
  alike: List<Text> = ["pay.net", "[x] looks alike, at 1:5, once p\u{430}y.net"]
  expect dialog_lines(desk.press("{clean}{enter}{check}")) == alike
  expect desk.text(:message) == "Use pay.net"
  desk.press(escape)
  expect dialog_lines(desk.press("{end}!{check}"))[1] == "[ ] same, at 1:5, once pay.net"
  desk.press(escape)
  expect dialog_lines(desk.press(undo + check)) == alike
}

test "the check judges the account as it stands" {
  var desk = Desk.new("shop.com is mine", "shop.com ")
  expect dialog_lines(desk.press(check)) == ["shop.com·", "[x] looks alike, at 1:1, once shop.com"]
  desk.press(escape)
  expect dialog_lines(desk.press("{tab}{select_all}{clean}{enter}{check}"))
    == ["shop.com", "[ ] same, at 1:1, once shop.com"]
}

test "with no names the check says so, and takes the keys" {
  var desk = Desk.new("Hi")
  screen = desk.press("{shift_tab}Hello{select_all}{check}").text()
  expect screen.contains("There are no names on the account.")
  desk.press("x{enter}")
  expect Field.all.map(field => desk.text(field)) == ["Hi", "", "Hello"]
  expect not desk.app.has_dialog()
}

test "the help, the line of keys and the empty list of findings show Ctrl-R" {
  var desk = Desk.new()
  desk.session.resize((80, 24))
  rows = desk.press("").text().lines().map(line => "{line}")
  expect rows[22].ends_with("ctrl+r check") and rows[23] == "ctrl+q quit"
  expect rows[..8].any(row => row.contains("Ctrl-R"))
  expect desk.press(f1).text().contains("check every name on the account, and answer")
}

test "Enter adds a paragraph for each ticked row, and one undo takes them all out" {
  var desk = Desk.new("Try Example.com, exmaple.com or Example.com.", "example.com\npay.net")
  desk.press("{shift_tab}Hello!{tab}{check}{enter}")
  expect desk.text(:reply).lines() == [
    "Hello!",
    "The name that you sent is close to the one on your account, and differs from it by capitals.",
    `Here is "Example.com" in your message (line 1, column 5), against "example.com" on your account:`,
    "- In your message, character 1 (line 1, column 5) is U+0045, Latin capital letter E. On your account, character 1 is U+0065, Latin small letter e.",
    `Please type the name by hand, just as it is on your account: "example.com".`,
    "",
    "The name that you sent is close to the one on your account, and differs from it by a typing slip.",
    `Here is "exmaple.com" in your message (line 1, column 18), against "example.com" on your account:`,
    "- In your message, character 3 (line 1, column 20) is U+006D, Latin small letter m, and character 4 (line 1, column 21) is U+0061, Latin small letter a. On your account, character 3 is U+0061, Latin small letter a, and character 4 is U+006D, Latin small letter m.",
    `Please type the name by hand, just as it is on your account: "example.com".`,
  ]

  desk.press(undo)
  expect desk.text(:reply) == "Hello!"
}

test "Enter says how many paragraphs it added" {
  var desk = Desk.new("Shop.com SHOP.com", "shop.com")
  expect desk.press("{check}{enter}").text().contains("Added 2 paragraphs to the reply.")
}

test "a longer spelling is answered only if it's ticked, with each extra character" {
  var desk = Desk.new(three_ways, "shop.com")
  desk.press("{check}{enter}")
  expect desk.text(:reply).starts_with(
    "The name that you sent looks like the one on your account, and differs from it by an invisible character.\n"
  )
  expect desk.text(:reply).contains("column 53) is U+200B")
    and desk.text(:reply).count(") is U+") == 1

  desk.press("{undo}{check}n{down} {enter}")
  for column in 28..=31 { expect desk.text(:reply).contains("column {column}) is U+") }
  expect desk.text(:reply).count(" is U+") == 4 and not desk.text(:reply).contains("look")
}

test "a longer lookalike is answered with both kinds of difference" {
  var desk = Desk.new("my-sh\u{43e}p.com", "shop.com")
  expect dialog_lines(desk.press(check))
    == ["shop.com", "[ ] longer, at 1:1, once my-sh\u{43e}p.com"]
  desk.press(" {enter}")
  expect desk.text(:reply).lines()[0].ends_with("by a lookalike character and extra text.")
  for cited in ["1) is U+006D", "2) is U+0079", "3) is U+002D", "6) is U+043E"] {
    expect desk.text(:reply).contains("(line 1, column {cited},")
  }
}

test "an invisible character at a name's end is answered, though a word touches it" {
  (message, account, cited) = each(
    ("I am 山田\u{200b}san", "山田", "character 3 (line 1, column 8) is U+200B"),
    ("san\u{200b}山田 here", "山田", "character 1 (line 1, column 4) is U+200B"),
    ("高辻\u{e0100}090-1234-5678", "高辻", "character 3 (line 1, column 3) is U+E0100"),
  )
  var desk = Desk.new(message, account)
  expect dialog_lines(desk.press(check))[1].starts_with("[x] looks alike")
  desk.press(each(enter, "n{enter}{explain}"))
  expect desk.text(:reply).contains("In your message, {cited},")
}

test "one that's on file too isn't said to be missing" {
  (message, account) = each(
    ("My name is Anna❤\u{fe0f}and it fails", "Anna❤\u{fe0f}"),
    ("san\u{200b}山田 here", "\u{200b}山田"),
  )
  var desk = Desk.new(message, account)
  expect dialog_lines(desk.press(check))[1].starts_with("[ ] same")
  expect desk.app.report.findings.all(finding => finding.twin is none)
  expect desk.app.report.findings.is_empty() == account.starts_with("Anna")
}

test "a name that was cleaned is answered as she sent it, and Ctrl-E still explains the cleaning" {
  var desk = Desk.new("Use p\u{430}y.net", "pay.net")
  desk.press("{clean}{enter}{check}{enter}")
  expect desk.text(:reply).contains("(line 1, column 6) is U+0430")
    and desk.app.cleaning_explanation is not none

  desk.press("{undo}{tab}{end}!{check} {enter}")
  expect desk.text(:reply)
    == "\"pay.net\" in your message (line 1, column 5) matches \"pay.net\" on your account.\n"
}

test "she isn't asked to type a name that has an odd character on file" {
  (account, cited) = each(("shop.com ", "9 is U+0020"), ("sh\u{43e}p.com", "3 is U+043E"))
  var desk = Desk.new("shop.com is mine", account)
  desk.press("{check}{enter}")
  expect desk.text(:reply).contains("On your account, character {cited},")
  expect desk.text(:reply).ends_with("ours needs correcting.\n")
  expect not desk.text(:reply).contains("type")
}

test "the check adds nothing if it's closed or nothing is ticked, and keeps keys from the texts" {
  var desk = Desk.new("Shop.com", "shop.com")
  desk.press("{shift_tab}Hello{select_all}{check}")
  desk.press(each("x", backspace, paste("x\r"), explain, check, tab, quit))
  desk.press(each(escape, ctrl_c, undo, "n{enter}", " {enter}"))
  expect Field.all.map(field => desk.text(field)) == ["Shop.com", "shop.com", "Hello"]
  expect not desk.app.has_dialog() and not desk.session.has_quit()
}

test "Ctrl-K and Enter add no paragraph, though the check is open" {
  var desk = Desk.new("Sh\u{43e}p.com shop.c0m", "shop.com")
  expect desk.press("{check}{down} {clean}").text().contains("Close the check first.")
  desk.press(enter)
  expect Field.all.map(field => desk.text(field)) == ["Sh\u{43e}p.com shop.c0m", "shop.com", ""]
  desk.press(" {enter}")
  expect desk.text(:reply).count("Please type") == 2
}

test "the keys that close any dialog close both that refusal and the check" {
  var desk = Desk.new("Shop.com", "shop.com")
  desk.press(check + clean)
  desk.press(each(escape, f1, ctrl_c, undo))
  expect not desk.app.has_dialog() and desk.text(:reply) == ""
}

test "a paragraph doesn't replace what's selected in the reply" {
  var desk = Desk.new("Shop.com", "shop.com")
  desk.press("{shift_tab}Hello!{select_all}{check}{enter}")
  expect desk.text(:reply).ends_with("\"shop.com\".\nHello!")
}

test "each of 200 names can be reached on a small screen, and the last one answered" {
  set_time_limit(120s)
  names: List<Text> = List.filled_by(200, at => "n{at + 200}x")
  var desk = Desk.new("N399x", names.join("\n"))
  desk.session.resize((80, 24))
  var frame = desk.press("{check}n")
  for name in names {
    expect ui.highlighted_text(frame).contains(name)
    frame = desk.press(down)
  }

  expect desk.press(" ").text().contains("[x] close, at 1:1, once")
  desk.press(enter)
  expect desk.text(:reply).ends_with("\"n399x\".\n") and desk.text(:reply).count("Please") == 1
}

fn status_line(frame: Frame) -> Text {
  frame.text().lines().first_where(row => row.starts_with("Line ")) else panic("it has no status")
}

test "the status line says what the name at the caret stands for" {
  var desk = Desk.new("See xn--mnchen-3ya.de.")
  for column in 1..=23 {
    expect status_line(desk.press("")).ends_with("; stands for münchen.de") == (5 <= column <= 22)
    desk.press(right)
  }

  expect desk.app.report.findings.is_empty()
}

test "it does so on the account too, but not in the reply" {
  var desk = Desk.new()
  expect status_line(desk.press("{tab}ann@xn--e1afmkfd.xn--p1ai"))
    == "Line 1, column 26: end of the text; stands for пример.рф"
  expect status_line(desk.press("{tab}xn--p1ai")) == "Line 1, column 9: end of the text"
}

test "the status line follows a name as it's edited, and says if it can't be decoded" {
  var desk = Desk.new("xn--mnchen-3y")
  desk.session.resize((80, 24))
  expect status_line(desk.press(""))
    == "Line 1, column 1: U+0078 Latin small letter x; name can't be decoded"
  expect status_line(desk.press("{text_end}a")).ends_with("; stands for münchen")
  expect status_line(desk.press(undo)).ends_with("; name can't be decoded")
}

test "the status line shows a name's hidden characters and accents" {
  (name, shown) = each(
    ("xn--paypal-df0c.com", "pay‹ZWSP›pal.com"),
    ("xn--ab-g4t.com", "a‹RLO›b.com"),
    ("xn--2j-lca", "‹U+009B›2j"),
    ("xn--munchen-gie.de", "mu◌\u{308}nchen.de"),
  )
  var desk = Desk.new(name)
  expect status_line(desk.press("")).ends_with("; stands for {shown}")
}

test "a long name is cut off, but a bad part is noticed however far away it is" {
  var desk = Desk.new("xn--tda.".repeat(1000))
  desk.session.resize((each(80, 700), 24))
  line = status_line(desk.press(""))
  expect line.contains("; stands for ü.ü.ü.") and line.ends_with("…")
  expect status_line(desk.press("{text_end}xn--zz{text_start}")).ends_with("can't be decoded")
}

const munich = """
  "xn--mnchen-3ya.de" in your message (line 1, column 5) stands for "münchen.de":
  - Character 2 of that is U+00FC, Latin small letter ü.

  """

test "Ctrl-D adds what the name stands for to the reply, and one undo takes it out" {
  var desk = Desk.new("See xn--mnchen-3ya.de.")
  desk.press(right.repeat(each(5, 21, 22) - 1) + decode)
  expect Field.all.map(field => desk.text(field)) == ["See xn--mnchen-3ya.de.", "", munich]
  expect desk.app.focus == :reply and desk.app.report.findings.is_empty()
  desk.press(undo)
  expect desk.text(:reply) == ""
}

test "that paragraph goes at the reply's caret, on lines of its own" {
  var desk = Desk.new("See xn--mnchen-3ya.de.")
  desk.press("{shift_tab}Hello!Bye{left.repeat(3)}{tab}{text_end}{left}{decode}")
  expect desk.text(:reply) == "Hello!\n{munich}Bye"
  desk.press(undo)
  expect desk.text(:reply) == "Hello!Bye"
}

test "an encoded lookalike is spelled out, and the check still doesn't find it" {
  var desk = Desk.new("https://www.xn--pypal-4ve.com/login", "paypal.com")
  desk.press(right.repeat(8) + decode)
  expect desk.text(:reply).lines() == [
    "\"www.xn--pypal-4ve.com\" in your message (line 1, column 9) stands for \"www.p\u{430}ypal.com\":",
    "- Character 6 of that is U+0430, Cyrillic small letter a.",
  ]

  expect dialog_lines(desk.press(check)) == ["paypal.com", "not in the message"]
}

test "a name on the account is decoded with no line or column" {
  var desk = Desk.new("", "ann@xn--e1afmkfd.xn--p1ai")
  desk.press("{tab}{text_end}{decode}")
  reply = desk.text(:reply)
  lines = reply.lines()
  expect lines[0] == `"xn--e1afmkfd.xn--p1ai" on your account stands for "пример.рф":`
  expect lines[1..].map(line => line.words().get(2)?.to_int()) == [1, 2, 3, 4, 5, 6, 8, 9]
  expect lines[1].contains(" is U+043F, ") and lines[8].contains(" is U+0444, ")
}

test "a decoded character counts as one, and a hidden one isn't passed on" {
  var desk = Desk.new("xn--ls8h.la xn--ls8h.xn--paypal-df0c")
  desk.press("{decode}{tab}{text_end}{decode}")
  expect desk.text(:reply).lines() == [
    "\"xn--ls8h.la\" in your message (line 1, column 1) stands for \"\u{1f4a9}.la\":",
    "- Character 1 of that is U+1F4A9, symbol \u{1f4a9}.",
    "\"xn--ls8h.xn--paypal-df0c\" in your message (line 1, column 13) stands for \"\u{1f4a9}.pay[U+200B]pal\":",
    "- Character 1 of that is U+1F4A9, symbol \u{1f4a9}.",
    "- Character 6 of that is U+200B, zero width space, which is invisible.",
  ]
}

test "Ctrl-D adds nothing for a name that can't be decoded, and says so" {
  name = each(
    "xn--.com",
    "xn--abc-.com",
    "xn--mnchen-3y.de",
    "xn--99999999999a.com",
    "xn--mnchen-3ya.xn--zz",
  )
  var desk = Desk.new(name)
  expect desk.press(decode).text().contains("This name can't be decoded, so nothing was added.")
  expect Field.all.map(field => desk.text(field)) == [name, "", ""] and desk.app.focus == :message
}

test "Ctrl-D adds nothing outside a name, and says why" {
  (message, column) = each(
    ("See xn--mnchen-3ya.de.", 4),
    ("See xn--mnchen-3ya.de.", 23),
    ("axn--mnchen-3ya.de", 2),
    ("", 1),
  )
  var desk = Desk.new(message)
  expect desk.press(right.repeat(column - 1) + decode).text().contains("Put the caret in an xn--")
  expect Field.all.map(field => desk.text(field)) == [message, "", ""]
}

test "Ctrl-D does nothing in the reply, and never replaces what's selected there" {
  var desk = Desk.new("xn--bcher-kva.de")
  screen = desk.press("{shift_tab}xn--mnchen-3ya.de{select_all}{decode}").text()
  expect screen.contains("in the message or on the account first")
  expect Field.all.map(field => desk.text(field)) == ["xn--bcher-kva.de", "", "xn--mnchen-3ya.de"]
  desk.press("{tab}{decode}")
  expect desk.text(:reply).lines() == [
    `"xn--bcher-kva.de" in your message (line 1, column 1) stands for "bücher.de":`,
    "- Character 2 of that is U+00FC, Latin small letter ü.",
    "xn--mnchen-3ya.de",
  ]
}

test "after a cleaning, a name has the customer's position, and Ctrl-E still explains that" {
  var desk = Desk.new("a\u{2028}\u{200b} xn--mnchen\u{200b}-3ya.de")
  desk.press("{select_all}{clean}{enter}{decode}")
  expect desk.text(:message) == "a\n xn--mnchen-3ya.de"
  expect desk.text(:reply) == munich.replace("your message", "your message, as we cleaned it")
  desk.press(explain)
  expect desk.text(:reply).contains("(line 1, column 15) is U+200B")
}

test "Ctrl-D doesn't call a name hers that cleaning has altered" {
  var desk = Desk.new("xn--mnchen-3y\u{430}.de")
  desk.press("{clean}{enter}{home}{decode}")
  expect desk.text(:reply).lines()[0]
    == `"xn--mnchen-3ya.de" in your message, as we cleaned it (line 1, column 1) stands for "münchen.de":`
}

test "it still does if only another name was cleaned" {
  var desk = Desk.new("sh\u{43e}p.com or xn--mnchen-3ya.de")
  desk.press("{clean}{enter}{text_end}{decode}")
  expect desk.text(:message) == "shop.com or xn--mnchen-3ya.de"
  expect desk.text(:reply) == munich.replace("column 5", "column 13")
}

test "or only an invisible character beside it" {
  var desk = Desk.new("\u{200b}xn--mnchen-3ya.de")
  desk.press("{clean}{enter}{home}{decode}")
  expect desk.text(:reply) == munich.replace("column 5", "column 2")
}

test "whatever was cleaned, Ctrl-D calls a name hers just if she sent it at that column" (
  extras: [u8; 4],
) {
  [before, inside, after_dot, after] = extras[..].map(
    at => ["", "", "\u{200b}", "\u{430}", "\u{fb01}", "\u{a0}"][at % 6]
  ) else panic("there are four")
  message: Text = "{before} {before}a.xn--td{inside}a.{after_dot}de{after}"
  var desk = Desk.new(message)
  desk.press("{select_all}{clean}{enter}{home}")
  while desk.app.encoded_name() is none { desk.press(right) }
  desk.press(decode)

  reply = desk.text(:reply)
  name = reply.split('"').get(1) else return
  column = reply.split_text(", column ").get(1)?.cut(')').0.to_int() else panic("it has a column")
  is_hers = message.char_list()[column - 1..].starts_with(name.char_list())
  expect reply.contains("in your message (") == is_hers
  expect reply.contains("in your message, as we cleaned it (") == not is_hers
}

test "Ctrl-D does nothing while a dialog is open" {
  var desk = Desk.new("xn--tda p\u{430}y", "pay")
  desk.press(each(f1, check, select_all + clean, shift_right + clean) + decode)
  expect desk.app.has_dialog() and desk.text(:reply) == ""
}

test "all of the help fits on a small screen, with Ctrl-D" {
  var desk = Desk.new()
  desk.session.resize((80, 24))
  screen = desk.press(f1).text()
  expect screen.contains("Ctrl-D             add what an xn-- name stands for to the reply")
  expect screen.contains("where two lookalike words differ")
}
