import extra/tui { Frame }
import ./desk { Desk, dialog_lines, message_pieces }
import ./drawing
import ./helpers { sample }
import ./keyboard {
  backspace, check, clean, ctrl_c, ctrl_j, decode, delete, down, end, enter, escape, explain, f1,
  home, left, next, paste, previous, quit, redo, right, select_all, shift_right, shift_tab, tab,
  text_end, text_start, undo, up,
}

// Returns what's in this style on the message's first row.
fn text_in(frame: Frame, style: Style) -> List<Text> {
  row = copy frame.runs()[1][1..]
  border = row.find_where(run => run.text.contains("│")) else panic("the message has a border")
  row[..border].filter(run => run.style == style).map(run => run.text)
}

test "stray letters and hidden characters stand out, and foreign words don't" {
  var desk = Desk.new()
  frame = desk.press("привет p\u{430}y\u{200b}pal می\u{200c}خواهم")
  expect text_in(frame, drawing.stray_style) == ["\u{430}"]
  expect text_in(frame, drawing.hidden_style) == ["‹ZWSP›"]
}

test "the status line names the character under the caret" {
  var desk = Desk.new("\np\u{200b}\u{430}")
  expect desk.press(right + right).text().contains("Line 2, column 2: U+200B zero width space")
  expect desk.press(right).text().contains("Line 2, column 3: U+0430 Cyrillic small letter a")
  expect desk.press(right).text().contains("Line 2, column 4: end of the text")
}

test "lookalikes are listed under the name that they pass for" {
  var desk = Desk.new("p\u{430}ypal.com or\npaypa1.com\u{a0}")
  screen = desk.press("{tab}paypal.com").text()
  rows = screen.lines().filter_map(line => line.split_text("││").get(1)?.trim_suffix("│").trim())
  expect rows[..3]
    == ["Looks like paypal.com (account)", "> p\u{430}ypal.com (1:1)", "paypa1.com (2:1)"]
  expect rows[3..5] == ["Has odd characters", "‹NBSP› (2:11)"]
}

test "letters that differ from a twin's are marked, even in a word of one alphabet" {
  var desk = Desk.new("paypa1", "paypal")
  expect text_in(desk.press(""), drawing.differing_style) == ["1"]
}

test "a mark that shares its letter's cell is marked and selected there" {
  var desk = Desk.new("ก\u{e48}\u{e38}", "ก\u{e38}\u{e48}")
  expect text_in(desk.press(""), drawing.differing_style) == ["ก\u{e48}\u{e38}"]
  expect ui.highlighted_text(desk.press(right + shift_right)).contains("ก\u{e48}\u{e38}")
}

test "only the wrong letter is marked, even if it makes the right ones look odd" {
  var desk = Desk.new("Верa", "Вер\u{430}")
  frame = desk.press("")
  expect text_in(frame, drawing.differing_style) == ["a"]
  expect text_in(frame, drawing.stray_style).is_empty()
}

test "Ctrl-N and Ctrl-P select each finding in turn" {
  var desk = Desk.new("ok sh\u{43e}p and c\u{430}rt")
  expect ui.highlighted_text(desk.press(next)).trim() == "sh\u{43e}p"
  expect ui.highlighted_text(desk.press(next)).trim() == "c\u{430}rt"
  expect ui.highlighted_text(desk.press(next + previous)).trim() == "c\u{430}rt"
}

test "Ctrl-N says so if there are no findings" {
  var desk = Desk.new("hi")
  expect desk.press(next).text().contains("There are no findings.")
}

test "the finding at the caret is the current one" {
  var desk = Desk.new("sh\u{43e}p c\u{430}rt")
  expect desk.press(right.repeat(6)).text().contains("Finding 2 of 2")
}

test "a finding under the caret comes before one that ends there" {
  var desk = Desk.new("sh\u{43e}p\u{a0}x")
  desk.press("{right.repeat(4)}{clean}{enter}")
  expect desk.text(:message) == "sh\u{43e}p x"
}

test "a long list scrolls to the current finding" {
  var desk = Desk.new("sh\u{43e}p\n".repeat(60))
  expect desk.press(next.repeat(50)).text().contains("> sh\u{43e}p (50:1)")
}

test "Ctrl-E adds the explanation to the reply, and one undo takes it out" {
  var desk = Desk.new("sh\u{43e}p.com", "shop.com")
  expect desk.press("{shift_tab}Hello!").text().contains("U+043E")
  desk.press("{explain}Regards")
  reply = desk.text(:reply)
  expect reply.starts_with("Hello!\n\"sh\u{43e}p.com\" in your message (line 1, column 1) looks")
  expect reply.ends_with("character 3 is U+006F, Latin small letter o.\nRegards")
  desk.press(undo + undo)
  expect desk.text(:reply) == "Hello!" and desk.text(:message) == "sh\u{43e}p.com"
}

test "an explanation doesn't replace what's selected in the reply" {
  var desk = Desk.new("a\u{200b}b")
  desk.press("{shift_tab}Hello!{select_all}{explain}")
  expect desk.text(:reply).contains("Hello!") and desk.text(:reply).contains("U+200B")
}

test "it says so if there's nothing to explain" {
  var desk = Desk.new("fine")
  expect desk.press(explain).text().contains("There's nothing to explain.")
  expect not desk.press(right).text().contains("nothing to explain")
}

test "cleaning asks first, and Escape changes nothing" {
  message = "p\u{430}y\u{200b}pal"
  var desk = Desk.new(message)
  screen = desk.press(select_all + clean).text()
  expect screen.contains("[x] 1:2 U+0430 → U+0061: Cyrillic small letter a → Latin small letter a")
  expect screen.contains("[x] 1:4 remove U+200B zero width space")
  desk.press("xyz{delete}{paste("more")}{escape}")
  expect desk.text(:message) == message and desk.app.proposal() is none
}

// Returns the dialog's first row for this message, on a screen of 80 columns.
fn first_change(message: Str, account: Str = "") -> Text {
  var desk = Desk.new(message, account)
  desk.session.resize((80, 24))
  screen = desk.press(clean).text()
  screen.lines().first_where(row => row.contains("[x]")) else panic("nothing is ticked in {screen}")
}

test "a long name doesn't push the replacement out of the dialog" {
  expect first_change("My domain is ma\u{456}l").contains("U+0069")
}

const bundled: [u8] = embed "lookalikes.txt"

test "both codes of a change fit in the dialog, for each lookalike in the table" {
  for line in bundled.utf8_lossy().lines() {
    [digits, target, ..] = line.words().list() else continue
    number = digits.parse_digits(16) else continue
    char = Char.of(u32(number)) else panic("{digits} isn't a character")
    edge = if target.is_ascii() { "x" } else { target }
    row = first_change("{"\n".repeat(100)}My name is {edge}{char}{edge}", edge + target + edge)
    expect row.contains("U+{digits}") and row.contains(hidden.code(target.char_list()[0]))
  }
}

test "no key in the dialog but Enter changes a text, or the selection that's on offer" {
  var desk = Desk.new("ok p\u{430}y")
  desk.press(clean)
  offered = desk.app.proposal()?.selection
  desk.press(
    each(explain, next, select_all, redo, tab, backspace, delete, "x", paste("x\r"), shift_right)
  )
  expect Field.all.map(field => desk.text(field)) == ["ok p\u{430}y", "", ""]
  expect desk.app.proposal()?.selection == offered and offered is not none
}

test "only the ticked changes are made, and one undo takes them back" {
  message = "p\u{430}y\u{200b}p\u{430}l"
  var desk = Desk.new(message)
  desk.press("{select_all}{clean}{down} {enter}")
  expect desk.text(:message) == "pay\u{200b}pal"
  desk.press(undo)
  expect desk.text(:message) == message
  desk.press("{select_all}{clean}n{enter}")
  expect desk.text(:message) == message
}

test "Enter says how many changes it made, and the preview is then about those" {
  var desk = Desk.new("sh\u{43e}p")
  unchanged = desk.press("{clean}n{enter}").text()
  expect unchanged.contains("Nothing was ticked, so nothing has changed.")
  expect not unchanged.contains("Explanation of what was cleaned")

  changed = desk.press("{clean}{enter}").text()
  expect changed.contains("Made 1 change. Ctrl-Z undoes that.")
  expect changed.contains("Explanation of what was cleaned")
}

test "the marks in the dialog follow the keys, and Enter does as they say" (presses: List<u8>) {
  var desk = Desk.new("p\u{430}y\u{200b}p\u{430}l"), ticks = [true, true, true], highlighted = 0
  var screen = desk.press(select_all + clean).text()
  for press in presses.first_items(12) {
    key = [down, up, " ", " ", "a", "n"][press % 6]
    screen = desk.press(key).text()
    match press % 6 {
      0 => highlighted = min(highlighted + 1, 2)
      1 => highlighted = max(highlighted - 1, 0)
      2 | 3 => ticks[highlighted] = not ticks[highlighted]
      else => ticks = [key == "a"; 3]
    }
  }

  var expected = ""
  for at, (odd, plain) in [("p\u{430}", "pa"), ("y\u{200b}", "y"), ("p\u{430}", "pa")] {
    expect screen.contains("[{if ticks[at] { "x" } else { " " }}] 1:{2 * at + 2} ")
    expected.add(if ticks[at] { plain } else { odd })
  }

  desk.press(enter)
  expect desk.text(:message) == "{expected}l"
}

test "with nothing selected, only the current finding is offered" {
  var desk = Desk.new("sh\u{43e}p c\u{430}rt")
  desk.press("{clean}{enter}")
  expect desk.text(:message) == "shop c\u{430}rt"
}

test "what was cleaned can still be explained, with the positions that it had" {
  var desk = Desk.new("\u{200b}sh\u{43e}p.com, c\u{430}rt", "shop.com")
  desk.press("{next}{clean}{enter}{shift_tab}Hello!{explain}")
  expect desk.text(:message) == "shop.com, c\u{430}rt"
  expect desk.text(:reply).contains("character 4 (line 1, column 4) is U+043E")
  expect not desk.text(:reply).contains("U+0430")
}

test "a finding next to what was cleaned isn't explained with it" {
  var desk = Desk.new("\u{a0}sh\u{43e}\u{a0}")
  desk.press("{right}{shift_right.repeat(3)}{clean}{enter}{explain}")
  expect desk.text(:reply).contains("U+043E") and not desk.text(:reply).contains("U+00A0")
}

test "positions follow the message as it's edited" {
  var desk = Desk.new("sh\u{43e}p")
  desk.press("Hi{enter}my {explain}")
  expect desk.text(:reply).contains("Character 3 (line 2, column 6) is U+043E")
}

test "a second name is placed where the customer has it, though the first has been cleaned" {
  var desk = Desk.new("Both sh\u{200b}\u{200b}op.com and p\u{430}y.net fail", "shop.com\npay.net")
  expect desk.press("{clean}{enter}{explain}").text().contains("> p\u{430}y.net (1:21)")
  expect desk.press(next).text().contains("Line 1, column 21: U+0070")
  expect desk.press(clean).text().contains("[x] 1:22 U+0430")
  desk.press("{enter}{explain}")
  for cited in [
    "character 3 (line 1, column 8) is U+200B",
    "character 4 (line 1, column 9) is U+200B",
    "\"p\u{430}y.net\" in your message (line 1, column 21)",
    "character 2 (line 1, column 22) is U+0430",
  ] {
    expect desk.text(:reply).contains(cited)
  }
}

test "a line break that cleaning adds isn't counted until the message is edited" {
  var desk = Desk.new("one\u{2028}two p\u{430}y.net", "pay.net")
  desk.press("{right.repeat(3)}{shift_right}{clean}{enter}")
  expect desk.text(:message) == "one\ntwo p\u{430}y.net"
  expect desk.cites("(line 1, column 10) is U+0430")
  desk.press("{text_end}{each("!", "!!")}")
  expect desk.cites("(line 2, column 6) is U+0430")
  desk.press(undo)
  expect desk.cites("(line 1, column 10) is U+0430")
  desk.press(redo)
  expect desk.cites("(line 2, column 6) is U+0430")
}

test "a name that's partly cleaned is quoted and numbered as she sent it" {
  var desk = Desk.new("\u{200b}sh\u{200b}\u{43e}p")
  desk.press("{shift_right.repeat(4)}{clean}{enter}")
  expect desk.cites("\"[U+200B]sh[U+200B]\u{43e}p\" in your message (line 1, column 1)")
  expect desk.cites("Character 5 (line 1, column 5) is U+043E")
}

test "what was cleaned off a word or an emoji isn't quoted with what comes next" {
  (message, account, quoted) = each(
    ("ok\u{200b}\u{a0}", "", "\"[U+00A0]\" in your message (line 1, column 4)"),
    ("ok❤\u{fe0f}山\u{30ed}", "ok❤\n山口", "\"山\u{30ed}\" in your message (line 1, column 5)"),
  )
  var desk = Desk.new(message, account)
  desk.press("{shift_right.repeat(message.char_count() - 1)}{clean}n {enter}")
  expect desk.text(:message).char_count() == message.char_count() - 1 and desk.cites(quoted)
}

test "a letter that's flagged only after a cleaning is explained with the one that was cleaned" {
  var desk = Desk.new("\u{ff53}\u{ff48}\u{43e}\u{ff50}")
  desk.press("{clean}{enter}{next}{explain}")
  for column, code in ["FF53", "FF48", "043E", "FF50"] {
    expect desk.text(:reply).contains("column {column + 1}) is U+{code}")
  }
}

test "a letter isn't called a stray among letters that cleaning put there" {
  var desk = Desk.new("\u{441}\u{43e}\u{440}", "cop")
  desk.press("{clean}n {enter}{tab}{select_all}{delete}{next}{explain}")
  expect desk.text(:message) == "c\u{43e}\u{440}" and desk.text(:reply) == ""
}

test "the explanation of a cleaning doesn't give a name's odd characters twice" {
  var desk = Desk.new("sh\u{200b}\u{43e}p sh\u{200b}\u{43e}p")
  desk.press("{select_all}{clean}n {enter}{select_all}{clean}{enter}{explain}")
  expect desk.text(:reply).count("isn't quite") == 2 and desk.text(:reply).count("U+043E") == 2
}

test "once one of two copies is cleaned, the other is still explained by itself" {
  (name, cited) = each(
    ("sh\u{43e}p.com", ["column 11) is U+043E", "column 24) is U+043E"]),
    ("sh\u{200b}op.com", ["column 11) is U+200B", "column 25) is U+200B"]),
  )
  message: Text = "I typed {name} and {name} again"
  var desk = Desk.new(message), uncleaned = Desk.new(message)
  expect not desk.press("{clean}{enter}{explain}{next}").text().contains("differ")
  desk.press(explain)
  uncleaned.press("{next}{explain}{next}{explain}")
  expect desk.text(:reply) == uncleaned.text(:reply)
  expect cited.all(citation => desk.text(:reply).contains(citation))
}

test "against a name that was cleaned, only how the two differed as sent is given" {
  var desk = Desk.new("sh\u{43e}p.com and sh\u{43e}p\u{200b}.com")
  desk.press("{shift_right.repeat(8)}{clean}{enter}{next}{explain}")
  expect desk.text(:reply).lines() == [
    "\"sh\u{43e}p[U+200B].com\" in your message (line 1, column 14) looks like \"sh\u{43e}p.com\" in your message (line 1, column 1), but they differ:",
    "- In the first, character 5 (line 1, column 18) is U+200B, zero width space, which is invisible. In the second, nothing is there.",
  ]
}

test "an unprintable character that was cleaned out is set against nothing" {
  var desk = Desk.new("sh\u{e000}\u{43e}p.com", "shop.com")
  desk.press("{clean}{down} {enter}{next}{explain}")
  expect desk.text(:reply).lines() == [
    "\"sh[U+E000]\u{43e}p.com\" in your message (line 1, column 1) looks like \"shop.com\" on your account, but they differ:",
    "- In your message, character 3 (line 1, column 3) is U+E000, private-use character, which has no standard appearance. On your account, nothing is there.",
    "- In your message, character 4 (line 1, column 4) is U+043E, Cyrillic small letter o. On your account, character 3 is U+006F, Latin small letter o.",
  ]
}

test "a name that's cleaned in two goes is explained as she sent it" {
  var desk = Desk.new("It is p\u{430}yp\u{430}l\u{200b}.com", "paypal.com")
  desk.press("{clean} {enter}{next}")
  expect desk.text(:message) == "It is p\u{430}ypal.com"
  desk.press(each("", "{clean}{enter}") + explain)
  expect desk.text(:reply).lines() == [
    "\"p\u{430}yp\u{430}l[U+200B].com\" in your message (line 1, column 7) looks like \"paypal.com\" on your account, but they differ:",
    "- In your message, character 2 (line 1, column 8) is U+0430, Cyrillic small letter a. On your account, character 2 is U+0061, Latin small letter a.",
    "- In your message, character 5 (line 1, column 11) is U+0430, Cyrillic small letter a. On your account, character 5 is U+0061, Latin small letter a.",
    "- In your message, character 7 (line 1, column 13) is U+200B, zero width space, which is invisible. On your account, nothing is there.",
  ]
}

test "Ctrl-E adds nothing for two plain names that differ only through cleaning, and says why" {
  var desk = Desk.new("rnail rnail", "mail")
  desk.press("{clean}a{enter}{tab}{select_all}{delete}{next}")
  expect desk.text(:message) == "mail rnail" and desk.app.report.findings.size == 1
  screen = desk.press(each("", "{clean}a{enter}") + explain).text()
  expect screen.contains(
    "There's nothing to explain: as she sent it, this didn't differ and wasn't odd."
  )
  expect desk.text(:reply) == "" and desk.app.focus == :message
}

test "the explanation of a cleaning is on offer until she turns to something else" {
  var desk = Desk.new("sh\u{43e}p c\u{430}rt")
  desk.press("{clean}{enter}")
  desk.press(each(next, right, "!{undo}", "{tab}x", "{select_all}{clean}{enter}") + explain)
  expect desk.text(:reply).contains("U+0430") and not desk.text(:reply).contains("U+043E")
}

test "a key that changes nothing leaves it on offer" {
  var desk = Desk.new("sh\u{43e}p")
  desk.press("{clean}{enter}")
  desk.press(each(redo, delete, "{tab}{backspace}") + explain)
  expect desk.text(:reply).contains("U+043E")
}

test "each character that's cleaned is explained, where it stood before" (choices: List<u8>) {
  message = sample(choices.first_items(40), message_pieces)
  var desk = Desk.new(message, "am.a")
  desk.press("{select_all}{clean}")
  changes = copy desk.app.proposal()?.changes else return
  desk.press("a{enter}{explain}")

  chars = message.char_list()
  for change in changes {
    for at in change.span.start..change.span.end {
      line = 1 + chars[..at].count(char => char == '\n')
      column = at - (chars[..at].find_last_where(char => char == '\n') else -1)
      code = Int(chars[at]).hex(4).upper_ascii()
      expect desk.text(:reply).contains("(line {line}, column {column}) is U+{code},")
    }
  }
}

test "a space at an end of a name on the account is explained, and cleaned from there" {
  (space, code) = each((" ", "0020"), ("\u{a0}", "00A0"), ("\t", "0009"), ("\u{3000}", "3000"))
  (account, number): (Text, Int) = each(("shop.com{space}", 9), ("{space}shop.com", 1))
  var desk = Desk.new("My domain is shop.com", account)
  desk.press(explain)
  expect desk.text(:reply).contains("On your account, character {number} is U+{code},")
  expect desk.text(:reply).contains("In your message, nothing is there.")

  desk.press("{tab}{select_all}{clean}{enter}")
  expect desk.text(:message) == "My domain is shop.com"
  desk.press("{tab}{select_all}{clean}{enter}")
  expect desk.text(:account) == "shop.com" and desk.app.report.findings.is_empty()
}

test "spaces at the ends of the account's name are drawn as dots, and stand out" {
  var desk = Desk.new("", "  Ann Lee  ")
  frame = desk.press("")
  expect frame.text().contains("│··Ann Lee··") and frame.text().contains("> ··Ann Lee·· (account)")
  expect frame.runs()
    .any(row => row.any(run => run.text == "··" and run.style == drawing.hidden_style))
}

test "one explanation has both a stray letter in the message and a space on the account" {
  var desk = Desk.new("sh\u{43e}p.com", "shop.com ")
  desk.press("{select_all}{clean}{enter}{explain}")
  expect desk.text(:message) == "shop.com"
  expect desk.text(:reply).lines() == [
    "\"sh\u{43e}p.com\" in your message (line 1, column 1) looks like \"shop.com \" on your account, but they differ:",
    "- In your message, character 3 (line 1, column 3) is U+043E, Cyrillic small letter o. On your account, character 3 is U+006F, Latin small letter o.",
    "- In your message, nothing is there. On your account, character 9 is U+0020, space.",
  ]
}

test "the dialog leaves short Russian words out, and doesn't tick a longer one" {
  greeting = "Здравствуйте, а что со счётом? Мой адрес"
  var desk = Desk.new("{greeting} a.smith@p\u{430}y.co", "a.smith@pay.co")
  screen = desk.press(select_all + clean).text()
  expect screen.contains("[x] 1:51 U+0430") and desk.app.proposal()?.changes.size == 1

  (ending, mark) = each(("", "[ ]"), (".com", "[x]"))
  desk = Desk.new("I wrote \u{430}\u{440}\u{440}\u{4cf}\u{435}{ending} there", "apple.com")
  expect desk.press(select_all + clean).text().count(mark) == 5
}

test "an odd part of a name is made Latin, though a Russian word looks like it" {
  var desk = Desk.new("\u{441}\u{43e} pay.c\u{43e}")
  expect desk.app.report.findings.size == 1 and desk.cites("(line 1, column 9) is U+043E")
  desk.press("{select_all}{clean}{enter}")
  expect desk.text(:message) == "\u{441}\u{43e} pay.co"
}

test "a fake dot beside another odd character is explained and cleaned with it" {
  (message, cited) = each(
    ("sho\u{440}\u{2024}com", ["column 4) is U+0440", "column 5) is U+2024"]),
    ("shop\u{200b}\u{2024}com", ["column 5) is U+200B", "column 6) is U+2024"]),
  )
  var desk = Desk.new(message)
  expect cited.all(citation => desk.cites(citation))
  desk.press("{clean}{enter}")
  expect desk.text(:message) == "shop.com"
}

test "the reply's odd characters can be cleaned, but aren't findings" {
  var desk = Desk.new()
  expect desk.press("{shift_tab}sh\u{43e}p\u{200b}").text().contains("No hidden marks")
  desk.press("{select_all}{clean}{enter}")
  expect desk.text(:reply) == "shop"
}

test "it says so if there's nothing to clean" {
  var desk = Desk.new("привет")
  expect desk.press(clean).text().contains("Select the text to clean first.")
  desk.press(enter)
  expect desk.press(select_all + clean).text().contains("Nothing in the selection can be cleaned")
}

test "Enter or Escape closes that dialog, and only the next Enter adds a line" {
  var desk = Desk.new("Hello")
  desk.press(clean)
  expect not desk.press(each(enter, escape)).text().contains("Select the text to clean first.")
  expect desk.text(:message) == "Hello"
  desk.press(enter)
  expect desk.text(:message) == "\nHello"
}

test "no key changes a text while that dialog is open" {
  var desk = Desk.new("ok p\u{430}y")
  desk.press("{shift_tab}Hello{select_all}{clean}")
  keys =
    each("x", " ", backspace, delete, ctrl_j, paste("x\r"), explain, redo, clean, next, tab, quit)
  expect desk.press(keys).text().contains("Nothing to clean") and not desk.session.has_quit()
  desk.press(enter)
  expect Field.all.map(field => desk.text(field)) == ["ok p\u{430}y", "", "Hello"]
  expect desk.app.focus == :reply and not desk.app.has_dialog()
}

test "F1 shows the help, and keys don't reach the text behind it" {
  var desk = Desk.new("hello")
  expect desk.press("{f1}xyz").text().contains("undo and redo")
  expect not desk.press(escape).text().contains("undo and redo")
  expect desk.text(:message) == "hello"
}

test "Ctrl-R gives a verdict on each name, though there's no finding" {
  var desk = Desk.new("Try Example.com, exmaple.com or Example.com.", "example.com\npay.net")
  expect desk.app.report.findings.is_empty()
  expect dialog_lines(desk.press(check)) == [
    "example.com",
    "[x] close, at 1:5, twice Example.com",
    "[x] close, at 1:18, once exmaple.com",
    "pay.net",
    "not in the message",
  ]
}

test "the check counts how often a spelling occurs" {
  var desk = Desk.new("Hi\nibm ibm, ibm", "ibm")
  expect dialog_lines(desk.press(check)) == ["ibm", "[ ] same, at 2:1, 3 times ibm"]
}

const three_ways = "See https://shop.com/cart, www.shop.com and shop.com\u{200b} now"

test "the check shows hidden characters, and its rows are ticked as changes are" {
  var desk = Desk.new(three_ways, "shop.com")
  expect dialog_lines(desk.press(check)) == [
    "shop.com",
    "[ ] same, at 1:13, once shop.com",
    "[ ] longer, at 1:28, once www.shop.com",
    "[x] looks alike, at 1:45, once shop.com‹ZWSP›",
  ]

  (keys, marks) = each(("{down} ", "-xx"), ("a", "xxx"), ("n", "---"), ("n ", "x--"))
  rows = dialog_lines(desk.press(keys))[1..]
  expect rows.map(row => if row.starts_with("[x]") { "x" } else { "-" }).join("") == marks
}

test "the check judges the message as she sent it, until it's edited" {
  var desk = Desk.new("Use p\u{430}y.net", "pay.net")
  alike: List<Text> = ["pay.net", "[x] looks alike, at 1:5, once p\u{430}y.net"]
  expect dialog_lines(desk.press("{clean}{enter}{check}")) == alike
  expect desk.text(:message) == "Use pay.net"
  desk.press(escape)
  expect dialog_lines(desk.press("{end}!{check}"))[1] == "[ ] same, at 1:5, once pay.net"
  desk.press(escape)
  expect dialog_lines(desk.press(undo + check)) == alike
}

test "the check judges the account as it stands" {
  var desk = Desk.new("shop.com is mine", "shop.com ")
  expect dialog_lines(desk.press(check)) == ["shop.com·", "[x] looks alike, at 1:1, once shop.com"]
  desk.press(escape)
  expect dialog_lines(desk.press("{tab}{select_all}{clean}{enter}{check}"))
    == ["shop.com", "[ ] same, at 1:1, once shop.com"]
}

test "cleaning doesn't turn one good name on the account into another" {
  (first, second) = each(("Yildiz", "Y\u{131}ld\u{131}z"), ("cop.ru", "\u{441}\u{43e}\u{440}.ru"))
  var desk = Desk.new("I am {second}", "{first}\n{second}")
  expect desk.press(clean).text().contains("Nothing in the selection can be cleaned")
  desk.press(enter)
  expect Field.all.map(field => desk.text(field)) == ["I am {second}", "{first}\n{second}", ""]
  expect desk.app.report.findings.any(finding => finding.place.field is :account)
  expect dialog_lines(desk.press(check))[2..] == [second, "[ ] same, at 1:6, once {second}"]
}

test "an odd name beside those is still cleaned" {
  var desk = Desk.new("", "Yildiz\nY\u{131}ld\u{131}z\nsh\u{43e}p.com")
  expect desk.press("{tab}{select_all}{clean}").text().contains("[x] 3:3 U+043E")
  expect desk.app.proposal()?.changes.size == 1
}

test "with no names the check says so, and takes the keys" {
  var desk = Desk.new("Hi")
  screen = desk.press("{shift_tab}Hello{select_all}{check}").text()
  expect screen.contains("There are no names on the account.")
  desk.press("x{enter}")
  expect Field.all.map(field => desk.text(field)) == ["Hi", "", "Hello"]
  expect not desk.app.has_dialog()
}

test "the help, the line of keys and the empty list of findings show Ctrl-R" {
  var desk = Desk.new()
  desk.session.resize((80, 24))
  rows = desk.press("").text().lines().map(line => "{line}")
  expect rows[22].ends_with("ctrl+r check") and rows[23] == "ctrl+q quit"
  expect rows[..8].any(row => row.contains("Ctrl-R"))
  expect desk.press(f1).text().contains("check every name on the account, and answer")
}

test "Enter adds a paragraph for each ticked row, and one undo takes them all out" {
  var desk = Desk.new("Try Example.com, exmaple.com or Example.com.", "example.com\npay.net")
  desk.press("{shift_tab}Hello!{tab}{check}{enter}")
  expect desk.text(:reply).lines() == [
    "Hello!",
    "The name that you sent is close to the one on your account, and differs from it by capitals.",
    `Here is "Example.com" in your message (line 1, column 5), against "example.com" on your account:`,
    "- In your message, character 1 (line 1, column 5) is U+0045, Latin capital letter E. On your account, character 1 is U+0065, Latin small letter e.",
    `Please type the name by hand, just as it is on your account: "example.com".`,
    "",
    "The name that you sent is close to the one on your account, and differs from it by a typing slip.",
    `Here is "exmaple.com" in your message (line 1, column 18), against "example.com" on your account:`,
    "- In your message, character 3 (line 1, column 20) is U+006D, Latin small letter m, and character 4 (line 1, column 21) is U+0061, Latin small letter a. On your account, character 3 is U+0061, Latin small letter a, and character 4 is U+006D, Latin small letter m.",
    `Please type the name by hand, just as it is on your account: "example.com".`,
  ]

  desk.press(undo)
  expect desk.text(:reply) == "Hello!"
}

test "Enter says how many paragraphs it added" {
  var desk = Desk.new("Shop.com SHOP.com", "shop.com")
  expect desk.press("{check}{enter}").text().contains("Added 2 paragraphs to the reply.")
}

test "a longer spelling is answered only if it's ticked, with each extra character" {
  var desk = Desk.new(three_ways, "shop.com")
  desk.press("{check}{enter}")
  expect desk.text(:reply).starts_with(
    "The name that you sent looks like the one on your account, and differs from it by an invisible character.\n"
  )
  expect desk.text(:reply).contains("column 53) is U+200B")
    and desk.text(:reply).count(") is U+") == 1

  desk.press("{undo}{check}n{down} {enter}")
  for column in 28..=31 { expect desk.text(:reply).contains("column {column}) is U+") }
  expect desk.text(:reply).count(" is U+") == 4 and not desk.text(:reply).contains("look")
}

test "a longer lookalike is answered with both kinds of difference" {
  var desk = Desk.new("my-sh\u{43e}p.com", "shop.com")
  expect dialog_lines(desk.press(check))
    == ["shop.com", "[ ] longer, at 1:1, once my-sh\u{43e}p.com"]
  desk.press(" {enter}")
  expect desk.text(:reply).lines()[0].ends_with("by a lookalike character and extra text.")
  for cited in ["1) is U+006D", "2) is U+0079", "3) is U+002D", "6) is U+043E"] {
    expect desk.text(:reply).contains("(line 1, column {cited},")
  }
}

test "an invisible character at a name's end is answered, though a word touches it" {
  (message, account, cited) = each(
    ("I am 山田\u{200b}san", "山田", "character 3 (line 1, column 8) is U+200B"),
    ("san\u{200b}山田 here", "山田", "character 1 (line 1, column 4) is U+200B"),
    ("高辻\u{e0100}090-1234-5678", "高辻", "character 3 (line 1, column 3) is U+E0100"),
  )
  var desk = Desk.new(message, account)
  expect dialog_lines(desk.press(check))[1].starts_with("[x] looks alike")
  desk.press(each(enter, "n{enter}{explain}"))
  expect desk.text(:reply).contains("In your message, {cited},")
}

test "one that's on file too isn't said to be missing" {
  (message, account) = each(
    ("My name is Anna❤\u{fe0f}and it fails", "Anna❤\u{fe0f}"),
    ("san\u{200b}山田 here", "\u{200b}山田"),
  )
  var desk = Desk.new(message, account)
  expect dialog_lines(desk.press(check))[1].starts_with("[ ] same")
  expect desk.app.report.findings.all(finding => finding.twin is none)
  expect desk.app.report.findings.is_empty() == account.starts_with("Anna")
}

test "a name that was cleaned is answered as she sent it, and Ctrl-E still explains the cleaning" {
  var desk = Desk.new("Use p\u{430}y.net", "pay.net")
  desk.press("{clean}{enter}{check}{enter}")
  expect desk.text(:reply).contains("(line 1, column 6) is U+0430")
    and desk.app.cleaning_explanation is not none

  desk.press("{undo}{tab}{end}!{check} {enter}")
  expect desk.text(:reply)
    == "\"pay.net\" in your message (line 1, column 5) matches \"pay.net\" on your account.\n"
}

test "she isn't asked to type a name that has an odd character on file" {
  (account, cited) = each(("shop.com ", "9 is U+0020"), ("sh\u{43e}p.com", "3 is U+043E"))
  var desk = Desk.new("shop.com is mine", account)
  desk.press("{check}{enter}")
  expect desk.text(:reply).contains("On your account, character {cited},")
  expect desk.text(:reply).ends_with("ours needs correcting.\n")
  expect not desk.text(:reply).contains("type")
}

test "the check adds nothing if it's closed or nothing is ticked, and keeps keys from the texts" {
  var desk = Desk.new("Shop.com", "shop.com")
  desk.press("{shift_tab}Hello{select_all}{check}")
  desk.press(each("x", backspace, paste("x\r"), explain, check, tab, quit))
  desk.press(each(escape, ctrl_c, undo, "n{enter}", " {enter}"))
  expect Field.all.map(field => desk.text(field)) == ["Shop.com", "shop.com", "Hello"]
  expect not desk.app.has_dialog() and not desk.session.has_quit()
}

test "Ctrl-K and Enter add no paragraph, though the check is open" {
  var desk = Desk.new("Sh\u{43e}p.com shop.c0m", "shop.com")
  expect desk.press("{check}{down} {clean}").text().contains("Close the check first.")
  desk.press(enter)
  expect Field.all.map(field => desk.text(field)) == ["Sh\u{43e}p.com shop.c0m", "shop.com", ""]
  desk.press(" {enter}")
  expect desk.text(:reply).count("Please type") == 2
}

test "the keys that close any dialog close both that refusal and the check" {
  var desk = Desk.new("Shop.com", "shop.com")
  desk.press(check + clean)
  desk.press(each(escape, f1, ctrl_c, undo))
  expect not desk.app.has_dialog() and desk.text(:reply) == ""
}

test "a paragraph doesn't replace what's selected in the reply" {
  var desk = Desk.new("Shop.com", "shop.com")
  desk.press("{shift_tab}Hello!{select_all}{check}{enter}")
  expect desk.text(:reply).ends_with("\"shop.com\".\nHello!")
}

test "each of 200 names can be reached on a small screen, and the last one answered" {
  set_time_limit(120s)
  names: List<Text> = List.filled_by(200, at => "n{at + 200}x")
  var desk = Desk.new("N399x", names.join("\n"))
  desk.session.resize((80, 24))
  var frame = desk.press("{check}n")
  for name in names {
    expect ui.highlighted_text(frame).contains(name)
    frame = desk.press(down)
  }

  expect desk.press(" ").text().contains("[x] close, at 1:1, once")
  desk.press(enter)
  expect desk.text(:reply).ends_with("\"n399x\".\n") and desk.text(:reply).count("Please") == 1
}

fn status_line(frame: Frame) -> Text {
  frame.text().lines().first_where(row => row.starts_with("Line ")) else panic("it has no status")
}

test "the status line says what the name at the caret stands for" {
  var desk = Desk.new("See xn--mnchen-3ya.de.")
  for column in 1..=23 {
    expect status_line(desk.press("")).ends_with("; stands for münchen.de") == (5 <= column <= 22)
    desk.press(right)
  }

  expect desk.app.report.findings.is_empty()
}

test "it does so on the account too, but not in the reply" {
  var desk = Desk.new()
  expect status_line(desk.press("{tab}ann@xn--e1afmkfd.xn--p1ai"))
    == "Line 1, column 26: end of the text; stands for пример.рф"
  expect status_line(desk.press("{tab}xn--p1ai")) == "Line 1, column 9: end of the text"
}

test "the status line follows a name as it's edited, and says if it can't be decoded" {
  var desk = Desk.new("xn--mnchen-3y")
  desk.session.resize((80, 24))
  expect status_line(desk.press(""))
    == "Line 1, column 1: U+0078 Latin small letter x; name can't be decoded"
  expect status_line(desk.press("{text_end}a")).ends_with("; stands for münchen")
  expect status_line(desk.press(undo)).ends_with("; name can't be decoded")
}

test "the status line shows a name's hidden characters and accents" {
  (name, shown) = each(
    ("xn--paypal-df0c.com", "pay‹ZWSP›pal.com"),
    ("xn--ab-g4t.com", "a‹RLO›b.com"),
    ("xn--2j-lca", "‹U+009B›2j"),
    ("xn--munchen-gie.de", "mu◌\u{308}nchen.de"),
  )
  var desk = Desk.new(name)
  expect status_line(desk.press("")).ends_with("; stands for {shown}")
}

test "a long name is cut off, but a bad part is noticed however far away it is" {
  var desk = Desk.new("xn--tda.".repeat(1000))
  desk.session.resize((each(80, 700), 24))
  line = status_line(desk.press(""))
  expect line.contains("; stands for ü.ü.ü.") and line.ends_with("…")
  expect status_line(desk.press("{text_end}xn--zz{text_start}")).ends_with("can't be decoded")
}

const munich = """
  "xn--mnchen-3ya.de" in your message (line 1, column 5) stands for "münchen.de":
  - Character 2 of that is U+00FC, Latin small letter ü.

  """

test "Ctrl-D adds what the name stands for to the reply, and one undo takes it out" {
  var desk = Desk.new("See xn--mnchen-3ya.de.")
  desk.press(right.repeat(each(5, 21, 22) - 1) + decode)
  expect Field.all.map(field => desk.text(field)) == ["See xn--mnchen-3ya.de.", "", munich]
  expect desk.app.focus == :reply and desk.app.report.findings.is_empty()
  desk.press(undo)
  expect desk.text(:reply) == ""
}

test "that paragraph goes at the reply's caret, on lines of its own" {
  var desk = Desk.new("See xn--mnchen-3ya.de.")
  desk.press("{shift_tab}Hello!Bye{left.repeat(3)}{tab}{text_end}{left}{decode}")
  expect desk.text(:reply) == "Hello!\n{munich}Bye"
  desk.press(undo)
  expect desk.text(:reply) == "Hello!Bye"
}

test "an encoded lookalike is spelled out, and the check still doesn't find it" {
  var desk = Desk.new("https://www.xn--pypal-4ve.com/login", "paypal.com")
  desk.press(right.repeat(8) + decode)
  expect desk.text(:reply).lines() == [
    "\"www.xn--pypal-4ve.com\" in your message (line 1, column 9) stands for \"www.p\u{430}ypal.com\":",
    "- Character 6 of that is U+0430, Cyrillic small letter a.",
  ]

  expect dialog_lines(desk.press(check)) == ["paypal.com", "not in the message"]
}

test "a name on the account is decoded with no line or column" {
  var desk = Desk.new("", "ann@xn--e1afmkfd.xn--p1ai")
  desk.press("{tab}{text_end}{decode}")
  reply = desk.text(:reply)
  lines = reply.lines()
  expect lines[0] == `"xn--e1afmkfd.xn--p1ai" on your account stands for "пример.рф":`
  expect lines[1..].map(line => line.words().get(2)?.to_int()) == [1, 2, 3, 4, 5, 6, 8, 9]
  expect lines[1].contains(" is U+043F, ") and lines[8].contains(" is U+0444, ")
}

test "a decoded character counts as one, and a hidden one isn't passed on" {
  var desk = Desk.new("xn--ls8h.la xn--ls8h.xn--paypal-df0c")
  desk.press("{decode}{tab}{text_end}{decode}")
  expect desk.text(:reply).lines() == [
    "\"xn--ls8h.la\" in your message (line 1, column 1) stands for \"\u{1f4a9}.la\":",
    "- Character 1 of that is U+1F4A9, symbol \u{1f4a9}.",
    "\"xn--ls8h.xn--paypal-df0c\" in your message (line 1, column 13) stands for \"\u{1f4a9}.pay[U+200B]pal\":",
    "- Character 1 of that is U+1F4A9, symbol \u{1f4a9}.",
    "- Character 6 of that is U+200B, zero width space, which is invisible.",
  ]
}

test "Ctrl-D adds nothing for a name that can't be decoded, and says so" {
  name = each(
    "xn--.com",
    "xn--abc-.com",
    "xn--mnchen-3y.de",
    "xn--99999999999a.com",
    "xn--mnchen-3ya.xn--zz",
  )
  var desk = Desk.new(name)
  expect desk.press(decode).text().contains("This name can't be decoded, so nothing was added.")
  expect Field.all.map(field => desk.text(field)) == [name, "", ""] and desk.app.focus == :message
}

test "Ctrl-D adds nothing outside a name, and says why" {
  (message, column) = each(
    ("See xn--mnchen-3ya.de.", 4),
    ("See xn--mnchen-3ya.de.", 23),
    ("axn--mnchen-3ya.de", 2),
    ("", 1),
  )
  var desk = Desk.new(message)
  expect desk.press(right.repeat(column - 1) + decode).text().contains("Put the caret in an xn--")
  expect Field.all.map(field => desk.text(field)) == [message, "", ""]
}

test "Ctrl-D does nothing in the reply, and never replaces what's selected there" {
  var desk = Desk.new("xn--bcher-kva.de")
  screen = desk.press("{shift_tab}xn--mnchen-3ya.de{select_all}{decode}").text()
  expect screen.contains("in the message or on the account first")
  expect Field.all.map(field => desk.text(field)) == ["xn--bcher-kva.de", "", "xn--mnchen-3ya.de"]
  desk.press("{tab}{decode}")
  expect desk.text(:reply).lines() == [
    `"xn--bcher-kva.de" in your message (line 1, column 1) stands for "bücher.de":`,
    "- Character 2 of that is U+00FC, Latin small letter ü.",
    "xn--mnchen-3ya.de",
  ]
}

test "after a cleaning, a name has the customer's position, and Ctrl-E still explains that" {
  var desk = Desk.new("a\u{2028}\u{200b} xn--mnchen\u{200b}-3ya.de")
  desk.press("{select_all}{clean}{enter}{decode}")
  expect desk.text(:message) == "a\n xn--mnchen-3ya.de"
  expect desk.text(:reply) == munich.replace("your message", "your message, as we cleaned it")
  desk.press(explain)
  expect desk.text(:reply).contains("(line 1, column 15) is U+200B")
}

test "Ctrl-D doesn't call a name hers that cleaning has altered" {
  var desk = Desk.new("xn--mnchen-3y\u{430}.de")
  desk.press("{clean}{enter}{home}{decode}")
  expect desk.text(:reply).lines()[0]
    == `"xn--mnchen-3ya.de" in your message, as we cleaned it (line 1, column 1) stands for "münchen.de":`
}

test "it still does if only another name was cleaned" {
  var desk = Desk.new("sh\u{43e}p.com or xn--mnchen-3ya.de")
  desk.press("{clean}{enter}{text_end}{decode}")
  expect desk.text(:message) == "shop.com or xn--mnchen-3ya.de"
  expect desk.text(:reply) == munich.replace("column 5", "column 13")
}

test "or only an invisible character beside it" {
  var desk = Desk.new("\u{200b}xn--mnchen-3ya.de")
  desk.press("{clean}{enter}{home}{decode}")
  expect desk.text(:reply) == munich.replace("column 5", "column 2")
}

test "whatever was cleaned, Ctrl-D calls a name hers just if she sent it at that column" (
  extras: [u8; 4],
) {
  [before, inside, after_dot, after] = extras[..].map(
    at => ["", "", "\u{200b}", "\u{430}", "\u{fb01}", "\u{a0}"][at % 6]
  ) else panic("there are four")
  message: Text = "{before} {before}a.xn--td{inside}a.{after_dot}de{after}"
  var desk = Desk.new(message)
  desk.press("{select_all}{clean}{enter}{home}")
  while desk.app.encoded_name() is none { desk.press(right) }
  desk.press(decode)

  reply = desk.text(:reply)
  name = reply.split('"').get(1) else return
  column = reply.split_text(", column ").get(1)?.cut(')').0.to_int() else panic("it has a column")
  is_hers = message.char_list()[column - 1..].starts_with(name.char_list())
  expect reply.contains("in your message (") == is_hers
  expect reply.contains("in your message, as we cleaned it (") == not is_hers
}

test "Ctrl-D does nothing while a dialog is open" {
  var desk = Desk.new("xn--tda p\u{430}y", "pay")
  desk.press(each(f1, check, select_all + clean, shift_right + clean) + decode)
  expect desk.app.has_dialog() and desk.text(:reply) == ""
}

test "all of the help fits on a small screen, with Ctrl-D" {
  var desk = Desk.new()
  desk.session.resize((80, 24))
  screen = desk.press(f1).text()
  expect screen.contains("Ctrl-D             add what an xn-- name stands for to the reply")
  expect screen.contains("where two lookalike words differ")
}
