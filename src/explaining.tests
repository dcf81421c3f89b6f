// Ctrl-E, on the screen, before and after cleaning.
import ./desk { Desk, message_pieces }
import ./helpers { sample }
import ./keyboard {
  backspace, clean, delete, down, enter, explain, next, redo, right, select_all, shift_right,
  shift_tab, tab, text_end, undo,
}

test "Ctrl-E adds the explanation to the reply, and one undo takes it out" {
  var desk = Desk.new("sh\u{43e}p.com", "shop.com")
  expect desk.press("{shift_tab}Hello!").text().contains("U+043E")
  desk.press("{explain}Regards")
  reply = desk.text(:reply)
  expect reply.starts_with("Hello!\n\"sh\u{43e}p.com\" in your message (line 1, column 1) looks")
  expect reply.ends_with("character 3 is U+006F, Latin small letter o.\nRegards")
  desk.press(undo + undo)
  expect desk.text(:reply) == "Hello!" and desk.text(:message) == "sh\u{43e}p.com"
}

test "an explanation doesn't replace what's selected in the reply" {
  var desk = Desk.new("a\u{200b}b")
  desk.press("{shift_tab}Hello!{select_all}{explain}")
  expect desk.text(:reply).contains("Hello!") and desk.text(:reply).contains("U+200B")
}

test "it says so if there's nothing to explain" {
  var desk = Desk.new("fine")
  expect desk.press(explain).text().contains("There's nothing to explain.")
  expect not desk.press(right).text().contains("nothing to explain")
}

test "what was cleaned can still be explained, with the positions that it had" {
  var desk = Desk.new("\u{200b}sh\u{43e}p.com, c\u{430}rt", "shop.com")
  desk.press("{next}{clean}{enter}{shift_tab}Hello!{explain}")
  expect desk.text(:message) == "shop.com, c\u{430}rt"
  expect desk.text(:reply).contains("character 4 (line 1, column 4) is U+043E")
  expect not desk.text(:reply).contains("U+0430")
}

test "a finding next to what was cleaned isn't explained with it" {
  var desk = Desk.new("\u{a0}sh\u{43e}\u{a0}")
  desk.press("{right}{shift_right.repeat(3)}{clean}{enter}{explain}")
  expect desk.text(:reply).contains("U+043E") and not desk.text(:reply).contains("U+00A0")
}

test "positions follow the message as it's edited" {
  var desk = Desk.new("sh\u{43e}p")
  desk.press("Hi{enter}my {explain}")
  expect desk.text(:reply).contains("Character 3 (line 2, column 6) is U+043E")
}

test "a second name is placed where the customer has it, though the first has been cleaned" {
  var desk = Desk.new("Both sh\u{200b}\u{200b}op.com and p\u{430}y.net fail", "shop.com\npay.net")
  expect desk.press("{clean}{enter}{explain}").text().contains("> p\u{430}y.net (1:21)")
  expect desk.press(next).text().contains("Line 1, column 21: U+0070")
  expect desk.press(clean).text().contains("[x] 1:22 U+0430")
  desk.press("{enter}{explain}")
  for cited in [
    "character 3 (line 1, column 8) is U+200B",
    "character 4 (line 1, column 9) is U+200B",
    "\"p\u{430}y.net\" in your message (line 1, column 21)",
    "character 2 (line 1, column 22) is U+0430",
  ] {
    expect desk.text(:reply).contains(cited)
  }
}

test "a line break that cleaning adds isn't counted until the message is edited" {
  var desk = Desk.new("one\u{2028}two p\u{430}y.net", "pay.net")
  desk.press("{right.repeat(3)}{shift_right}{clean}{enter}")
  expect desk.text(:message) == "one\ntwo p\u{430}y.net"
  expect desk.cites("(line 1, column 10) is U+0430")
  desk.press("{text_end}{each("!", "!!")}")
  expect desk.cites("(line 2, column 6) is U+0430")
  desk.press(undo)
  expect desk.cites("(line 1, column 10) is U+0430")
  desk.press(redo)
  expect desk.cites("(line 2, column 6) is U+0430")
}

test "a name that's partly cleaned is quoted and numbered as she sent it" {
  var desk = Desk.new("\u{200b}sh\u{200b}\u{43e}p")
  desk.press("{shift_right.repeat(4)}{clean}{enter}")
  expect desk.cites("\"[U+200B]sh[U+200B]\u{43e}p\" in your message (line 1, column 1)")
  expect desk.cites("Character 5 (line 1, column 5) is U+043E")
}

test "what was cleaned off a word or an emoji isn't quoted with what comes next" {
  (message, account, quoted) = each(
    ("ok\u{200b}\u{a0}", "", "\"[U+00A0]\" in your message (line 1, column 4)"),
    ("ok❤\u{fe0f}山\u{30ed}", "ok❤\n山口", "\"山\u{30ed}\" in your message (line 1, column 5)"),
  )
  var desk = Desk.new(message, account)
  desk.press("{shift_right.repeat(message.char_count() - 1)}{clean}n {enter}")
  expect desk.text(:message).char_count() == message.char_count() - 1 and desk.cites(quoted)
}

test "a letter that's flagged only after a cleaning is explained with the one that was cleaned" {
  var desk = Desk.new("\u{ff53}\u{ff48}\u{43e}\u{ff50}")
  desk.press("{clean}{enter}{next}{explain}")
  for column, code in ["FF53", "FF48", "043E", "FF50"] {
    expect desk.text(:reply).contains("column {column + 1}) is U+{code}")
  }
}

test "a letter isn't called a stray among letters that cleaning put there" {
  var desk = Desk.new("\u{441}\u{43e}\u{440}", "cop")
  desk.press("{clean}n {enter}{tab}{select_all}{delete}{next}{explain}")
  expect desk.text(:message) == "c\u{43e}\u{440}" and desk.text(:reply) == ""
}

test "the explanation of a cleaning doesn't give a name's odd characters twice" {
  var desk = Desk.new("sh\u{200b}\u{43e}p sh\u{200b}\u{43e}p")
  desk.press("{select_all}{clean}n {enter}{select_all}{clean}{enter}{explain}")
  expect desk.text(:reply).count("isn't quite") == 2 and desk.text(:reply).count("U+043E") == 2
}

test "once one of two copies is cleaned, the other is still explained by itself" {
  (name, cited) = each(
    ("sh\u{43e}p.com", ["column 11) is U+043E", "column 24) is U+043E"]),
    ("sh\u{200b}op.com", ["column 11) is U+200B", "column 25) is U+200B"]),
  )
  message: Text = "I typed {name} and {name} again"
  var desk = Desk.new(message), uncleaned = Desk.new(message)
  expect not desk.press("{clean}{enter}{explain}{next}").text().contains("differ")
  desk.press(explain)
  uncleaned.press("{next}{explain}{next}{explain}")
  expect desk.text(:reply) == uncleaned.text(:reply)
  expect cited.all(citation => desk.text(:reply).contains(citation))
}

test "against a name that was cleaned, only how the two differed as sent is given" {
  var desk = Desk.new("sh\u{43e}p.com and sh\u{43e}p\u{200b}.com")
  desk.press("{shift_right.repeat(8)}{clean}{enter}{next}{explain}")
  expect desk.text(:reply).lines() == [
    "\"sh\u{43e}p[U+200B].com\" in your message (line 1, column 14) looks like \"sh\u{43e}p.com\" in your message (line 1, column 1), but they differ:",
    "- In the first, character 5 (line 1, column 18) is U+200B, zero width space, which is invisible. In the second, nothing is there.",
  ]
}

test "an unprintable character that was cleaned out is set against nothing" {
  var desk = Desk.new("sh\u{e000}\u{43e}p.com", "shop.com")
  desk.press("{clean}{down} {enter}{next}{explain}")
  expect desk.text(:reply).lines() == [
    "\"sh[U+E000]\u{43e}p.com\" in your message (line 1, column 1) looks like \"shop.com\" on your account, but they differ:",
    "- In your message, character 3 (line 1, column 3) is U+E000, private-use character, which has no standard appearance. On your account, nothing is there.",
    "- In your message, character 4 (line 1, column 4) is U+043E, Cyrillic small letter o. On your account, character 3 is U+006F, Latin small letter o.",
  ]
}

test "a name that's cleaned in two goes is explained as she sent it" {
  var desk = Desk.new("It is p\u{430}yp\u{430}l\u{200b}.com", "paypal.com")
  desk.press("{clean} {enter}{next}")
  expect desk.text(:message) == "It is p\u{430}ypal.com"
  desk.press(each("", "{clean}{enter}") + explain)
  expect desk.text(:reply).lines() == [
    "\"p\u{430}yp\u{430}l[U+200B].com\" in your message (line 1, column 7) looks like \"paypal.com\" on your account, but they differ:",
    "- In your message, character 2 (line 1, column 8) is U+0430, Cyrillic small letter a. On your account, character 2 is U+0061, Latin small letter a.",
    "- In your message, character 5 (line 1, column 11) is U+0430, Cyrillic small letter a. On your account, character 5 is U+0061, Latin small letter a.",
    "- In your message, character 7 (line 1, column 13) is U+200B, zero width space, which is invisible. On your account, nothing is there.",
  ]
}

test "Ctrl-E adds nothing for two plain names that differ only through cleaning, and says why" {
  var desk = Desk.new("rnail rnail", "mail")
  desk.press("{clean}a{enter}{tab}{select_all}{delete}{next}")
  expect desk.text(:message) == "mail rnail" and desk.app.report.findings.size == 1
  screen = desk.press(each("", "{clean}a{enter}") + explain).text()
  expect screen.contains(
    "There's nothing to explain: as she sent it, this didn't differ and wasn't odd."
  )
  expect desk.text(:reply) == "" and desk.app.focus == :message
}

test "the explanation of a cleaning is on offer until she turns to something else" {
  var desk = Desk.new("sh\u{43e}p c\u{430}rt")
  desk.press("{clean}{enter}")
  desk.press(each(next, right, "!{undo}", "{tab}x", "{select_all}{clean}{enter}") + explain)
  expect desk.text(:reply).contains("U+0430") and not desk.text(:reply).contains("U+043E")
}

test "a key that changes nothing leaves it on offer" {
  var desk = Desk.new("sh\u{43e}p")
  desk.press("{clean}{enter}")
  desk.press(each(redo, delete, "{tab}{backspace}") + explain)
  expect desk.text(:reply).contains("U+043E")
}

test "each character that's cleaned is explained, where it stood before" (choices: List<u8>) {
  message = sample(choices.first_items(40), message_pieces)
  var desk = Desk.new(message, "am.a")
  desk.press("{select_all}{clean}")
  changes = copy desk.app.proposal()?.changes else return
  desk.press("a{enter}{explain}")

  chars = message.char_list()
  for change in changes {
    for at in change.span.start..change.span.end {
      line = 1 + chars[..at].count(char => char == '\n')
      column = at - (chars[..at].find_last_where(char => char == '\n') else -1)
      code = Int(chars[at]).hex(4).upper_ascii()
      expect desk.text(:reply).contains("(line {line}, column {column}) is U+{code},")
    }
  }
}

test "a space at an end of a name on the account is explained, and cleaned from there" {
  (space, code) = each((" ", "0020"), ("\u{a0}", "00A0"), ("\t", "0009"), ("\u{3000}", "3000"))
  (account, number): (Text, Int) = each(("shop.com{space}", 9), ("{space}shop.com", 1))
  var desk = Desk.new("My domain is shop.com", account)
  desk.press(explain)
  expect desk.text(:reply).contains("On your account, character {number} is U+{code},")
  expect desk.text(:reply).contains("In your message, nothing is there.")

  desk.press("{tab}{select_all}{clean}{enter}")
  expect desk.text(:message) == "My domain is shop.com"
  desk.press("{tab}{select_all}{clean}{enter}")
  expect desk.text(:account) == "shop.com" and desk.app.report.findings.is_empty()
}

test "one explanation has both a stray letter in the message and a space on the account" {
  var desk = Desk.new("sh\u{43e}p.com", "shop.com ")
  desk.press("{select_all}{clean}{enter}{explain}")
  expect desk.text(:message) == "shop.com"
  expect desk.text(:reply).lines() == [
    "\"sh\u{43e}p.com\" in your message (line 1, column 1) looks like \"shop.com \" on your account, but they differ:",
    "- In your message, character 3 (line 1, column 3) is U+043E, Cyrillic small letter o. On your account, character 3 is U+006F, Latin small letter o.",
    "- In your message, nothing is there. On your account, character 9 is U+0020, space.",
  ]
}
