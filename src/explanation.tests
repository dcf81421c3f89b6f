fn explained(message: Str, account: Str = "") -> List<Text> {
  texts = Texts.new(message, account)
  findings.inspect(texts).findings
    .flat_map(finding => { explain(texts, finding).lines().map(line => "{line}") })
}

test "a name is compared with the account's" {
  expect explained("Hello,\nit's p\u{430}y\u{200b}pal.com!", "paypal.com") == [
    "\"p\u{430}y[U+200B]pal.com\" in your message (line 2, column 6) looks like \"paypal.com\" on your account, but they differ:",
    "- In your message, character 2 (line 2, column 7) is U+0430, Cyrillic small letter a. On your account, character 2 is U+0061, Latin small letter a.",
    "- In your message, character 4 (line 2, column 9) is U+200B, zero width space, which is invisible. On your account, nothing is there.",
  ]
}

test "two spellings in the message are compared, two letters with one" {
  expect explained("mail rnail") == [
    `"rnail" in your message (line 1, column 6) looks like "mail" in your message (line 1, column 1), but they differ:`,
    "- In the first, character 1 (line 1, column 6) is U+0072, Latin small letter r, and character 2 (line 1, column 7) is U+006E, Latin small letter n. In the second, character 1 (line 1, column 1) is U+006D, Latin small letter m.",
  ]
}

test "an odd word is explained without a twin" {
  expect explained("😀 g\u{3bf}\u{436}\u{ad}le") == [
    "\"g\u{3bf}\u{436}[U+00AD]le\" in your message (line 1, column 3) isn't quite what it seems:",
    "- Character 2 (line 1, column 4) is U+03BF, Greek small letter omicron, among Latin letters. It looks like U+006F, Latin small letter o.",
    "- Character 3 (line 1, column 5) is U+0436, Cyrillic small letter \u{436}, among Latin letters.",
    "- Character 4 (line 1, column 6) is U+00AD, soft hyphen, which is invisible.",
  ]
}

const pieces = [
  "a",
  "\u{430}",
  "\u{1d41a}",
  "m",
  "rn",
  "\u{202e}",
  "\u{1b}",
  ".",
  " ",
  "\u{a0}",
  "\n",
]

fn sample(choices: [u8]) -> Text { choices.map(choice => pieces[choice % pieces.size]).join("") }

// Reads each "(line L, column C) is U+X" out of an explanation, as the customer would.
fn cited(explanation: Str) -> List<(Int, Int, Int)> {
  explanation.split_text("(line ").filter_map(part => {
    (line, some(rest)) = part.cut_text(", column ") else return none
    (column, some(tail)) = rest.cut_text(") is U+") else return none
    (try line.to_int(), try column.to_int(), Int(try tail.cut(',').0.parse_digits(16)))
  })
}

test "every position holds the code that's given, and every odd character is cited" (
  choices: List<u8>,
  account: List<u8>,
) {
  message = sample(choices)
  rows = message.split('\n').map(line => line.char_list())
  explanation = explained(message, sample(account)).join("\n")
  citations = cited(explanation)
  for (line, column, code) in citations { expect Int(rows[line - 1][column - 1]) == code }
  for line, row in rows {
    for column, oddity in oddities.find(row) {
      if oddity is not none {
        expect citations.has((line + 1, column + 1, Int(row[column])))
      }
    }
  }

  expect explanation.chars.all(char => not hidden.is_hidden(char))
}
