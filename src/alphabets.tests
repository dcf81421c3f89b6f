fn unexpected_count(text: Str) -> Int {
  chars = text.char_list()
  var count = 0
  for at, char in chars {
    if hidden.is_hidden(char) and not is_expected(chars, at) { count += 1 }
  }

  count
}

expect alphabet('é') == :latin and alphabet('я') == :cyrillic and alphabet('の') == alphabet('語')
expect "7-\u{301}\u{3164}".chars.all(char => alphabet(char) is none)

test "some hidden characters are ordinary writing" {
  text = each(
    "می\u{200c}خواهم",
    "ශ්\u{200d}රී",
    "👩🏽\u{200d}💻 ❤\u{fe0f}\u{200d}🔥 1\u{fe0f}\u{20e3}",
    "go 🏴\u{e0067}\u{e0062}\u{e0077}\u{e006c}\u{e0073}\u{e007f}",
    "山田\u{3000}太郎",
    "葛\u{e0100}城",
    "ᠭ\u{180b}ᠠ",
    "\u{600}١٢",
    "one\r\n\t\ttwo",
  )
  expect unexpected_count(text) == 0
}

test "the same characters are out of place elsewhere" {
  text = each(
    "pay\u{200c}pal",
    "pay\u{200d}pal",
    "خواهم\u{200c}",
    "a\u{fe0f}",
    "Ann\u{3000}Lee",
    "a\u{e0100}",
    "a\u{180b}",
    "\u{600}12",
    "a\rb",
    "a\r",
    "a\tb",
    "🏴\u{e0067}",
    "🏴\u{e0067}\u{e0062}\u{e0077}\u{e006c}\u{e0073}\u{e007f}\u{e0041}",
  )
  expect unexpected_count(text) == 1
}
