// Returns the text with brackets round what `widen` makes of its only x or Arabic digit.
fn bracketed(text: Str, widen: fn([Char], Span) -> Span) -> Text {
  chars = text.char_list()
  at = chars.find_where(char => char is 'x' | '\u{661}') else panic("it has a name")
  Span { start, end } = widen(chars, Span { start: at, end: at + 1 })
  Text.from_chars(chars[..start] + ['['] + chars[start..end] + [']'] + chars[end..])
}

test "a name takes in the invisible characters at its ends, but not the tail of an emoji" {
  expect bracketed("❤\u{fe0f}\u{200b}x\u{200b}\u{ad}!", around)
    == "❤\u{fe0f}[\u{200b}x\u{200b}\u{ad}]!"
}

test "only a spelling in the check takes in an Arabic number sign" {
  expect bracketed(" \u{600}\u{661}", around) == " \u{600}[\u{661}]"
  expect bracketed(" \u{600}\u{661}", around_spelling) == " [\u{600}\u{661}]"
}

test "only a name that was cleaned takes in an unprintable character, if that was taken out" {
  text = "\u{200b}\u{e000}x\u{e000}\u{200b}"
  expect bracketed(text, around) == "\u{200b}\u{e000}[x]\u{e000}\u{200b}"
  expect bracketed(text, (sent, span) => around_cleaned(sent, span, first: 1, end: 4))
    == "\u{200b}[\u{e000}x\u{e000}]\u{200b}"
}

test "a word that lost its leading end to its neighbor is still the same as one that has it" {
  (message, word) = ("a\u{200b}山".char_list(), Span { start: 2, end: 3 })
  expect are_same(message, word, "\u{200b}山".char_list(), Span { start: 0, end: 2 })
  expect not are_same(message, word, "\u{ad}山".char_list(), Span { start: 0, end: 2 })
}
