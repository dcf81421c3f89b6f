import ./helpers { sample }

// Where a name is, and what it stands for.
data Found { start: Int, end: Int, decoded: Text? }

fn found_at(text: Str, caret: Size) -> Found? {
  name = try Run.around(text.char_list(), caret).name_at(caret)
  Found {
    start: name.span.start,
    end: name.span.end,
    decoded: name.decoded.map(chars => Text.from_chars(chars.value)),
  }
}

fn whole(name: Str, take decoded: Text?) -> Found { Found { start: 0, end: name.size, decoded } }

test "each encoded part is read as small letters, and the others stay as they are" {
  (name, decoded) = each(
    ("www.xn--pypal-4ve.com", "www.p\u{430}ypal.com"),
    ("xn--e1afmkfd.xn--p1ai", "пример.рф"),
    ("XN--BCHER-KVA.DE", "bücher.DE"),
    ("Xn--Bcher-kvA..My-Shop", "bücher..My-Shop"),
    ("xn--wgv71a119e.jp", "日本語.jp"),
    ("xn--ls8h.la", "\u{1f4a9}.la"),
  )
  expect found_at(name, 0) == whole(name, decoded)
}

test "a name with any bad part can't be decoded" {
  name = each(
    "xn--.com",
    "xn--abc-.com",
    "xn--mnchen-3y.de",
    "xn--99999999999a.com",
    "xn--mnchen-3ya.xn--zz",
  )
  expect found_at(name, 0) == whole(name, none)
}

expect found_at("axn--mnchen-3ya.de", 1) is none and found_at("-xn--mnchen-3ya.de", 1) is none

test "an encoded part may have 63 characters, and any other part more" {
  longest: Text = "xn--{"a".repeat(55)}-8yf"
  too_long: Text = "xn--{"a".repeat(56)}-t2f"
  plain: Text = "{"a".repeat(64)}.xn--tda"
  expect found_at(longest, 0) == whole(longest, "{"a".repeat(55)}ü")
  expect found_at(too_long, 0) == whole(too_long, none)
  expect found_at(plain, 0) == whole(plain, "{"a".repeat(64)}.ü")
}

test "the caret has to be in the name or just after it" {
  text = "See ..xn--mnchen-3ya.de.. now"
  for caret in 0..=text.size {
    name = Found { start: 6, end: 23, decoded: "münchen.de" }
    expect found_at(text, caret) == if 6 <= caret <= 23 { name } else { none }
  }
}

// The slow model tries every stretch of the text. It leaves only the Punycode to the real code.
fn model(text: Str, caret: Size) -> Found? {
  chars = text.char_list()
  allowed = "abcdefghijklmnopqrstuvwxyzABCDEFGHIJKLMNOPQRSTUVWXYZ0123456789-.".char_list()
  for from in 0..chars.size {
    for to in from + 1..=chars.size {
      is_whole = [from - 1, to].all(at => not (chars.get(at) is some(char) and allowed.has(char)))
      if not is_whole or not chars[from..to].all(char => allowed.has(char)) { continue }

      run = Text.from_chars(chars[from..to])
      name = run.trim_chars(".")
      start = from + (run.find_bytes(name) else panic("the name is in its run"))
      if start <= caret <= start + name.size and ".{name.lower_ascii()}".contains(".xn--") {
        return Found { start, end: start + name.size, decoded: model_decoded(name) }
      }
    }
  }

  none
}

fn model_decoded(name: Str) -> Text? {
  var parts = List<Text>()
  for part in name.split('.') {
    if part.lower_ascii().strip_prefix("xn--") is some(rest) {
      decoded = Text.from_chars(try punycode.decode(rest.char_list()))
      if part.size > 63 or decoded.is_ascii() { return none }
      parts.push(decoded)
    } else {
      parts.push(part)
    }
  }

  parts.join(".")
}

const pieces = [
  "xn--",
  "xN--",
  "xn--tda",
  "XN--P1AI",
  "ls8h",
  "a",
  "Z9",
  "-",
  ".",
  ".",
  ".",
  " ",
  "\n",
  "_",
  "@",
  "é",
  "\u{200b}",
  "\u{212a}",
  "\u{3002}",
]

test "names are found and decoded as a slow model says" (choices: List<u8>) {
  text = sample(choices.first_items(12), pieces)
  for caret in 0..=text.char_count() { expect found_at(text, caret) == model(text, caret) }
}
