// Returns the text with each odd character in brackets, as its replacement or else as ?.
fn marked(text: Str) -> Text {
  chars = text.char_list()
  var output = ""
  for at, oddity in find(chars) {
    output.add(
      if oddity is some(odd) { "[{odd.replacement(chars[at]) else "?"}]" } else { "{chars[at]}" }
    )
  }

  output
}

test "a letter from another alphabet stands out" {
  expect marked("p\u{430}ypal.com") == "p[a]ypal.com"
  expect marked("g\u{3bf}\u{43e}gle") == "g[o][o]gle"
  expect marked("\u{440}\u{430}\u{443}\u{440}\u{430}l") == "[p][a][y][p][a]l"
  expect marked("приве\u{74}") == "приве[?]"
  expect marked("спасиб\u{6f}") == "спасиб[\u{43e}]"
  expect marked("pay\u{436}al") == "pay[?]al"
}

test "so do hidden characters, styled letters and imitation signs" {
  expect marked("pay\u{200b}pal\u{a0}x\u{2028}") == "pay[]pal[ ]x[\n]"
  expect marked("o\u{fb03}ce \u{ff50}ay \u{212a}ate") == "o[ffi]ce [p]ay [K]ate"
  expect marked("my\u{2013}shop\u{2024}com") == "my[-]shop[.]com"
}

test "an imitation sign stands out beside other odd characters too" {
  expect marked("sho\u{440}\u{2024}com") == "sho[p][.]com"
  expect marked("shop\u{200b}\u{2024}\u{200b}\u{ad}\u{441}om") == "shop[][.][][][c]om"
  expect marked("sho\u{ff50}\u{2215}\u{fb01}t") == "sho[p][/][fi]t"
}

test "but not beside a letter that would still be foreign" {
  expect marked("кто\u{2010}то со\u{2010}со") == "кто\u{2010}то со\u{2010}со"
  expect marked("кто\u{200b}\u{2010}a sh\u{436}\u{2024}com") == "кто[]\u{2010}a sh[?]\u{2024}com"
}

test "foreign words aren't flagged" {
  text = each(
    "Здравствуйте, мой сайт пример.com не работает, а IT-отдел молчит",
    "Καλημέρα, ο λογαριασμός μου",
    "kırmızı Straße Łódź Việt café cafe\u{301}",
    "私はiPhoneを３月に買った。コーヒー",
    "iPhone을 샀어요 大韓민국",
    "שלום مرحبا می\u{200c}خواهم ١٥ नमस्ते สวัสดีGoogle",
    "don\u{2019}t \u{2013} really\u{2014}no ❤\u{fe0f}",
  )
  expect marked(text) == text
}

test "no letter of any alphabet is flagged among its own kind" {
  var last = Map<Script, Char>()
  for number in 0..0x20000 {
    char = Char.of(u32(number)) else continue
    if not unicode.is_letter(char) or hidden.is_hidden(char) or lookalikes.is_styled(char) {
      continue
    }

    script = unicode.script(char)
    if last.get(script) is some(before) {
      expect find([before, char, before]) == [none, none, none]
    }

    last[script] = char
  }
}

// The claims take the words and the alphabets as the code finds them, so this checks those.
test "every letter of another alphabet is flagged inside a Latin word, and no Latin one is" {
  unspaced: [Script; 10] = [
    :han,
    :hiragana,
    :katakana,
    :hangul,
    :bopomofo,
    :thai,
    :lao,
    :khmer,
    :myanmar,
    :tibetan,
  ]
  for number in 0..=0x10ffff {
    char = Char.of(u32(number)) else continue
    if not unicode.is_letter(char) or hidden.is_hidden(char) or lookalikes.is_styled(char) {
      continue
    }

    script = unicode.script(char)
    if script is :common { continue }

    // Myanmar wa passes for o.
    is_stray = char == '\u{101d}' or (script != :latin and not unspaced.has(script))
    expected: Oddity? = if is_stray { :stray(:latin) } else { none }
    expect find(['a', 'b', char, 'f']) == [none, none, expected, none]
  }
}

test "a hidden character doesn't hide that a word is mixed" {
  expect marked("pay\u{200b}\u{440}\u{430}\u{4cf}") == "pay[][p][a][l]"
}

const signs = "\u{2024}\u{2010}\u{2215}\u{ff20}".char_list()

const others =
  "aoo1ж\u{43e}\u{451}\u{3bf}\u{ff50}\u{fb01}\u{301}\u{200b}\u{200c}\u{e000}\u{a0} ".char_list()

type Choices = List<u8> where it.size <= 12

// Returns whether each of the signs in the text is flagged.
fn flagged_signs(chars: [Char]) -> List<Bool> {
  var flags = List<Bool>()
  for at, oddity in find(chars) {
    if signs.has(chars[at]) { flags.push(oddity is not none) }
  }

  flags
}

test "a sign is flagged just if it's between ordinary characters, or will be after cleaning" (
  choices: Choices,
) {
  pieces = signs + others
  chars = choices.map(choice => pieces[choice % pieces.size])
  var cleaned = List<Char>(), is_between = List<Bool>()
  for at, oddity in find(chars) {
    char = chars[at]
    if signs.has(char) {
      cleaned.push(char)
      is_between.push([at - 1, at + 1].all(side => chars.get(side) is some('a' | 'o' | '1')))
    } else {
      cleaned.append((oddity?.replacement(char) else "{char}").char_list())
    }
  }

  var expected = List<Bool>()
  for at, char in cleaned {
    if not signs.has(char) { continue }
    will_be = [at - 1, at + 1].all(side => cleaned.get(side) is some('a'..='z' | '1'))
    expected.push(is_between[expected.size] or will_be)
  }

  expect flagged_signs(chars) == expected
}
