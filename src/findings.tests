import unicode
import ./helpers { sample }

// Returns each finding as its text, followed by its twin's if it has one.
fn found(message: Str, account: Str = "") -> List<Text> {
  texts = Texts.new(message, account)
  inspect(texts).findings.map(finding => {
    own = Text.from_chars(texts.chars(finding.place))
    if finding.twin is some(twin) { "{own} ~ {Text.from_chars(texts.chars(twin))}" } else { own }
  })
}

test "a name is compared with the account's, once, wherever it stands" {
  message =
    each("It's p\u{430}ypal.com.", "https://www.p\u{430}ypal.com/login", "me@p\u{430}ypal.com")
  expect found(message, "paypal.com") == ["p\u{430}ypal.com ~ paypal.com"]
}

test "a name of several words is compared as a whole" {
  expect found("I am Ann\u{a0}Lee", "Ann Lee") == ["Ann\u{a0}Lee ~ Ann Lee"]
}

test "a sign at either end of the account's name is compared too" {
  expect found("It's \u{ff20}ann", "@ann") == ["\u{ff20}ann ~ @ann"]
  expect found("It's \u{ff20}\u{430}nn", "@ann") == ["\u{ff20}\u{430}nn ~ @ann"]
  expect found("Call \u{ff0b}15550100", "+15550100") == ["\u{ff0b}15550100 ~ +15550100"]
  expect found("サ\u{2212}バ\u{2212}", "サーバー") == ["サ\u{2212}バ\u{2212} ~ サーバー"]
}

test "the account's name is found in a sentence that has no spaces" {
  expect found("私の名前は山\u{30ed}太郎です", "山口太郎") == ["山\u{30ed}太郎 ~ 山口太郎"]
}

test "a Myanmar letter that passes for o doesn't split a Latin word" {
  google: Text = "g\u{101d}\u{101d}gle.com"
  expect found("{google} or google.com") == ["{google} ~ google.com"]
  expect found(google) == [google]
  expect found("iPhoneဝယ် iPhoneဝဝလေး ဘဝiPhone").is_empty()
}

test "spellings within the message are grouped under the plainest" {
  expect found("sh\u{43e}p, shop and shop\u{200b}") == ["sh\u{43e}p ~ shop", "shop\u{200b} ~ shop"]
  expect found("sh\u{43e}p.com or shop.org") == ["sh\u{43e}p ~ shop"]
}

test "a foreign word is listed only if it passes for another word that's there" {
  apple = "\u{430}\u{440}\u{440}\u{4cf}\u{435}"
  expect found("{apple}.com привет").is_empty()
  expect found("{apple}.com привет", "apple.com") == ["{apple}.com ~ apple.com"]
}

test "foreign words aren't listed, on the account or in the message" {
  text = each(
    "Здравствуйте, мой сайт пример.com не работает, а IT-отдел молчит",
    "Καλημέρα, ο λογαριασμός μου",
    "私はiPhoneを３月に買った。iPhone을 샀어요",
    "שלום مرحبا می\u{200c}خواهم नमस्ते สวัสดีGoogle",
  )
  expect found(text, text).is_empty()
}

test "a single letter is grouped only with one on the account" {
  expect found("a \u{430}").is_empty() and found("\u{430}", "a") == ["\u{430} ~ a"]
}

test "a short foreign word isn't listed for looking like a part of a name" {
  address = "a.smith@p\u{430}y.co"
  expect found("Здравствуйте, а что со счётом? Мой адрес {address}", "a.smith@pay.co")
    == ["{address} ~ a.smith@pay.co"]
  expect found("что со счётом? pay.co").is_empty()
  expect found("что со счётом Acme co?", "Acme co").is_empty()
}

test "whole names are compared, however short" {
  short = "\u{441}\u{43e}"
  expect found("{short} or co", each("", "co", "pay.co", "Acme co", "Acme {short}")).size == 1
  expect found("pay.{short} or pay.co") == ["pay.{short} ~ pay.co"]
  expect found("pay.{short} or co", each("", "shop.co")) == ["{short} ~ co"]
  expect found(short, each("co", "@co", "pay.co\nco")) == ["{short} ~ co"]
}

test "an odd part of a name is never set against a short word" {
  odd = "pay.c\u{43e}"
  word = each("\u{441}\u{43e}", "co", "shop.co")
  expect found("{word} {odd}") == [odd] and found(odd, word) == [odd]
}

test "a short name is still compared in a sentence that has no spaces" {
  expect found("私は山\u{200b}口です", "山口") == ["山\u{200b}口 ~ 山口"]
  expect found("名前は1a&\u{a0}+です", "1a& +") == ["1a&\u{a0}+ ~ 1a& +"]
  expect found("名前はa\u{430}ーです", "aaー") == ["a\u{430}ー ~ aaー"]
}

test "two odd parts are still set against each other beside a short word" {
  expect found("co pay.c\u{43e} shop.\u{441}o").has("\u{441}o ~ c\u{43e}")
}

test "a part of a name doesn't hide that a short word and a whole one look alike" {
  expect found("rnm", "x.rnm\nmm") == ["rnm ~ mm"]
  expect found("avv", "\u{430}\u{51d} avv") == ["\u{430}\u{51d} ~ avv"]
}

test "a group is compared with the account's spelling, or else with the one in ASCII" {
  expect found("\u{441}\u{43e}\u{440} cop") == ["\u{441}\u{43e}\u{440} ~ cop"]
  expect found("cop", "\u{441}\u{43e}\u{440}") == ["cop ~ \u{441}\u{43e}\u{440}"]
}

test "letters that are as the account has them aren't listed as odd" {
  expect found("Верa", "Вер\u{430}") == ["Верa ~ Вер\u{430}"]
}

test "if every spelling is odd, the group is compared with the least odd" {
  padded: Text = "ab{"\u{200b}".repeat(50)}"
  short = "ab\u{200b}"
  expect found("{padded} {short} {short}") == ["{padded} ~ {short}", padded, short, short]
}

test "the fault may be on the account" {
  expect found("shop.com", "shop.com\u{200b}")
    == ["shop.com ~ shop.com\u{200b}", "shop.com\u{200b}"]
}

test "a name with a space at an end is set against the message's, whatever else is on file" {
  expect found("It's shop.com ", "shop.com ") == ["shop.com  ~ shop.com"]
  expect found("sh\u{43e}p, shop", " shop") == ["sh\u{43e}p ~  shop", " shop ~ shop"]
  expect found("modern", "modem\nmodern ").has("modern  ~ modern")
  expect found("Ann", "Ann Lee\t") == ["Ann Lee\t"]
}

test "blank lines, CR LF and spaces round a name in the message aren't listed" {
  expect found("\t shop.com \r\n", "\r\n\t \nshop.com\r\nAnn Lee\r\n  ").is_empty()
}

test "a word is compared with the account's, even inside a finding that's about something else" {
  findings = found("hat\u{2024}hat hat.hat", "h\u{430}t-h\u{430}t")
  expect findings.has("hat\u{2024}hat ~ hat.hat")
    and findings.count(each => each == "hat ~ h\u{430}t") == 4
}

test "odd characters are listed without any twin" {
  expect found("p\u{430}y.com\u{a0}\u{a0}x \u{200b}")
    == ["p\u{430}y.com", "\u{a0}\u{a0}", "\u{200b}"]
  expect found("p\u{430}y", "p\u{430}y") == ["p\u{430}y", "p\u{430}y"]
}

test "ordinary text has no findings" {
  expect found("").is_empty()
  expect found("I ordered 1 item. The item is the one at shop.com.", "shop.com").is_empty()
}

const pieces = ["a", "\u{430}", "m", "rn", "\u{200b}", ".", "\u{2024}", " ", " ", "\u{a0}", "\n"]

// The plain words of one or two letters, and the words that are in a name with another word.
type Chances { short: Set<Place> = Set(), parts: Set<Place> = Set() }

fn Chances.new(texts: Texts) -> Chances {
  var chances = Chances {}
  phrases = Phrases.new(texts.account.document.chars)
  for field in inspected {
    chars = texts.pane(field).document.chars
    spelled = words.words(chars).filter(word => chars[word.start..word.end].any(words.is_spelling))
    for name in words.names(chars) + phrases.find(chars) {
      inside = spelled.filter(word => name.start < word.end and word.start < name.end)
      if inside.size > 1 {
        chances.parts.extend(inside.map(span => Place { field, span }))
      }
    }

    for word in spelled.map(span => Place { field, span }) {
      letters = texts.chars(word).count(char => unicode.category(char) != :nonspacing_mark)
      if letters <= 2 and not texts.has_oddity(word) { chances.short.add(word) }
    }
  }

  chances
}

// Whether one is short and the other is a mere part, so that their likeness needn't be shown.
fn Chances.excuse(self, one: Place, other: Place) -> Bool {
  (@short.has(one) and @parts.has(other)) or (@short.has(other) and @parts.has(one))
}

test "no pair of lookalike words and no odd character is missed" (
  message: List<u8>,
  account: List<u8>,
) {
  texts = Texts.new(sample(message, pieces), sample(account, pieces))
  findings = inspect(texts).findings
  for finding in findings {
    twin = finding.twin else continue
    expect texts.chars(finding.place) != texts.chars(twin)
    [own, other] = [finding.place, twin].map(place => {
      look = lookalikes.appearance(texts.chars(place))
      if place.field is :account { copy look.trim() } else { look }
    }) else panic("there are two")

    expect own == other
  }

  var all_words = List<Place>()
  for field in inspected {
    for span in words.words(texts.pane(field).document.chars) {
      all_words.push(Place { field, span })
    }

    for at, oddity in texts.pane(field).snapshot.oddities {
      if oddity is not none {
        expect findings.any(finding => holds(finding.place, field, at))
      }
    }
  }

  grouped = findings.filter(finding => finding.twin is not none).map(finding => finding.place)
  chances = Chances.new(texts)
  for one in all_words {
    for other in all_words {
      (a, b) = (texts.chars(one), texts.chars(other))
      appearance = lookalikes.appearance(a)
      if a == b or appearance != lookalikes.appearance(b) or appearance.size < 2 { continue }
      if chances.excuse(one, other) { continue }
      expect grouped.any(
        place => holds(place, one.field, one.span.start)
          or holds(place, other.field, other.span.start)
      )
    }
  }
}

fn holds(place: Place, field: Field, at: Size) -> Bool {
  place.field == field and place.span.start <= at < place.span.end
}

// The tests below take nothing from the code that they check, but for `Chances`. Each row here has
// what a reader sees, and ways of writing it. A word is whatever was put together as one.
const shapes: [(Str, [Str; 4]); 16] = [
  ("a", ["a", "\u{430}", "\u{3b1}", "\u{1d41a}"]),
  ("c", ["c", "\u{441}", "\u{1d04}", "\u{217d}"]),
  ("h", ["h", "\u{4bb}", "\u{570}", "\u{210e}"]),
  ("l", ["l", "1", "I", "\u{5d5}"]),
  ("n", ["n", "n\u{200b}", "\u{578}", "\u{ff4e}"]),
  ("o", ["o", "\u{3bf}", "\u{665}", "\u{feff}o"]),
  ("r", ["r", "r\u{ad}", "\u{ff52}", "r\u{e0041}"]),
  ("rn", ["m", "rn", "\u{ff4d}", "r\u{2060}n"]),
  ("v", ["v", "\u{3bd}", "\u{475}", "\u{202e}v"]),
  ("vv", ["w", "vv", "\u{51d}", "\u{1d21}"]),
  ("A", ["A", "\u{410}", "\u{391}", "\u{13aa}"]),
  ("O", ["O", "0", "\u{41e}", "\u{ff10}"]),
  ("ë", ["\u{eb}", "e\u{308}", "\u{451}", "\u{435}\u{308}"]),
  ("ệ", ["\u{1ec7}", "\u{ea}\u{323}", "\u{1eb9}\u{302}", "e\u{302}\u{323}"]),
  ("fi", ["fi", "\u{fb01}", "f\u{456}", "f\u{131}"]),
  ("П", ["\u{41f}", "\u{3a0}", "\u{41f}\u{3164}", "\u{1d6b7}"]),
]

// What may come between two words, and how that looks.
const separators: [(Str, Str); 9] = [
  (" ", " "),
  (" ", "\u{a0}"),
  (".", "."),
  (".", "\u{2024}"),
  ("-", "-"),
  ("-", "\u{2013}"),
  ("/", "/"),
  (", ", ", "),
  ("\n", "\n"),
]

// A text draws on three words, so that it often has one of them in two spellings.
type Vocabulary = [[u8; 2]; 3]
data Token { word: u8, ways: [u8; 2], separator: u8 }
type Tokens = List<Token> where it.size <= 10

// A word or one character of a separator, where it is, and how it looks.
data Part { place: Place, spelling: Text, look: Text, is_word: Bool }

fn lay_out(field: Field, vocabulary: Vocabulary, tokens: Tokens) -> List<Part> {
  var parts = List<Part>()
  for token in tokens {
    var word_look = "", word = ""
    for at, row in vocabulary[token.word % 3] {
      word_look.add(shapes[row % shapes.size].0)
      word.add(shapes[row % shapes.size].1[token.ways[at] % 4])
    }

    (sign_look, sign) = separators[token.separator % separators.size]
    var written: List<(Text, Text, Bool)> = [(word_look, word, true)]
    for at, char in sign.char_list() {
      written.push(("{sign_look.char_list()[at]}", "{char}", false))
    }

    for (look, spelling, is_word) in written {
      start = parts.last()?.place.span.end else 0
      span = Span { start, end: start + spelling.char_count() }
      parts.push(Part { place: Place { field, span }, spelling, look, is_word })
    }
  }

  parts
}

fn parts_in(parts: [Part], place: Place) -> List<Part> {
  parts.filter(part => holds(place, part.place.field, part.place.span.start))
}

// The same, without a space at the end of the account.
fn seen_in(parts: [Part], place: Place) -> List<Part> {
  last = parts.last() else return []
  parts_in(parts, place)
    .filter(part => not (part == last and place.field is :account and part.look == " "))
}

test "two spellings of a word are always told apart, and only lookalikes are grouped" (
  vocabulary: Vocabulary,
  message: Tokens,
  account: Tokens,
) {
  (in_message, on_account) =
    (lay_out(:message, vocabulary, message), lay_out(:account, vocabulary, account))
  texts = Texts.new(
    in_message.map(part => part.spelling).join(""),
    on_account.map(part => part.spelling).join(""),
  )

  // The spellings that a finding sets against a different one.
  parts = in_message + on_account
  var contrasted = Set<Text>()
  for finding in inspect(texts).findings {
    twin = finding.twin else continue
    spelled = parts_in(parts, finding.place).map(part => part.spelling).join("")
    expect spelled == Text.from_chars(texts.chars(finding.place))

    (own, other) = (seen_in(parts, finding.place), seen_in(parts, twin))
    expect own.map(part => part.look) == other.map(part => part.look)
    for at, part in own {
      if part.spelling != other[at].spelling { contrasted.add(part.spelling) }
    }
  }

  (all_words, chances) = (parts.filter(part => part.is_word), Chances.new(texts))
  for one in all_words {
    for other in all_words {
      if one.look != other.look or one.spelling == other.spelling { continue }
      if chances.excuse(one.place, other.place) { continue }
      expect contrasted.has(one.spelling) or contrasted.has(other.spelling)
    }
  }
}

test "a name of several words is set against the account's, however it's disguised" (
  vocabulary: Vocabulary,
  pairs: List<(Token, [u8; 2], Bool)>,
) {
  // The first six separators are pairs that look alike.
  var name = List<Token>(), disguised = List<Token>()
  for (token, ways, swaps_sign) in pairs.first_items(4) {
    separator = token.separator % 6
    name.push(Token { ..token, separator })
    disguised.push(Token {
      ..token,
      ways,
      separator: if swaps_sign { separator ^ 1 } else { separator },
    })
  }

  [own, other] = [disguised, name].map(tokens => {
    parts = lay_out(:message, vocabulary, Tokens.of(tokens) else panic("there are at most four"))
    parts.first_items(max(parts.size - 1, 0)).map(part => part.spelling).join("")
  }) else panic("there are two")

  if own == other { return }

  expect found("It's ({own})!", other).has("{own} ~ {other}")
}

// What a name may have at any place, even at its ends, and something that passes for that.
const name_parts: [(Str, Str); 12] = [
  ("a", "\u{430}"),
  ("m", "rn"),
  ("\u{e9}", "e\u{301}"),
  ("1", "l"),
  ("口", "\u{30ed}"),
  ("김", "\u{1100}\u{1175}\u{11b7}"),
  ("\u{30fc}", "\u{2212}"),
  ("@", "\u{ff20}"),
  (".", "\u{2024}"),
  ("(", "\u{ff08}"),
  ("& +", "&\u{a0}+"),
  ("", "\u{200b}"),
]

// Each has a row of `name_parts`, and whether the message disguises it.
type NameParts = List<(u8, Bool)> where it.size <= 4

test "a line of the account is compared from end to end, whatever it has and wherever it stands" (
  head: NameParts,
  tail: NameParts,
) {
  var name = "", disguised = ""
  for (row, is_disguised) in head + [(0, false)] + tail {
    (plain, disguise) = name_parts[row % name_parts.size]
    name.add(plain)
    disguised.add(if is_disguised { disguise } else { plain })
  }

  if name == disguised { return }

  (before, after) =
    each(("", ""), ("It's \"", "\", thanks"), ("名前は", "です"), ("❤\u{fe0f}", "\r\n"))
  line: Text = each(name, " {name} ")
  expect found(before + disguised + after, "Bo Li\n{line}\r\n").has("{disguised} ~ {line}")
}

const bundled: [u8] = embed "lookalikes.txt"

test "each lookalike in the bundled table is found in a message" {
  var count = 0
  for line in bundled.utf8_lossy().lines() {
    [digits, target, ..] = line.words().list() else continue
    number = digits.parse_digits(16) else continue
    char = Char.of(u32(number)) else panic("{digits} isn't a character")
    (own, other): (Text, Text) = if "-.'@/:".contains(target) {
      ("ab{char}cd", "ab{target}cd")
    } else {
      ("{char}{char}", "{target}{target}")
    }

    expect found("It's {own}!", other).has("{own} ~ {other}")
    count += 1
  }

  expect count >= 154
}

test "whatever passes for a Latin letter is noticed at any place in a Latin word" {
  var count = 0
  for number in 0x80..0x20000 {
    char = Char.of(u32(number)) else continue
    target = lookalikes.plain(char)
    if target.char_list() is not ['a'..='z' | 'A'..='Z'] { continue }

    for (before, after) in [("", "fg"), ("f", "g"), ("fg", "")] {
      (own, other): (Text, Text) = ("{before}{char}{after}", "{before}{target}{after}")
      expect found("{own} or {other}") == ["{own} ~ {other}"]
      if unicode.script(char) != :latin { expect found(own) == [own] }
    }

    count += 1
  }

  expect count > 800
}

// Each has a spelling, which hidden character follows it and how often, and the end of its name.
type Padded = List<[u8; 4]> where it.size <= 20

// Otherwise the work and the explanations grow with the square of the message.
test "however a message pads its words, none is compared with a much longer one" (padded: Padded) {
  var message = ""
  for choice in padded {
    message.add(["ab", "\u{430}b", "\u{251}b"][choice[0] % 3])
    message.add(["\u{1}", "\u{200b}"][choice[1] % 2].repeat(choice[2]))
    message.add([" ", ".cd ", ".\u{441}d "][choice[3] % 3])
  }

  // A spelling with two stray letters is as odd as one with two hidden characters.
  for finding in inspect(Texts.new(message)).findings {
    if finding.twin is some(twin) { expect twin.span.size() <= finding.place.span.size() + 2 }
  }
}
