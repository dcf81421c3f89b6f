import ./field { Field }
import ./helpers { sample }
import ./lookalikes

// Returns the message after the proposed changes to `span`, or to all of it.
fn cleaned(message: Str, account: Str = "", span: Span? = none, chooses_all: Bool = false) -> Text {
  texts = Texts.new(message, account)
  chars = message.char_list()
  selection = span else Span { start: 0, end: chars.size }
  var proposal = propose(texts, findings.inspect(texts), Place { field: :message, span: selection })
  if chooses_all { proposal.choose_all(true) }

  Text.from_chars(chars[..selection.start] + proposal.apply(chars) + chars[selection.end..])
}

test "odd characters are removed or replaced" {
  expect cleaned("p\u{430}y\u{200b}pal\u{2024}com\u{a0}o\u{fb03}ce") == "paypal.com office"
  expect cleaned("спасибo") == "спасиб\u{43e}"
}

test "a name is made to match the account's" {
  expect cleaned("\u{430}\u{440}\u{440}\u{4cf}\u{435}.com", "apple.com") == "apple.com"
  expect cleaned("paypa\u{406}.com", "paypal.com") == "paypal.com"
  expect cleaned("cafe\u{301} O\u{2019}Neil", "caf\u{e9}\nO'Neil") == "caf\u{e9} O'Neil"
}

test "what already agrees with the account isn't cleaned away" {
  vera = "\u{412}\u{435}\u{440}"
  expect cleaned("{vera}a", "{vera}\u{430}") == "{vera}\u{430}"
  expect cleaned("{vera}a", "{vera}\u{430}", chooses_all: true) == "{vera}\u{430}"
  expect cleaned("می\u{200f}\u{200c}خواهم", "می\u{200c}خواهم") == "می\u{200c}خواهم"
}

test "nor is what agrees with a plain spelling in the message" {
  expect cleaned("Верa Вер\u{430}") == "Верa Вер\u{430}"
  expect cleaned("Верa Вер\u{430}", chooses_all: true) == "Вер\u{430} Вер\u{430}"
}

test "a name that's on the account isn't cleaned into another one that's there" {
  name = "\u{441}\u{43e}\u{440}.ru"
  expect cleaned(name, "cop.ru\n{name}") == name
  expect cleaned(name, "cop.com\n{name}") == name
  expect cleaned("modern.com", "modem.com\nmodern.com", chooses_all: true) == "modern.com"
}

test "a hidden character isn't copied from the account, even where it belongs" {
  expect cleaned("میخواهم", "می\u{200c}خواهم", chooses_all: true) == "میخواهم"
}

test "a change that might spoil a real word has to be chosen" {
  expect cleaned("modern", "modem") == "modern"
  expect cleaned("modern", "modem", chooses_all: true) == "modem"
  expect cleaned("cop \u{441}\u{43e}\u{440}") == "cop \u{441}\u{43e}\u{440}"
  expect cleaned("cop \u{441}\u{43e}\u{440}", chooses_all: true) == "cop cop"
}

test "ordinary Russian isn't cleaned for looking like a part of the account's name" {
  greeting = "Здравствуйте, а что со счётом? Мой адрес"
  expect cleaned("{greeting} a.smith@p\u{430}y.co", "a.smith@pay.co", chooses_all: true)
    == "{greeting} a.smith@pay.co"
}

test "a longer word is matched to a part of a name only if that's chosen" {
  apple = "\u{430}\u{440}\u{440}\u{4cf}\u{435}"
  expect cleaned("I wrote {apple} there", "apple.com") == "I wrote {apple} there"
  expect cleaned("I wrote {apple} there", "apple.com", chooses_all: true) == "I wrote apple there"
  expect cleaned("I wrote {apple}.com there", "apple.com") == "I wrote apple.com there"
  expect cleaned("I wrote {apple} there", "apple.com\napple") == "I wrote apple there"
}

test "a fault on the account isn't copied into the message" {
  expect cleaned("shop.com", "sh\u{43e}p.com\u{200b}", chooses_all: true) == "shop.com"
}

test "foreign words, emoji and letters with no lookalike are left alone" {
  text = "привет می\u{200c}خواهم 👩\u{200d}💻 pay\u{436}al"
  expect cleaned(text, chooses_all: true) == text
}

test "only the selection is cleaned" {
  expect cleaned("p\u{430}yp\u{430}l", "paypal", Span { start: 3, end: 6 }) == "p\u{430}ypal"
  expect cleaned("rnail", "mail", Span { start: 1, end: 5 }, chooses_all: true) == "rnail"
}

const disguises = [
  ("a", "\u{430}"),
  ("a", "a"),
  ("m", "r\u{200b}n"),
  ("l", "1"),
  ("l", "\u{406}"),
  ("x.y", "x\u{2024}y"),
  ("x y", "x\u{a0}y"),
  ("o", "\u{feff}\u{3bf}\u{ad}"),
]

test "any disguise of the account's name can be cleaned off" (choices: List<u8>) {
  name = choices.map(choice => disguises[choice % disguises.size].0).join("")
  disguised = choices.map(choice => disguises[choice % disguises.size].1).join("")
  expect cleaned("It's {disguised}!", name, chooses_all: true) == "It's {name}!"
}

const cyrillic_disguises = [
  ("\u{430}", "\u{430}"),
  ("\u{430}", "a"),
  ("\u{43e}", "\u{3bf}"),
  ("\u{440}", "\u{440}\u{200b}"),
  ("\u{451}", "\u{eb}"),
  ("\u{436}", "\u{436}"),
  ("\u{441} \u{435}", "\u{441}\u{a0}e"),
]

test "so can any disguise of a Cyrillic name" (choices: List<u8>) {
  pairs = choices.map(choice => cyrillic_disguises[choice % cyrillic_disguises.size])
  (name, disguised) = (pairs.map(pair => pair.0).join(""), pairs.map(pair => pair.1).join(""))
  expect cleaned("It's {disguised}!", name, chooses_all: true) == "It's {name}!"
}

test "cleaning takes a Cyrillic word toward its plain spelling, wherever that is" (
  choices: List<u8>,
) {
  // The last disguise has a space, and only the account can make two words one name.
  pairs = choices.map(choice => cyrillic_disguises[choice % (cyrillic_disguises.size - 1)])
  name = "\u{441}" + pairs.map(pair => pair.0).join("")
  disguised = "\u{441}" + pairs.map(pair => pair.1).join("")
  expect cleaned(disguised, name) == name
  expect cleaned("{disguised} {name}", chooses_all: true) == "{name} {name}"
}

// Each row has ways of writing one word, none of which has an odd character.
const plain_words: [[Str; 3]; 3] = [
  ["cop", "\u{441}\u{43e}\u{440}", "\u{1d04}op"],
  ["mail", "rnail", "mai1"],
  ["\u{eb}o", "e\u{308}o", "\u{451}\u{43e}"],
]

// Each has two words, and the way that each is written.
type Names = List<[u8; 4]> where it.size <= 4

fn spelled(name: [u8; 4]) -> Text {
  "{plain_words[name[0] % 3][name[1] % 3]}.{plain_words[name[2] % 3][name[3] % 3]}"
}

test "a name that matches the account still does after cleaning, whatever else is there" (
  name: [u8; 4],
  on_account: Names,
  in_message: Names,
) {
  right = spelled(name)
  account = (on_account + [name]).map(spelled).join("\n")
  message = (in_message + [name]).map(each => "www.{spelled(each)}").join(" ")
  expect cleaned(message, account, chooses_all: true).ends_with("www.{right}")

  // A fault in its dot is all that's mended, unless another name on the account looks the same.
  look = lookalikes.appearance(right.char_list())
  if on_account.any(each => lookalikes.appearance(spelled(each).char_list()) == look) { return }
  expect cleaned(right.replace(".", "\u{2024}"), account, chooses_all: true) == right
}

// Each row has a Russian word, how many letters it has, and a Latin word that looks the same.
const russian_words: [(Str, Int, Str); 7] = [
  ("\u{430}", 1, "a"),
  ("\u{443}", 1, "y"),
  ("\u{441}\u{43e}", 2, "co"),
  ("\u{41e}\u{445}", 2, "0x"),
  ("\u{435}\u{435}\u{308}", 2, "e\u{eb}"),
  ("\u{441}\u{43e}\u{440}", 3, "cop"),
  ("\u{440}\u{43e}\u{441}\u{430}", 4, "poca"),
]

type RussianWord = Int where 0 <= it < 7
type Sentence = List<RussianWord> where it.size <= 6

// Each has two words, and the sign between them.
type LongNames = List<(RussianWord, u8, RussianWord)> where it.size <= 3

test "a Russian word is changed only for a whole name, or if it's long and she chooses that" (
  sentence: Sentence,
  long_names: LongNames,
  whole_names: Sentence,
) {
  // Only the account can make two words with a space between them one name.
  (is_on_account, is_in_message) = each((true, false), (false, true), (true, true))
  signs = (if is_on_account { ".@-_ /" } else { ".@-_" }).char_list()
  names = long_names.map(((first, sign, last)) => {
    "{russian_words[first].2}{signs[sign % signs.size]}{russian_words[last].2}"
  })

  on_account = whole_names.map(word => "{russian_words[word].2}")
  account = (if is_on_account { names + on_account } else { on_account }).join("\n")
  tail = if is_in_message { names.join(", ") } else { "" }

  var message = "", as_ticked = "", with_all = "", listed = 0
  for word in sentence {
    (russian, letters, latin) = russian_words[word]
    is_part = long_names.any(name => name.0 == word or name.2 == word)
    is_listed = whole_names.has(word) or (is_part and letters > 2)
    message.add("{russian}, ")
    as_ticked.add("{if whole_names.has(word) { latin } else { russian }}, ")
    with_all.add("{if is_listed { latin } else { russian }}, ")
    if is_listed { listed += 1 }
  }

  expect findings.inspect(Texts.new(message + tail, account)).findings.size == listed
  expect cleaned(message + tail, account) == as_ticked + tail
  expect cleaned(message + tail, account, chooses_all: true) == with_all + tail
}

const spaces = [" ", "\t", "\u{a0}", "\u{2009}", "\u{3000}"]
const name_parts = ["a", "\u{430}", "\u{412}", "B", "m", "rn", "語", "@", "a\u{200b}", "a.a", "a a"]

type Few = List<u8> where it.size <= 3

// A line of the account. With no parts, it's left out.
data Line { before: Few, parts: Few, after: Few, has_cr: Bool }
type Lines = List<Line> where it.size <= 3

fn offer(message: Str, account: Str, field: Field) -> Proposal {
  texts = Texts.new(message, account)
  span = Span { start: 0, end: texts.pane(field).document.chars.size }
  propose(texts, findings.inspect(texts), Place { field, span })
}

test "spaces round the account's names are cleaned off, and change nothing else that's offered" (
  lines: Lines,
  in_message: Lines,
) {
  var padded = "\t \n", bare = "\t \n"
  for line in lines {
    if line.parts.is_empty() { continue }
    (name, end) = (sample(line.parts, name_parts), if line.has_cr { "\r\n" } else { "\n" })
    padded.add(sample(line.before, spaces) + name + sample(line.after, spaces) + end)
    bare.add(name + end)
  }

  message = (in_message + lines)
    .map(line => sample(line.parts, name_parts) + sample(line.after, spaces))
    .join(", ")
  expect offer(message, padded, :message).changes == offer(message, bare, :message).changes
  expect offer(message, padded, :account).apply(padded.char_list())
    == offer(message, bare, :account).apply(bare.char_list())
}

// Each has a plain name, whether an odd character or a space follows it, and how its line ends.
type Filed = List<([u8; 4], u8, u8)> where it.size <= 4

test "on the account, only a name's odd character is a reason to change it" (
  filed: Filed,
  in_message: Names,
) {
  var account = "", plain = List<Span>()
  for (name, after, end) in filed {
    (start, extra) = (account.char_count(), ["", "", " ", "\u{200b}"][after % 4])
    account.add(spelled(name))
    if extra != "\u{200b}" { plain.push(Span { start, end: account.char_count() }) }
    account.add(extra + ["\n", "\r\n", "\u{2028}"][end % 3])
  }

  changes = offer(in_message.map(spelled).join(" "), account, :account).changes
  for name in plain {
    expect changes.all(change => change.span.end <= name.start or name.end <= change.span.start)
  }

  for at, char in account.char_list() {
    if char is ' ' | '\u{200b}' { expect changes.any(change => change.span.start == at) }
  }
}
