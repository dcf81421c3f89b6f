import ./app { App }
import ./helpers { clean_some, sample }
import ./padding
import ./reading_back { Expected, Quoted, read_back }

fn explained(message: Str, account: Str = "") -> List<Text> {
  texts = Texts.new(message, account)
  findings.inspect(texts).findings
    .flat_map(finding => { explain(texts, finding).lines().map(line => "{line}") })
}

test "a name is compared with the account's" {
  expect explained("Hello,\nit's p\u{430}y\u{200b}pal.com!", "paypal.com") == [
    "\"p\u{430}y[U+200B]pal.com\" in your message (line 2, column 6) looks like \"paypal.com\" on your account, but they differ:",
    "- In your message, character 2 (line 2, column 7) is U+0430, Cyrillic small letter a. On your account, character 2 is U+0061, Latin small letter a.",
    "- In your message, character 4 (line 2, column 9) is U+200B, zero width space, which is invisible. On your account, nothing is there.",
  ]
}

test "two spellings in the message are compared, two letters with one" {
  expect explained("mail rnail") == [
    `"rnail" in your message (line 1, column 6) looks like "mail" in your message (line 1, column 1), but they differ:`,
    "- In the first, character 1 (line 1, column 6) is U+0072, Latin small letter r, and character 2 (line 1, column 7) is U+006E, Latin small letter n. In the second, character 1 (line 1, column 1) is U+006D, Latin small letter m.",
  ]
}

test "an odd word is explained without a twin" {
  expect explained("😀 g\u{3bf}\u{436}\u{ad}le") == [
    "\"g\u{3bf}\u{436}[U+00AD]le\" in your message (line 1, column 3) isn't quite what it seems:",
    "- Character 2 (line 1, column 4) is U+03BF, Greek small letter omicron, among Latin letters. It looks like U+006F, Latin small letter o.",
    "- Character 3 (line 1, column 5) is U+0436, Cyrillic small letter \u{436}, among Latin letters.",
    "- Character 4 (line 1, column 6) is U+00AD, soft hyphen, which is invisible.",
  ]
}

const pieces = [
  "a",
  "\u{430}",
  "\u{1d41a}",
  "m",
  "rn",
  "\u{202e}",
  "\u{1b}",
  ".",
  " ",
  "\u{a0}",
  "\n",
]

fn explanations(message: Str, account: Str) -> List<Text> {
  texts = Texts.new(message, account)
  findings.inspect(texts).findings.map(finding => explain(texts, finding))
}

test "all that's said is true, and every differing or odd character is cited" (
  choices: List<u8>,
  account_choices: List<u8>,
) {
  (message, account) = (sample(choices, pieces), sample(account_choices, pieces))
  var positions = List<(Int, Int)?>(), account_codes = List<Int>()
  for explanation in explanations(message, account) {
    expect explanation.chars.all(char => not hidden.is_hidden(char))

    names = read_back(explanation)
    if names is [own, other] {
      expect own.uncited() == other.uncited()

      // What's as a plain name on the account has it is right, however odd it looks. A space at an
      // end doesn't make the rest of that name odd.
      core = padding.core(other.name)
      unpadded = other.name[core.start..core.end]
      if other.field is :account and oddities.find(unpadded).all(oddity => oddity is none) {
        for at, char in own.name {
          if own.position is some((line, column)) {
            positions.push((line, column + at))
          } else {
            account_codes.push(Int(char))
          }
        }
      }
    }

    for quoted in names {
      expect quoted.is_true(message, account)
      positions.append(quoted.cited.map(cited => cited.position))
      if quoted.field is :account { account_codes.append(quoted.cited.map(cited => cited.code)) }
    }
  }

  for line, row in message.split('\n').list() {
    for column, oddity in oddities.find(row.char_list()) {
      if oddity is not none { expect positions.has((line + 1, column + 1)) }
    }
  }

  for at, oddity in oddities.find(account.char_list()) {
    if oddity is not none { expect account_codes.has(Int(account.char_list()[at])) }
  }
}

// Each row has ways of writing one thing, which have no character in common.
const letters: [[Str; 3]; 8] = [
  ["a", "\u{430}", "\u{1d41a}"],
  ["o", "\u{43e}", "\u{3bf}"],
  ["l", "1", "I"],
  ["O", "0", "\u{41e}"],
  ["m", "rn", "\u{ff4d}"],
  ["w", "vv", "\u{51d}"],
  ["\u{eb}", "e\u{308}", "\u{451}"],
  ["fi", "\u{fb01}", "\u{ff46}\u{456}"],
]

// What may come after a letter: nothing or a hidden character, and then nothing or a sign.
const gaps: [Str; 3] = ["", "\u{200b}", "\u{e0041}"]

const signs: [[Str; 3]; 3] = [
  ["", "", ""],
  [".", "\u{2024}", "\u{ff0e}"],
  ["-", "\u{2010}", "\u{2013}"],
]

type Way = Int where 0 <= it < 3

// One letter of a name and what follows it, and the way that each of two spellings writes those.
data Step { letter: u8, sign: Way, ways: [(Way, Way); 3] }
type Steps = List<Step> where it.size <= 12

fn spell_twice(steps: Steps) -> (Expected, Expected) {
  var one = Expected {}, other = Expected {}
  for step in steps {
    for at, row in [letters[step.letter % letters.size], gaps, signs[step.sign]] {
      (a, b) = (row[step.ways[at].0], row[step.ways[at].1])
      one.add(a, a != b)
      other.add(b, a != b)
    }
  }

  one.add("x", false)
  other.add("x", false)
  (one, other)
}

test "just the characters that differ are cited, wherever the two spellings are" (steps: Steps) {
  (one, other) = spell_twice(steps)
  if one.text == other.text { return }

  (message, account): (Text, Text) = each(
    ("Hi 😀\r\n\n語 {one.text}!", "Ann Lee\n{other.text}"),
    ("{one.text}\nor {other.text}", ""),
    ("", "{one.text}\n{other.text}"),
  )

  // The whole names come first. Their words, and odd characters that both have, may follow.
  names = read_back(explanations(message, account)[0])
  expect names.all(quoted => quoted.is_true(message, account))

  cited = names.map(quoted => (Text.from_chars(quoted.name), quoted.numbers()))
  expect cited.sorted() == [(one.text, one.differing), (other.text, other.differing)].sorted()
}

const edges = [" ", "\t", "\u{a0}", "\u{3000}", " \u{2060} "]

type Edge = List<u8> where it.size <= 3

test "whatever is round a name on the account is cited with the rest, against the message's" (
  steps: Steps,
  before: Edge,
  after: Edge,
) {
  (one, other) = spell_twice(steps)
  [head, tail] = [before, after].map(edge => edge.map(at => edges[at % edges.size]).join(""))
    else panic("there are two")
  if head.is_empty() and tail.is_empty() { return }

  var padded = Expected { text: "" }
  padded.add(head, true)
  for at, char in other.text.char_list() { padded.add("{char}", other.differing.has(at + 1)) }
  padded.add(tail, true)

  (message, account): (Text, Text) =
    ("It's {one.text} , see", "Ann Lee\n{padded.text}{each("", "\r\n")}")
  names = explanations(message, account)
      .map(read_back)
      .first_where(quoted => Text.from_chars(quoted[0].name) == padded.text)
    else panic("it isn't listed")
  expect names.all(quoted => quoted.is_true(message, account))

  cited = names.map(quoted => (Text.from_chars(quoted.name), quoted.numbers()))
  expect cited == [(padded.text, padded.differing), (one.text, one.differing)]
}

test "a padded name is explained with no lookalike too" {
  expect explained("Hello", "\tshop.com \r\n \n") == [
    "\"[U+0009]shop.com \" on your account isn't quite what it seems:",
    "- Character 1 is U+0009, tab, which looks like an ordinary space, at an end of the name.",
    "- Character 10 is U+0020, space, at an end of the name.",
  ]
}

test "a letter that's as the account has it isn't blamed, though that name ends in a special space" {
  rows = explained("\u{430}a", "\u{430}\u{430}\u{a0}")
  expect rows.any(row => row.contains("column 2) is U+0061"))
  expect not rows.any(row => row.contains("column 1) is"))
}

test "a hidden character in the message is explained, though the account has it beyond a space" {
  expect explained("\u{202e}a", "\u{202e} a").any(row => row.contains("column 1) is U+202E"))
}

test "each letter of a wholly Cyrillic name is cited, though none of them is odd" {
  (message, account) = ("It's \u{430}\u{440}\u{440}\u{4cf}\u{435}.com", "apple.com")
  names = read_back(explanations(message, account)[0])
  expect names.all(quoted => quoted.is_true(message, account))
  expect names.map(quoted => quoted.numbers()) == [[1, 2, 3, 4, 5], [1, 2, 3, 4, 5]]
}

// Each row has a Latin, a Cyrillic and a Greek letter that look alike.
const triplets: [[Str; 3]; 3] = [
  ["o", "\u{43e}", "\u{3bf}"],
  ["p", "\u{440}", "\u{3c1}"],
  ["B", "\u{412}", "\u{392}"],
]

// Each has a row of `triplets`, and the alphabet in which the customer wrote it.
type Written = List<(Way, Way)> where it.size <= 6

test "no explanation blames a letter that's as the account has it" (
  alphabet: Way,
  written: Written,
) {
  var message = "", account = "", wrong = Set<Int>()
  for at, (row, way) in written {
    message.add(triplets[row][way])
    account.add(triplets[row][alphabet])
    if way != alphabet { wrong.add(at + 1) }
  }

  names = explanations(message, account).flat_map(read_back)
  expect Set.of(names.flat_map(quoted => quoted.numbers())) == wrong
}

// A word has a way of writing each of these, in order. Cleaning shortens or lengthens some.
const word_parts: [[Str; 3]; 7] = [
  ["", "\u{200b}", "\u{e000}"],
  ["m", "rn", "\u{ff4d}"],
  ["", "\u{200b}", "\u{e000}"],
  ["x", "x", "x"],
  ["o", "\u{43e}", "\u{3bf}"],
  ["fi", "\u{fb01}", "f\u{456}"],
  ["", "\u{200b}", "\u{e000}"],
]

// Each word is a copy of the first, but for the part and the way that it has here.
type Copies = List<(u8, Way)> where it.size <= 2

// She cleans the current finding or everything, and may leave some changes out.
data Round { is_all: Bool, unticked: u8, empties_account: Bool }
type Rounds = List<Round> where it.size <= 3

fn App.play(edit self, round: Round) {
  @set_focus(:message)
  @move(:text_start, selects: false)
  if round.is_all { @select_all() }
  _ = clean_some(edit self, round.unticked)
}

// Presses Ctrl-E, and reads back each explanation that this adds to an empty reply.
fn App.told(edit self) -> List<List<Quoted>> {
  @insert_explanation()
  reply = @texts.reply.document.text()
  if reply.is_empty() { return [] }

  @change(:undo)
  reply[1..].split_text("\n\"").map(part => read_back("\"{part}".trim_end()))
}

test "however much is cleaned, Ctrl-E tells her of whole words just as she sent them" (
  ways: [Way; 7],
  copies: Copies,
  on_file: u8,
  rounds: Rounds,
) {
  first: [Way; 7] = each(ways, [0, 1, 0, 0, 0, 0, 0])  // The second is a word with nothing odd.
  sent = ([(u8(0), first[0])] + copies).map(((changed, way)) => {
    List
      .filled_by(7, at => word_parts[at][if at == changed % 7 { way } else { first[at] }])
      .join("")
  })

  message = sent.join(" ")
  var app = App.new(Texts.new(message, ["", "mxofi", "rnx\u{43e}\u{fb01}", "mxofi "][on_file % 4]))

  // The explanation of a cleaning is about the account as it was before that.
  var account = ""
  for round in rounds {
    (on_offer, uncleaned_account) = (app.cleaning_explanation, app.texts.account.document.text())
    app.play(round)
    if app.cleaning_explanation != on_offer { account = uncleaned_account }
    for names in if app.cleaning_explanation is none { [] } else { app.told() } {
      expect names.all(quoted => quoted.is_true(message, account))
    }

    if round.empties_account {
      app.set_focus(:account)
      app.select_all()
      app.change(:delete)
    }

    for _ in 0..app.report.findings.size {
      app.visit_finding(1)
      finding = app.current_finding() else panic("she has gone to one")
      [names] = app.told() else {
        // Only a word that had nothing odd may go unexplained.
        before = app.texts.message.document.chars[..finding.place.span.start]
        expect finding.twin is not none and sent[before.count(char => char == ' ')].is_ascii()
        continue
      }

      for quoted in names {
        expect quoted.is_true(message, app.texts.account.document.text())
        expect quoted.field is :account or sent.has(Text.from_chars(quoted.name))
        expect quoted.uncited().has('x')
      }

      if names is [own, other] {
        expect own.name != other.name and own.uncited() == other.uncited()
      } else if names[0].field is :message {
        expect Text.from_chars(names[0].uncited()).is_ascii() and names[0].cited.size > 0
      }
    }
  }
}
