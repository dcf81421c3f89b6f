import ./findings

// Returns each row as its name, and then its tick, verdict, spelling, start and count.
fn listed(message: Str, account: Str) -> List<Text> {
  check = Check.new(Texts.new(message, account))
  List.filled_by(check.ticks.size, at => {
    row = check.rows.value[at]
    name = Text.from_chars(account.char_list()[row.name.start..row.name.end])
    Spelling { span, verdict, .. } = row.spelling else return "{name}: none"
    written = Text.from_chars(message.char_list()[span.start..span.end])
    tick = if check.ticks[at] { "x" } else { " " }
    "{name}: [{tick}] {verdict.name} {written} @{span.start} *{row.count}"
  })
}

test "each different spelling has one row, in order, and a name with none has one too" {
  expect listed("Try Example.com, exmaple.com or Example.com.", "example.com\npay.net") == [
    "example.com: [x] close Example.com @4 *2",
    "example.com: [x] close exmaple.com @17 *1",
    "pay.net: none",
  ]
}

test "only what looks alike or is close starts ticked" {
  expect listed("See https://shop.com/cart, www.shop.com and shop.com\u{200b} now", "shop.com") == [
    "shop.com: [ ] same shop.com @12 *1",
    "shop.com: [ ] longer www.shop.com @27 *1",
    "shop.com: [x] alike shop.com\u{200b} @44 *1",
  ]
}

test "a repeated name is listed once, and what's the same as one name isn't under another" {
  account = "shop.com\nshop.co\nshop.com"
  expect listed("shop.com", account) == ["shop.com: [ ] same shop.com @0 *1", "shop.co: none"]
  expect listed("Shop.com", account)
    == ["shop.com: [x] close Shop.com @0 *1", "shop.co: [x] close Shop.com @0 *1"]
}

test "nor is a spelling that such a one has won over" {
  expect listed("@ann", "@Ann\n@ann") == ["@Ann: none", "@ann: [ ] same @ann @0 *1"]
}

test "a plus or an apostrophe joins an address to the word before it" {
  message = each("ann+bob@shop.com", "o'bob@shop.com", "o\u{2019}bob@shop.com")
  expect listed(message, "bob@shop.com") == ["bob@shop.com: [ ] longer {message} @0 *1"]
}

test "but not to nothing or to what follows, and it doesn't join another kind of name" {
  (message, name, start) = each(
    ("'bob@shop.com'", "bob@shop.com", 1),
    ("bob@shop.com's", "bob@shop.com", 0),
    ("shop.com's page", "shop.com", 0),
    ("shop.com\r\n", "shop.com", 0),
    ("l'shop.com", "shop.com", 2),
    ("bob+@ann", "@ann", 4),
  )
  expect listed(message, name) == ["{name}: [ ] same {name} @{start} *1"]
}

test "an apostrophe joins an address to Japanese text, and a corner bracket doesn't" {
  expect listed("メールは'bob@shop.com'です", "bob@shop.com")
    == ["bob@shop.com: [ ] longer メールは'bob@shop.com @0 *1"]
  expect listed("メールは「bob@shop.com」です", "bob@shop.com")
    == ["bob@shop.com: [ ] same bob@shop.com @5 *1"]
}

test "blank lines and line ends aren't names" {
  expect listed("", "\r\n \u{200b}\t\na\r\nb\u{2028}a\n") == ["a: none", "b: none"]
}

test "only a row that has a spelling can be ticked" {
  var check = Check.new(Texts.new("a", "a\nb"))
  for at in 0..3 { check.toggle(at) }
  expect check.ticks == [true, false]
  check.tick_all(false)
  expect check.ticks == [false, false]
  check.tick_all(true)
  expect check.ticks == [true, false]
}

// Each row has a name, and what may touch it on either side without making it longer.
const neighbors: [(Str, Str); 6] = [
  ("山田", "san"),
  ("高辻", "090"),
  ("shop.com", "山田"),
  ("(Anna)", "and"),
  ("#Anna❤", "1"),
  ("สม", "x"),
]

const leads = ["", "\u{200b}", "\u{feff}\u{2060}"]
const tails = ["", "\u{200b}", "\u{fe0f}", "\u{e0100}", "\u{ad}\u{200d}"]

test "whatever touches a name, it's the same just if its invisible ends are as on file" (
  row: u8,
  sent_ends: (u8, u8),
  filed_ends: (u8, u8),
) {
  (core, word) = neighbors[row % neighbors.size]
  [sent, filed] = [sent_ends, filed_ends].map(
    ((lead, tail)) => "{leads[lead % leads.size]}{core}{tails[tail % tails.size]}"
  ) else panic("there are two")
  (before, after) = (each(" ", word), each(" ", word))
  message = before + sent + after
  verdict = if sent == filed { "[ ] same" } else { "[x] alike" }
  expect listed(message, filed) == ["{filed}: {verdict} {sent} @{before.char_count()} *1"]

  // The findings agree with the check. The words beside the name may have one of their own.
  texts = Texts.new(message, filed)
  first = findings.inspect(texts).findings.first_where(finding => finding.twin?.field == :account)
  expect first.map(finding => Text.from_chars(texts.chars(finding.place)))
    == if sent == filed { none } else { sent }
}

// The rest of this file is a slow model of the verdicts that README.md and NOTES.md give. It has
// its own small alphabet.
const alphabet = "aA\u{430}ämMrnoO0il..\u{2024}@-#+'\u{2019} \u{200b}\n".char_list()

// How a character looks, and how it may look once its case is changed or its accent is lost.
table looks_of(char: Char) -> (Text, List<Text>) {
  'a' or '\u{430}' => ("a", ["a", "A"])
  'A' or 'ä'       => ("{char}", ["a", "A"])
  'm'              => ("rn", ["rn", "M"])
  'M'              => ("M", ["rn", "M"])
  'r'              => ("r", ["r", "R"])
  'n'              => ("n", ["n", "N"])
  'o' or 'O'       => ("{char}", ["o", "O"])
  '0'              => ("O", ["O"])
  'i'              => ("i", ["i", "l"])
  'l'              => ("l", ["l", "L"])
  '\u{2024}'       => (".", ["."])
  '\u{2019}'       => ("'", ["'"])
  '\u{200b}'       => ("", [""])
  else             => ("{char}", ["{char}"])
}

fn look(chars: [Char]) -> Text { chars.map(char => looks_of(char).0).join("") }

fn is_letter(char: Char?) -> Bool { char is some(it) and "aA\u{430}ämMrnoO0il".chars.has(it) }

const usual_joiners = ".\u{2024}@-"

// Returns the signs that join this name to a word before it.
fn joiners_before(name: [Char]) -> Str {
  if name[1..].has('@') { ".\u{2024}@-+'\u{2019}" } else { usual_joiners }
}

fn visible(chars: [Char]) -> List<Char> { chars.filter(char => char != '\u{200b}') }

// Whether some choice of looks makes the two look alike. `lead` is what `a` has shown beyond `b`.
fn can_match(a: [Char], b: [Char], lead: Str = "") -> Bool {
  if lead.is_empty() {
    first = a.first() else return b.is_empty()
    return looks_of(first).1.any(shown => can_match(a[1..], b, shown))
  }

  next = b.first() else return false
  looks_of(next).1.any(shown => {
    if lead.strip_prefix(shown) is some(rest) { return can_match(a, b[1..], rest) }
    shown.strip_prefix(lead) is some(rest) and can_match(b[1..], a, rest)
  })
}

fn has_one_slip(own: [Char], name: [Char]) -> Bool {
  for i in 0..own.size {
    if can_match(own[..i] + own[i + 1..], name) { return true }
  }

  for j in 0..name.size {
    if can_match(own, name[..j] + name[j + 1..]) { return true }
    if j + 1 < name.size and can_match(own, name[..j] + [name[j + 1], name[j]] + name[j + 2..]) {
      return true
    }

    for i in 0..own.size {
      if can_match(own[..i], name[..j]) and can_match(own[i + 1..], name[j + 1..]) { return true }
    }
  }

  false
}

fn leading_signs(chars: [Char]) -> [Char] {
  chars[..chars.find_where(char => is_letter(char)) else chars.size]
}

// Neither has an invisible character, and the name has no space at an end.
fn is_close(own: [Char], name: [Char]) -> Bool {
  for (a, b) in [(copy own, copy name), (own.reversed(), name.reversed())] {
    if not look(leading_signs(b)).ends_with(look(leading_signs(a))) { return false }
  }

  has_word = name.any(char => is_letter(char))
  for start in 0..=(if has_word { leading_signs(name).size } else { 0 }) {
    for lacked in 0..=(if has_word { leading_signs(name.reversed()).size } else { 0 }) {
      rest = name[start..name.size - lacked]
      if can_match(own, rest) or (name.size >= 6 and has_one_slip(own, rest)) { return true }
    }
  }

  false
}

// Whether a name can end with `last`, where `beyond` follows it.
fn can_end(last: Char, beyond: [Char]) -> Bool {
  last != ' ' and not (is_letter(last) and is_letter(beyond.first()))
}

fn is_joined(last: Char, beyond: [Char], joiners: Str) -> Bool {
  (joiners.chars.has(last) and is_letter(beyond.first()))
    or (is_letter(beyond.get(1)) and joiners.chars.has(beyond[0]))
}

// Returns how far a spelling that reaches `end` has to go on to be whole.
fn whole_end(seen: [Char], end: Int, joiners: Str) -> Int {
  if not is_joined(seen[end - 1], seen[end..], joiners) { return end }

  whole_end(
    seen,
    end + 1 + (seen[end + 1..].find_where(char => not is_letter(char)) else seen.size - end - 1),
    joiners,
  )
}

// Returns the span in the message of what's seen from `start` to `end`, with the invisible
// characters at its ends.
fn taken_in(message: [Char], start: Int, end: Int) -> Span {
  places = List.filled_by(message.size, at => at).filter(at => message[at] != '\u{200b}')
  (before, after) = (places.get(start - 1) else -1, places.get(end) else message.size)
  Span { start: before + 1, end: after }
}

const verdicts = ["same", "alike", "close", "longer"]

// Returns each spelling of the name, with the position of its verdict in that list.
fn model_spellings(message: [Char], name: [Char]) -> List<(Int, Span)> {
  seen = visible(message)
  core = Text.from_chars(visible(name)).trim().char_list()
  var candidates = List<(Int, Span)>()
  for start in 0..seen.size {
    if not can_end(seen[start], seen[..start].reversed()) { continue }

    for end in start + 1..=seen.size {
      own = seen[start..end]
      if own.has('\n') or not can_end(seen[end - 1], seen[end..]) { continue }

      whole = (
        seen.size - whole_end(seen.reversed(), seen.size - start, joiners_before(core)),
        whole_end(seen, end, usual_joiners),
      )
      span = taken_in(message, whole.0, whole.1)
      if whole != (start, end) {
        if look(own) == look(core) { candidates.push((3, span)) }
      } else if message[span.start..span.end] == name {
        candidates.push((0, span))
      } else if look(own) == look(core) {
        candidates.push((1, span))
      } else if is_close(own, core) {
        candidates.push((2, span))
      }
    }
  }

  var won = List<(Int, Span)>()
  for (rank, span) in candidates.sorted_by(each => (each.0, -each.1.size(), each.1.start)) {
    if won.all(each => each.1.end <= span.start or span.end <= each.1.start) {
      won.push((rank, span))
    }
  }

  won.sorted_by(each => each.1.start)
}

fn model(message: [Char], account: [Char]) -> List<Text> {
  var names = List<List<Char>>(), rows = List<Text>()
  for line in account.split_where(char => char == '\n') {
    if not look(line).is_blank() { names.push_unique(copy line) }
  }

  for name in names {
    found = model_spellings(message, name)
      .map(((rank, span)) => (rank, span.start, copy message[span.start..span.end]))
    kept = found.filter(((rank, _, own)) => rank == 0 or not names.has(own))
    if kept.is_empty() { rows.push("{Text.from_chars(name)}: none") }
    for at, (rank, start, own) in kept {
      if kept[..at].any(each => each.2 == own) { continue }

      tick = if rank is 1 | 2 { "x" } else { " " }
      count = kept.count(each => each.2 == own)
      rows.push(
        "{Text.from_chars(name)}: [{tick}] {verdicts[rank]} {Text.from_chars(own)} @{start} *{count}"
      )
    }
  }

  rows
}

const samples = [
  "mail.no",
  "@ann",
  "a",
  "a a",
  "ram-On.",
  "#@marin",
  " marlin",
  "om\u{200b}ar",
  "-.-",
  "ann@mail",
  "+a@o",
  "o'a@m",
]

// One of the samples, with characters put in, taken out, changed or swapped, and one after it.
type Edits = List<(u8, u8, u8)> where it.size <= 3
data Garbled { edits: Edits, after: u8 }
type Garbles = List<Garbled> where it.size <= 3

fn garble(sample: Str, edits: Edits) -> List<Char> {
  var chars = sample.char_list()
  for (action, place, choice) in edits {
    (at, char) = (place % (chars.size + 1), alphabet[choice % alphabet.size])
    match action % 4 {
      1 if at < chars.size => _ = chars.remove(at)
      2 if at < chars.size => chars[at] = char
      3 if at + 1 < chars.size => chars.swap(at, at + 1)
      else => chars.insert(at, char)
    }
  }

  chars
}

test "the rows are those of the model" (choice: u8, sent: Garbles, on_file: Garbles) {
  sample = samples[choice % samples.size]
  message =
    sent.flat_map(each => garble(sample, each.edits) + [" \n.@#a ,+'".char_list()[each.after % 10]])
  account = sample.char_list() + on_file.flat_map(each => ['\n'] + garble(sample, each.edits))
  expect listed(Text.from_chars(message), Text.from_chars(account)) == model(message, account)
}
