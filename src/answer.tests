import ./check { Check }
import ./hidden
import ./lookalikes
import ./reading_back { Expected, Quoted, read_back }
import ./texts { Texts }

fn paragraphs(message: Str, account: Str) -> List<Text> {
  var check = Check.new(Texts.new(message, account))
  check.tick_all(true)
  check.paragraphs()
}

// A paragraph cites characters in the same words as an explanation.
fn read_paragraph(paragraph: Str) -> List<Quoted> {
  rows = paragraph.lines()
  heading = rows[1].trim_prefix("Here is ").replace(", against \"", " looks like \"")
  read_back("{heading}\n{rows[2..rows.size - 1].join("\n")}")
}

// Each row has a letter of a name, another way to write it, and the kinds of difference between
// them.
const rewritings: [(Str, Str, Str); 12] = [
  ("b", "B", "capitals"),
  ("D", "d", "capitals"),
  ("a", "\u{430}", "lookalike"),
  ("m", "rn", "lookalike"),
  ("vv", "w", "lookalike"),
  ("o", "0", "lookalike"),
  ("p", "\u{420}", "lookalike capitals"),
  ("e", "é", "accents"),
  ("ü", "u", "accents"),
  ("s", "S\u{30c}", "capitals accents"),
  ("k", "k\u{200b}", "invisible"),
  ("t\u{200c}", "T\u{200c}", "capitals"),
]

// What the message and the account have for a slip, in letters that the rows above don't use.
const slips: [(Str, Str); 5] = [("", ""), ("z", ""), ("", "z"), ("z", "q"), ("zq", "qz")]

type Rewritten = List<(u8, Bool)> where it.size <= 4

test "a paragraph names just the kinds of difference that are there, and cites just those characters" (
  head: Rewritten,
  slip: u8,
  tail: Rewritten,
  is_padded: Bool,
) {
  var own = Expected {}, name = Expected {}, kinds = Set<Text>()
  for part, rows in [head, tail] {
    for (row, is_rewritten) in rows {
      (plain, other, named) = rewritings[row % rewritings.size]
      sent = if is_rewritten { other } else { plain }
      for char in sent.chars { own.add("{char}", not plain.chars.has(char)) }
      for char in plain.chars { name.add("{char}", not sent.chars.has(char)) }
      if is_rewritten { kinds.extend(named.words().map(word => "{word}")) }
    }

    (a, b) = if part == 0 { slips[slip % slips.size] } else { (".fghj", ".fghj") }
    own.add(a, a != b)
    name.add(b, a != b)
    if a != b { kinds.add("slip") }
  }

  if is_padded {
    name.add(" ", true)
    kinds.add("space")
  }

  if kinds.is_empty() { return }

  message: Text = "Hi 😀\r\n語 {own.text}!"
  [paragraph] = paragraphs(message, name.text) else panic("{own.text} isn't listed once")
  opening = paragraph.lines()[0]
  for kind in ["invisible", "lookalike", "capitals", "accents", "slip", "space", "extra", "U+"] {
    expect opening.contains(kind) == kinds.has(kind)
  }

  names = read_paragraph(paragraph)
  expect names.all(quoted => quoted.is_true(message, name.text))
  expect names.map(quoted => quoted.numbers()) == [own.differing, name.differing]
}

const scraps = [
  "A",
  "a",
  "\u{430}",
  "\u{301}",
  "m",
  "RN",
  "n",
  "ß",
  "김",
  "\u{fb01}",
  "\u{202e}",
  "\u{1b}",
  ".",
  "@",
  " ",
  "\u{a0}",
]

// Each has what the account has, what the message may have in its place, and whether it does.
type Scraps = List<(u8, u8, u8)> where it.size <= 10

test "whatever is sent, each paragraph is true and leaves out no character that differs" (
  choices: Scraps,
  around: (u8, u8),
) {
  account = choices.map(each => scraps[each.0 % scraps.size]).join("")
  sent = choices.map(((kept, other, fate)) => match fate % 8 {
    1 => ""
    2 => "{scraps[other % scraps.size]}"
    3 => scraps[other % scraps.size] + scraps[kept % scraps.size]
    else => "{scraps[kept % scraps.size]}"
  })

  message = ["", "a.", "\n"][around.0 % 3] + sent.join("") + ["", "-a", " "][around.1 % 3]
  for paragraph in paragraphs(message, account) {
    expect paragraph.chars.all(char => not hidden.is_hidden(char))
    if paragraph.contains(" matches ") { continue }

    [own, name] = read_paragraph(paragraph) else panic("{paragraph} doesn't quote two names")
    expect own.is_true(message, account) and name.is_true(message, account)
    expect own.uncited() == name.uncited() and own.name != name.name

    looks = [own, name].map(quoted => lookalikes.appearance(quoted.name))
    expect paragraph.lines()[0].contains("looks like") == (looks[0] == looks[1].trim())
  }
}
