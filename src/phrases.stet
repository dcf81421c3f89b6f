// Finds what looks like a name on the account, such as "Ann Lee", "shop.com" or "@ann", inside a
// longer text.
import ./document { Span }
import ./ends
import ./lookalikes { appearance }
import ./segments
import ./words

// The account's names as a tree, with a step for each byte of their appearance. Node 0 is the root.
pub type Phrases { steps: Map<(Int, u8), Int>, ends: Set<Int> }

fn Phrases.add(edit self, name: [Char]) {
  var node = 0
  for byte in appearance(name).trim().bytes {
    next_free = @steps.size + 1
    node = @steps.get_or_insert((node, byte), next_free)
  }

  @ends.add(node)
}

// Each line that has a word is a name, both with the signs at its ends and without them.
pub fn Phrases.new(account: [Char]) -> Phrases {
  var phrases = Phrases { steps: Map(), ends: Set() }
  for line in account.split_where(char => char == '\n') {
    first = line.find_where(words.is_spelling) else continue
    last = line.find_last_where(words.is_spelling) else panic("the line has a word")
    phrases.add(line)
    phrases.add(line[first..last + 1])
  }

  phrases
}

fn Phrases.follow(self, from: Int, key: Str) -> Int? {
  var node = from
  for byte in key.bytes { node = try @steps.get((node, byte)) }
  node
}

// Returns each stretch of a line that looks like a name, and comes before any that's inside it.
pub fn Phrases.find(self, chars: [Char]) -> List<Span> {
  if @ends.is_empty() { return [] }

  var found = List<Span>()
  spans = segments.split(chars)
  keys = spans.map(span => appearance(chars[span.start..span.end]))
  for first in reverse 0..spans.size {
    var node = 0
    for last in first..spans.size {
      if chars[spans[last].start] == '\n' { break }
      node = @follow(node, keys[last]) else break
      if @ends.has(node) {
        found.push(ends.around(chars, Span { start: spans[first].start, end: spans[last].end }))
      }
    }
  }

  found.reversed()
}

fn found_in(text: Str, account: Str) -> List<Text> {
  chars = text.char_list()
  Phrases.new(account.char_list())
    .find(chars)
    .map(span => Text.from_chars(chars[span.start..span.end]))
}

test "an account's name is found in a sentence or a link, but not across lines" {
  text = "I'm Ann\u{a0}L\u{435}e of https://www.sh\u{43e}p.com/a, not Ann\nLee or Ann"
  expect found_in(text, "Ann Lee\nshop.com") == ["Ann\u{a0}L\u{435}e", "sh\u{43e}p.com"]
}

test "a name is found without the signs at its ends too, but not in part of a word or a syllable" {
  expect found_in("Acme Inc. or Acme Inc", "Acme Inc.") == ["Acme Inc.", "Acme Inc", "Acme Inc"]
  expect found_in(
    "work\u{200b}shop shops shop\u{301} - กิ \u{1100}\u{1175}\u{11b7}",
    "shop\n-\nก\n기",
  ).is_empty()
}

test "an invisible character beside a name's sign is taken in, though it touches a word" {
  expect found_in("x\u{200b}-a-\u{200b}x \u{200b}-a-\u{200b}", "-a-")
    == ["\u{200b}-a-\u{200b}", "a", "\u{200b}-a-\u{200b}", "a"]
}
