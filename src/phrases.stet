// Finds the account's names of several words, such as "Ann Lee" or "shop.com", inside a longer
// text.
import ./document { Span }
import ./lookalikes
import ./words

fn is_same_line(chars: [Char], before: Span, after: Span) -> Bool {
  not chars[before.end..after.start].has('\n')
}

fn word_key(chars: [Char], word: Span) -> Text {
  lookalikes.appearance(chars[word.start..word.end])
}

// The account's lines as a tree, with a step for the appearance of each word. Node 0 is the root.
pub type Phrases { steps: Map<(Int, Text), Int>, ends: Set<Int> }

pub fn Phrases.new(account: [Char]) -> Phrases {
  var phrases = Phrases { steps: Map(), ends: Set() }, node = 0
  spans = words.words(account)
  for at, word in spans {
    next_free = phrases.steps.size + 1
    node = phrases.steps.get_or_insert((node, word_key(account, word)), next_free)
    if not (spans.get(at + 1) is some(next) and is_same_line(account, word, next)) {
      phrases.ends.add(node)
      node = 0
    }
  }

  phrases
}

// Returns each run of two or more words on one line that look like the words of an account line.
pub fn Phrases.find(self, chars: [Char]) -> List<Span> {
  if @ends.is_empty() { return [] }

  var found = List<Span>()
  spans = words.words(chars)
  keys = spans.map(word => word_key(chars, word))
  for first in 0..spans.size {
    var node = 0
    for last in first..spans.size {
      if last > first and not is_same_line(chars, spans[last - 1], spans[last]) { break }
      node = @steps.get((node, keys[last])) else break
      if last > first and @ends.has(node) {
        found.push(Span { start: spans[first].start, end: spans[last].end })
      }
    }
  }

  found
}

test "an account's name is found in a sentence or a link, but not across lines" {
  phrases = Phrases.new("Ann Lee\nshop.com".char_list())
  chars = "I'm Ann\u{a0}L\u{435}e of https://www.sh\u{43e}p.com/a, not Ann\nLee or Ann".char_list()
  found = phrases.find(chars).map(span => Text.from_chars(chars[span.start..span.end]))
  expect found == ["Ann\u{a0}L\u{435}e", "sh\u{43e}p.com"]
}
