// Returns each difference as its offset in `own`, and what each side has there.
fn listed(own: Str, other: Str) -> List<(Int, Text, Text)> {
  (a, b) = (own.char_list(), other.char_list())
  between(a, b).map(
    found => (
      found.own.start,
      Text.from_chars(a[found.own.start..found.own.end]),
      Text.from_chars(b[found.other.start..found.other.end]),
    )
  )
}

expect listed("same", "same").is_empty()
expect listed("p\u{430}yp\u{430}l", "paypal") == [(1, "\u{430}", "a"), (4, "\u{430}", "a")]
expect listed("\u{feff}ab\u{200b}", "ab") == [(0, "\u{feff}", ""), (3, "\u{200b}", "")]
expect listed("\u{430}b", "\u{ad}ab") == [(0, "", "\u{ad}"), (0, "\u{430}", "a")]
expect listed("rnai1", "mail") == [(0, "rn", "m"), (4, "1", "l")]
expect listed("cafe\u{301}s", "caf\u{e9}s") == [(3, "e\u{301}", "\u{e9}")]
expect listed("o\u{fb03}ce", "office") == [(1, "\u{fb03}", "ffi")]

test "an invisible character that both spellings have isn't a difference" {
  expect listed("rn\u{200b}x", "m\u{200b}x") == [(0, "rn", "m")]
  expect listed("m\u{200b}x", "rn\u{200b}x") == [(0, "m", "rn")]
  expect listed("می\u{200f}\u{200c}خواهم", "می\u{200c}خواهم") == [(2, "\u{200f}", "")]
  expect listed("می\u{200c}خواهم", "می\u{200f}\u{200c}خواهم") == [(2, "", "\u{200f}")]
}

test "nor is it one after a long run of others" {
  padded: Text = "می{"\u{200b}".repeat(8)}\u{200c}خواهم"
  sides = listed(padded, "می\u{200c}خواهم").map(((_, own, other)) => own + other)
  expect sides.join("") == "\u{200b}".repeat(8)
}

// Each row has ways of writing one thing.
const spellings: [[Str; 3]; 5] = [
  ["a", "\u{430}", "\u{ff41}"],
  ["m", "rn", "r\u{200b}n"],
  ["\u{e9}", "e\u{301}", "\u{435}\u{301}"],
  ["", "\u{200b}", "\u{ad}"],
  ["fi", "\u{fb01}", "f\u{456}"],
]

test "the two sides of each difference look alike" (choices: List<(u8, u8, u8)>) {
  own = choices.map(((row, first, _)) => spellings[row % 5][first % 3]).join("")
  other = choices.map(((row, _, second)) => spellings[row % 5][second % 3]).join("")
  for (_, a, b) in listed(own, other) {
    expect lookalikes.appearance(a.char_list()) == lookalikes.appearance(b.char_list())
  }
}

const invisibles = ["\u{200b}", "\u{200c}", "\u{ad}"]

// A row of `invisibles`, how often it's repeated, and which of two spellings have it.
type Owner = both | first | second
type Stretches = List<(u8, u8, Owner)> where it.size <= 8

// Returns how many characters are cited on each side.
fn cited_counts(own: Str, other: Str) -> (Int, Int) {
  found = between(own.char_list(), other.char_list())
  (found.sum(each => each.own.size()), found.sum(each => each.other.size()))
}

test "of any run of invisible characters, only those that were added are cited" (
  stretches: Stretches,
) {
  // The additions are of kinds that the other spelling lacks, or else are all in one spelling.
  are_distinct = each(true, false)
  var first = "a", second = "\u{430}", first_count = 1, second_count = 1
  for (row, repeats, owner) in stretches {
    (invisible, count) = (invisibles[row % 3], Int(repeats % 20))
    if owner is :both {
      first.add(invisible.repeat(count))
      second.add(invisible.repeat(count))
    } else if owner is :second and are_distinct {
      second.add("\u{feff}".repeat(count))
      second_count += count
    } else {
      first.add((if are_distinct { "\u{2060}" } else { invisible }).repeat(count))
      first_count += count
    }
  }

  end = each("", "b")
  expect cited_counts(first + end, second + end) == (first_count, second_count)
  expect cited_counts(second + end, first + end) == (second_count, first_count)
}
