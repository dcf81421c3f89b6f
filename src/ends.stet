// Which invisible characters belong to a name at its ends.
//
// The rule is that a name takes in all those after it, and those before it back to one that's
// ordinary writing, such as the U+FE0F of a heart. `around` does just that, for the names on the
// account and their lookalikes. Each function after it says how it departs from the rule, and why.
import ./alphabets
import ./document { Span }
import ./hidden { is_invisible }

// Whether the character at `at` is one that a name after it takes in.
fn can_lead(chars: [Char], at: Size) -> Bool {
  is_invisible(chars[at]) and not alphabets.is_expected(chars, at)
}

// Returns the span with its invisible ends. Two neighbors may both take in what lies between them.
pub fn around(chars: [Char], span: Span) -> Span {
  var start = span.start, end = span.end
  while start > 0 and can_lead(chars, start - 1) { start -= 1 }
  while end < chars.size and is_invisible(chars[end]) { end += 1 }
  Span { start, end }
}

// Whether the invisible character at `at` is in a word. Words can't overlap, so each such character
// goes with the word that has begun before it, and only otherwise begins one.
pub fn is_in_word(chars: [Char], at: Size, follows_word: Bool) -> Bool {
  follows_word or can_lead(chars, at)
}

// Whether two names are spelled the same, as they were cut or else with their ends. A word may have
// lost its leading end to the word before it, and mustn't be blamed for lacking that.
pub fn are_same(one: [Char], one_span: Span, other: [Char], other_span: Span) -> Bool {
  if one[one_span.start..one_span.end] == other[other_span.start..other_span.end] { return true }

  (a, b) = (around(one, one_span), around(other, other_span))
  one[a.start..a.end] == other[b.start..b.end]
}

// Like `around`, for a spelling in the check, which also takes in Arabic number signs before it.
// Those are ordinary writing, but belong to what follows, and a name that begins with one could
// otherwise never be called the same. The findings don't take them in.
pub fn around_spelling(chars: [Char], span: Span) -> Span {
  Span { start, end } = around(chars, span)
  before = chars[..start].find_last_where(char => not alphabets.is_number_sign(char))
  Span { start: before.map(at => at + 1) else 0, end }
}

// Like `around`, for a name in the message as it was sent. It takes back only what cleaning took
// out beside it, which reaches from `first` up to `end`. That may be an unprintable character
// too, since one counts as a letter of its word until it's cleaned.
pub fn around_cleaned(sent: [Char], span: Span, first: Size, end: Size) -> Span {
  var start = span.start
  while start > first
      and (can_lead(sent, start - 1) or hidden.kind(sent[start - 1]) == :unprintable) {
    start -= 1
  }

  Span { start, end: max(span.end, end) }
}
