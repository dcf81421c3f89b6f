// Tells a whole name from a mere part of a longer one, such as the "co" of "pay.co" or "Acme co".
import ./document { Span }
import ./field { Field }
import ./hidden { is_invisible }
import ./texts { Place, Texts }
import ./words

// For each character of each text, whether it carries on a name that began before it.
pub type Parts { carries_on: List<List<Bool>> }

// Returns the place from its first letter or digit to its last, since a sign at an end doesn't make
// a name longer.
fn spelled_span(texts: Texts, place: Place) -> Span? {
  first = try texts.chars(place).find_where(words.is_spelling)
  last = try texts.chars(place).find_last_where(words.is_spelling)
  Span { start: place.span.start + first, end: place.span.start + last + 1 }
}

pub fn Parts.new(texts: Texts) -> Parts {
  sizes = Field.all.map(field => texts.pane(field).document.chars.size)
  Parts { carries_on: sizes.map(size => List.filled(size + 1, false)) }
}

pub fn Parts.add_names(edit self, texts: Texts, names: [Place]) {
  for name in names {
    span = spelled_span(texts, name) else continue
    for at in span.start + 1..span.end { @carries_on[Int(name.field)][at] = true }
  }
}

pub fn Parts.has(self, texts: Texts, place: Place) -> Bool {
  span = spelled_span(texts, place) else return false
  carries_on = @carries_on[Int(place.field)]
  carries_on[span.start] or carries_on[span.end]
}

// Like `has`, but only for a word. That leaves out a name that has signs, and one that's inside a
// longer word, as it is in a Japanese sentence.
pub fn Parts.has_word(self, texts: Texts, place: Place) -> Bool {
  span = spelled_span(texts, place) else return false
  if texts.chars(place).any(char => not (is_invisible(char) or words.is_spelling(char))) {
    return false
  }

  chars = texts.pane(place.field).document.chars
  before = chars[..span.start].last_where(char => not is_invisible(char))
  after = chars[span.end..].first_where(char => not is_invisible(char))
  carries_on = @carries_on[Int(place.field)]
  (carries_on[span.start] and before is some(left) and not words.is_spelling(left))
    or (carries_on[span.end] and after is some(right) and not words.is_spelling(right))
}
