// The names that an explanation quotes. The customer only knows her message as she sent it, so a
// quote is a stretch of that, however much has been cleaned.
import ./alphabets
import ./original { Original }
import ./document { Span }
import ./field { Field }
import ./hidden
import ./lines { Position }
import ./oddities { Oddity }
import ./texts { Place, Texts }
import ./words

// Unlike a Place's, its span in the message is counted before any cleaning.
pub data Quote { field: Field, span: Span }

// The text that a quote from this field is a stretch of.
pub spec fn sent_chars(texts: Texts, field: Field) -> [Char] {
  document = texts.pane(field).document
  if field is :message { document.as_sent() } else { document.chars }
}

// Returns what's kept of the text from before its cleaning, if it's the message and has had one.
fn uncleaned(texts: Texts, field: Field) -> read Original? {
  if field != :message { return none }
  texts.message.document.original
}

pub fn Quote.chars(self, texts: Texts) -> [Char] {
  claim @span.end <= sent_chars(texts, @field).size
    and result == sent_chars(texts, @field)[@span.start..@span.end]

  sent = uncleaned(texts, @field) else return texts.chars(Place { field: @field, span: @span })
  sent.sent.chars[@span.start..@span.end]
}

// Returns what was odd about each character before any cleaning.
pub fn Quote.oddities(self, texts: Texts) -> [Oddity?] {
  claim if not texts.message.holds_names {
    found = oddities.find_in(sent_chars(texts, @field), texts.pane(@field).holds_names)
    @span.end <= found.size and result == found[@span.start..@span.end]
  }

  sent = uncleaned(texts, @field) else return texts.oddities(Place { field: @field, span: @span })
  sent.sent.oddities[@span.start..@span.end]
}

// Returns the line and column of the character that's `offset` into a quote from the message.
pub fn Quote.position(self, texts: Texts, offset: Size) -> Position {
  claim result.line == lines.line_of(sent_chars(texts, :message), @span.start + offset)
  claim result.column == lines.column_of(sent_chars(texts, :message), @span.start + offset)

  sent = uncleaned(texts, :message) else return texts.message.position(@span.start + offset)
  sent.sent.lines.position(@span.start + offset)
}

// Returns where the character at `at` of a text as it stands is in the text that's quoted.
pub fn origin(texts: Texts, field: Field, at: Size) -> Size {
  claim result == if field is :message { texts.message.document.origin(at) } else { at }

  if uncleaned(texts, field) is some(sent) { sent.trace_back(at) } else { at }
}

// Returns all that was sent from where a place starts.
pub fn Quote.onward(texts: Texts, place: Place) -> Quote {
  end = uncleaned(texts, place.field)?.sent.chars.size
    else texts.pane(place.field).document.chars.size
  Quote {
    field: place.field,
    span: Span { start: origin(texts, place.field, place.span.start), end },
  }
}

// Whether the character at `at` is one that a word after it would take in.
fn leads_word(chars: [Char], at: Size) -> Bool {
  hidden.kind(chars[at]) is some(:invisible | :unprintable) and not alphabets.is_expected(chars, at)
}

// Returns a place as it was sent, with whatever cleaning took out of it, even at its ends. `place`
// isn't empty.
pub fn Quote.of(texts: Texts, place: Place) -> Quote {
  claim result.field == place.field
  claim if place.field is :message and texts.message.document.original is not none {
    document = texts.message.document
    result.span.start <= document.origin(place.span.start)
      and document.origin(place.span.end - 1) < result.span.end
  } else {
    result.span == place.span
  }

  Place { field, span } = place
  sent = uncleaned(texts, field) else return Quote { field, span }
  var start = sent.trace_back(span.start), end = sent.trace_back(span.end - 1) + 1

  // What was taken out beside an odd space or sign was a word's.
  if not words.words(texts.chars(place)).is_empty() {
    first_removed = if span.start == 0 { 0 } else { sent.trace_back(span.start - 1) + 1 }
    while start > first_removed and leads_word(sent.sent.chars, start - 1) { start -= 1 }
    end = max(end, sent.trace_back(span.end))
  }

  Quote { field, span: Span { start, end } }
}
