// The names that the reply quotes. The customer only knows her message as she sent it, so a quote
// from the message is a part of that, however much has been cleaned.
import ./document { Span }
import ./ends
import ./field { Field }
import ./lines { Position }
import ./oddities { Oddity }
import ./snapshot { Snapshot }
import ./texts { Place, Texts }
import ./words

// The characters at `span` of `text`, which is the whole of what's quoted from that field.
pub data Quote { field: Field, text: Frozen<Snapshot>, span: Span }

pub fn Quote.chars(self) -> [Char] {
  claim @span.end <= @text.chars.size and result == @text.chars[@span.start..@span.end]

  @text.chars[@span.start..@span.end]
}

pub fn Quote.oddities(self) -> [Oddity?] {
  claim @span.end <= @text.oddities.size and result == @text.oddities[@span.start..@span.end]

  @text.oddities[@span.start..@span.end]
}

// Returns the line and column at which the quote begins.
pub fn Quote.position(self) -> Position {
  claim result.line == lines.line_of(@text.chars, @span.start)
  claim result.column == lines.column_of(@text.chars, @span.start)

  @text.lines.position(@span.start)
}

// The message as she sent it, or another text as it stands.
pub spec fn quoted_chars(texts: Texts, field: Field) -> [Char] {
  document = texts.pane(field).document
  if field is :message { document.as_sent() } else { document.chars }
}

// Whether `text` has those characters, and says what's odd about each of them.
spec fn is_quoted_text(texts: Texts, field: Field, text: Snapshot) -> Bool {
  text.chars == quoted_chars(texts, field)
    and (texts.message.holds_names
      or text.oddities == oddities.find_in(text.chars, texts.pane(field).holds_names))
}

pub fn quoted_text(texts: Texts, field: Field) -> Frozen<Snapshot> {
  claim is_quoted_text(texts, field, result.value)

  if field is :message { texts.message.as_sent() } else { texts.pane(field).snapshot }
}

// Returns where the character at `at` of a text as it stands is in the text that's quoted.
pub fn origin(texts: Texts, field: Field, at: Size) -> Size {
  claim result == if field is :message { texts.message.document.origin(at) } else { at }

  if field is :message { texts.message.document.trace_back(at) } else { at }
}

// Returns a place as it was sent, with whatever cleaning took out of it, even at its ends. `place`
// isn't empty.
pub fn Quote.of(texts: Texts, place: Place) -> Quote {
  claim result.field == place.field and is_quoted_text(texts, place.field, result.text.value)
  claim if place.field is :message and texts.message.document.original is not none {
    document = texts.message.document
    result.span.start <= document.origin(place.span.start)
      and document.origin(place.span.end - 1) < result.span.end
  } else {
    result.span == place.span
  }

  Place { field, span } = place
  text = quoted_text(texts, field)
  kept = Span {
    start: origin(texts, field, span.start),
    end: origin(texts, field, span.end - 1) + 1,
  }

  // What was taken out beside an odd space or sign was a word's.
  if not words.has_word(texts.chars(place)) { return Quote { field, text, span: kept } }

  first = if span.start == 0 { 0 } else { origin(texts, field, span.start - 1) + 1 }
  end = origin(texts, field, span.end)
  Quote { field, text, span: ends.around_cleaned(text.chars, kept, first, end) }
}
