// Puts a finding into plain words for the customer.
import ./differences { Difference }
import ./document { Span }
import ./field { Field }
import ./findings { Finding }
import ./hidden
import ./lines { Position }
import ./naming
import ./oddities { Oddity }
import ./quotes { Quote }
import ./snapshot { Snapshot }
import ./texts { Place, Texts }

spec fn location(field: Field, sent: [Char], at: Int) -> [u8] {
  if field != :message { return "" }
  " (line "
    + signed_decimal(lines.line_of(sent, at))
    + ", column "
    + signed_decimal(lines.column_of(sent, at))
    + ")"
}

// What has to follow the word "character" for the one that's `offset` into a quote: its number
// there, its line and column unless it's on the account, and the code that was sent there.
spec fn citation(quote: Quote, offset: Int) -> [u8] {
  opaque
  at = quote.span.start + offset
  char = quote.text.chars.get(at) else return ""
  " "
    + signed_decimal(offset + 1)
    + location(quote.field, quote.text.chars, at)
    + " is "
    + hidden.code(char)
    + ","
}

pub spec fn cites(text: [u8], quote: Quote, offsets: Span) -> Bool {
  every offset in offsets.start..offsets.end { text.contains(citation(quote, offset)) }
}

// Returns the characters with each hidden one spelled out, so that the reply doesn't pass it on.
pub fn spelled_out(chars: [Char]) -> Text {
  chars
    .map(char => if hidden.is_hidden(char) { "[{hidden.code(char)}]" } else { "{char}" })
    .join("")
}

fn capitalized(phrase: Str) -> Text { phrase[..1].upper_ascii() + phrase[1..] }

// The customer never sees the Account box, so its lines and columns would mean nothing to her.
fn located(field: Field, text: Snapshot, at: Size) -> Text {
  claim result == location(field, text.chars, at)

  if field != :message { return "" }
  Position { line, column } = text.lines.position(at)
  " (line {line}, column {column})"
}

pub fn quotation(quote: Quote) -> Text {
  position = located(quote.field, quote.text.value, quote.span.start)
  "\"{spelled_out(quote.chars())}\" {quote.field.whereabouts}{position}"
}

fn identity(char: Char) -> Text {
  claim result.starts_with(hidden.code(char) + ",")

  remark = if hidden.kind(char) is some(kind) { ", {kind.remark}" } else { "" }
  "{hidden.code(char)}, {naming.describe(char)}{remark}"
}

// Returns a clause such as "character 2 (line 1, column 7) is U+0430, Cyrillic small letter a".
fn character_at(quote: Quote, offset: Size) -> Text {
  claim result.starts_with("character" + citation(quote, offset))

  position = located(quote.field, quote.text.value, quote.span.start + offset)
  "character {offset + 1}{position} is {identity(quote.chars()[offset])}"
}

// Returns a sentence about what one of two spellings has at `offsets`.
fn side(label: Str, quote: Quote, offsets: Span) -> Text {
  claim cites(result, quote, offsets)

  if offsets.is_empty() { return "{label}, nothing is there." }
  clauses = List.filled_by(offsets.size(), step => character_at(quote, offsets.start + step))
  "{label}, {clauses.join(", and ")}."
}

// Returns a line for each difference between two spellings.
pub fn itemized(quote: Quote, twin: Quote, found: [Difference]) -> Text {
  claim every difference in found {
    cites(result, quote, difference.own) and cites(result, twin, difference.other)
  }

  (own_label, twin_label): (Text, Text) = if quote.field == twin.field {
    ("In the first", "In the second")
  } else {
    (capitalized(quote.field.whereabouts), capitalized(twin.field.whereabouts))
  }

  var text = ""
  for difference in found {
    text.add("- {side(own_label, quote, difference.own)}")
    text.add(" {side(twin_label, twin, difference.other)}\n")
  }

  text
}

fn likeness(quote: Quote, twin: Quote) -> Text {
  claim every difference in differences.despite_unprintables(quote.chars(), twin.chars()) {
    cites(result, quote, difference.own) and cites(result, twin, difference.other)
  }

  "{quotation(quote)} looks like {quotation(twin)}, but they differ:\n"
    + itemized(quote, twin, differences.despite_unprintables(quote.chars(), twin.chars()))
}

fn why_odd(oddity: Oddity, char: Char) -> Text {
  if oddity is :hidden(_) { return "." }
  if oddity is :padding { return ", at an end of the name." }

  company = if oddity is :stray(script) {
    ", among {naming.script_name(script)} letters."
  } else {
    "."
  }

  plain = oddity.replacement(char) else return company
  "{company} It looks like {plain.char_list().map(identity).join(", and then ")}."
}

// `found` says what's odd about each of the quote's characters.
fn oddness(quote: Quote, found: [Oddity?]) -> Text {
  claim every offset, oddity in found {
    if oddity is not none { result.contains(citation(quote, offset)) }
  }

  if found.all(oddity => oddity is none) { return "" }

  var text = "{quotation(quote)} isn't quite what it seems:\n"
  for offset, oddity in found {
    odd = oddity else continue
    clause = capitalized(character_at(quote, offset))
    prove appears_at(clause, citation(quote, offset), "Character".size)
    text.add("- {clause}{why_odd(odd, quote.chars()[offset])}\n")
  }

  text
}

// Returns what's odd about each character of a finding as it was sent. That includes one that's
// flagged only since a cleaning, but not as a stray, since that's about letters she never sent.
fn all_oddities(texts: Texts, place: Place, quote: Quote) -> List<Oddity?> {
  claim result.size == quote.oddities().size
  claim every offset, oddity in quote.oddities() { oddity is none or result[offset] == oddity }

  var found = copy quote.oddities()
  for step, oddity in texts.oddities(place) {
    if oddity is not some(:hidden(_) | :imitation) { continue }

    offset = quotes.origin(texts, place.field, place.span.start + step) - quote.span.start
    if found[offset] is none and quote.chars()[offset] == texts.chars(place)[step] {
      found[offset] = oddity
    }
  }

  found
}

// Returns an opening line, and then a line for each difference or odd character. It's empty if
// there was neither as she sent it.
pub fn explain(texts: Texts, finding: Finding) -> Text {
  spec own = Quote.of(texts, finding.place)

  // Each character that differs as sent is cited, in both spellings.
  claim if finding.twin is some(twin) and own.chars() != Quote.of(texts, twin).chars() {
    other = Quote.of(texts, twin)
    every difference in differences.despite_unprintables(own.chars(), other.chars()) {
      cites(result, own, difference.own) and cites(result, other, difference.other)
    }
  } else {
    // With no other spelling, each odd character is.
    every offset, oddity in own.oddities() {
      if oddity is not none { result.contains(citation(own, offset)) }
    }
  }

  quote = Quote.of(texts, finding.place)
  twin = finding.twin.map(place => Quote.of(texts, place))
    else return oddness(quote, all_oddities(texts, finding.place, quote))

  if quote.chars() != twin.chars() { return likeness(quote, twin) }
  oddness(quote, quote.oddities())
}

// How the line for the character that's `offset` into a decoded name has to begin.
spec fn decoded_citation(offset: Int, char: Char) -> [u8] {
  opaque
  "- Character " + signed_decimal(offset + 1) + " of that is " + hidden.code(char) + ","
}

fn decoded_line(offset: Size, char: Char) -> Text {
  claim result.starts_with(decoded_citation(offset, char))

  "- Character {offset + 1} of that is {identity(char)}.\n"
}

// Unlike a quotation, this gives the name as it stands.
fn encoded_quotation(texts: Texts, place: Place) -> Text {
  spec sent = quotes.quoted_chars(texts, place.field)
  spec at = quotes.origin(texts, place.field, place.span.start)

  // The name is called hers just if she sent those very characters at the position that's given.
  claim result
    == "\""
      + spelled_out(texts.chars(place))
      + "\" "
      + place.field.whereabouts
      + (if sent[at..].starts_with(texts.chars(place)) { "" } else { ", as we cleaned it" })
      + location(place.field, sent, at)

  (name, text) = (texts.chars(place), quotes.quoted_text(texts, place.field))
  start = quotes.origin(texts, place.field, place.span.start)
  remark = if text.chars[start..].starts_with(name) { "" } else { ", as we cleaned it" }
  position = located(place.field, text.value, start)
  "\"{spelled_out(name)}\" {place.field.whereabouts}{remark}{position}"
}

// Returns a line that says what an encoded name stands for, and then one for each character of that
// which is outside ASCII.
pub fn decoding(texts: Texts, place: Place, decoded: [Char]) -> Text {
  claim result.starts_with(
    encoded_quotation(texts, place) + " stands for \"" + spelled_out(decoded) + "\":\n"
  )
  claim every offset, char in decoded {
    if Int(char) > 127 { result.contains(decoded_citation(offset, char)) }
  }

  var text = "{encoded_quotation(texts, place)} stands for \"{spelled_out(decoded)}\":\n"
  for offset, char in decoded {
    if char >= '\u{80}' { text.add(decoded_line(offset, char)) }
  }

  text
}
