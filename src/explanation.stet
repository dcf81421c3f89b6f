// Puts a finding into plain words for the customer.
import ./differences { Difference }
import ./document { Span }
import ./field { Field }
import ./findings { Finding }
import ./hidden
import ./lines { Position }
import ./naming
import ./oddities { Oddity }
import ./texts { Place, Texts }

spec fn location(texts: Texts, field: Field, at: Int) -> [u8] {
  if field is :account { return "" }
  document = texts.pane(field).document
  " (line "
    + signed_decimal(lines.line_of(document.as_sent(), document.origin(at)))
    + ", column "
    + signed_decimal(lines.column_of(document.as_sent(), document.origin(at)))
    + ")"
}

// What has to follow the word "character" for the one that's `offset` into a place: its number
// there, its line and column unless it's on the account, and the code that was sent there.
spec fn citation(texts: Texts, place: Place, offset: Int) -> [u8] {
  opaque
  at = place.span.start + offset
  document = texts.pane(place.field).document
  char = document.as_sent().get(document.origin(at)) else return ""
  " "
    + signed_decimal(offset + 1)
    + location(texts, place.field, at)
    + " is "
    + hidden.code(char)
    + ","
}

pub spec fn cites(text: [u8], texts: Texts, place: Place, offsets: Span) -> Bool {
  every offset in offsets.start..offsets.end { text.contains(citation(texts, place, offset)) }
}

// Returns the characters with each hidden one spelled out, so that the reply doesn't pass it on.
pub fn spelled_out(chars: [Char]) -> Text {
  chars
    .map(char => if hidden.is_hidden(char) { "[{hidden.code(char)}]" } else { "{char}" })
    .join("")
}

fn capitalized(phrase: Str) -> Text { phrase[..1].upper_ascii() + phrase[1..] }

// The customer never sees the Account box, so its lines and columns would mean nothing to her.
fn located(texts: Texts, place: Place, offset: Size) -> Text {
  claim if place.span.start + offset <= texts.pane(place.field).document.chars.size {
    result == location(texts, place.field, place.span.start + offset)
  }

  if place.field is :account { return "" }
  Position { line, column } = texts.position(place, offset)
  " (line {line}, column {column})"
}

pub fn quotation(texts: Texts, place: Place) -> Text {
  "\"{spelled_out(texts.chars(place))}\" {place.field.whereabouts}{located(texts, place, 0)}"
}

fn identity(char: Char) -> Text {
  claim result.starts_with(hidden.code(char) + ",")

  remark = if hidden.kind(char) is some(kind) { ", {kind.remark}" } else { "" }
  "{hidden.code(char)}, {naming.describe(char)}{remark}"
}

// Returns a clause such as "character 2 (line 1, column 7) is U+0430, Cyrillic small letter a".
fn character_at(texts: Texts, place: Place, offset: Size) -> Text {
  claim result.starts_with("character" + citation(texts, place, offset))

  "character {offset + 1}{located(texts, place, offset)} is {identity(texts.chars(place)[offset])}"
}

// Returns a sentence about what one of two spellings has at `offsets`.
fn side(texts: Texts, label: Str, place: Place, offsets: Span) -> Text {
  claim cites(result, texts, place, offsets)

  if offsets.is_empty() { return "{label}, nothing is there." }
  clauses = List.filled_by(offsets.size(), step => character_at(texts, place, offsets.start + step))
  "{label}, {clauses.join(", and ")}."
}

// Returns a line for each difference between two spellings.
pub fn itemized(texts: Texts, place: Place, twin: Place, found: [Difference]) -> Text {
  claim every difference in found {
    cites(result, texts, place, difference.own) and cites(result, texts, twin, difference.other)
  }

  (own_label, twin_label): (Text, Text) = if place.field == twin.field {
    ("In the first", "In the second")
  } else {
    (capitalized(place.field.whereabouts), capitalized(twin.field.whereabouts))
  }

  var text = ""
  for difference in found {
    text.add("- {side(texts, own_label, place, difference.own)}")
    text.add(" {side(texts, twin_label, twin, difference.other)}\n")
  }

  text
}

fn likeness(texts: Texts, place: Place, twin: Place) -> Text {
  claim every difference in differences.between(texts.chars(place), texts.chars(twin)) {
    cites(result, texts, place, difference.own) and cites(result, texts, twin, difference.other)
  }

  "{quotation(texts, place)} looks like {quotation(texts, twin)}, but they differ:\n"
    + itemized(texts, place, twin, differences.between(texts.chars(place), texts.chars(twin)))
}

fn why_odd(oddity: Oddity, char: Char) -> Text {
  if oddity is :hidden(_) { return "." }
  if oddity is :padding { return ", at an end of the name." }

  company = if oddity is :stray(script) {
    ", among {naming.script_name(script)} letters."
  } else {
    "."
  }

  plain = oddity.replacement(char) else return company
  "{company} It looks like {plain.char_list().map(identity).join(", and then ")}."
}

fn oddness(texts: Texts, place: Place) -> Text {
  claim every offset, oddity in texts.oddities(place) {
    if oddity is not none { result.contains(citation(texts, place, offset)) }
  }

  var text = "{quotation(texts, place)} isn't quite what it seems:\n"
  for offset, oddity in texts.oddities(place) {
    odd = oddity else continue
    clause = capitalized(character_at(texts, place, offset))
    prove appears_at(clause, citation(texts, place, offset), "Character".size)
    text.add("- {clause}{why_odd(odd, texts.chars(place)[offset])}\n")
  }

  text
}

// Returns an opening line, and then a line for each difference or odd character.
pub fn explain(texts: Texts, finding: Finding) -> Text {
  spec place = finding.place

  // Each character that differs is cited, in both spellings.
  claim if finding.twin is some(twin) {
    every difference in differences.between(texts.chars(place), texts.chars(twin)) {
      cites(result, texts, place, difference.own) and cites(result, texts, twin, difference.other)
    }
  }

  // With no twin, each odd character is.
  claim if finding.twin is none {
    every offset, oddity in texts.oddities(place) {
      if oddity is not none { result.contains(citation(texts, place, offset)) }
    }
  }

  match finding.twin {
    some(twin) => likeness(texts, finding.place, twin)
    none => oddness(texts, finding.place)
  }
}

// How the line for the character that's `offset` into a decoded name has to begin.
spec fn decoded_citation(offset: Int, char: Char) -> [u8] {
  opaque
  "- Character " + signed_decimal(offset + 1) + " of that is " + hidden.code(char) + ","
}

fn decoded_line(offset: Size, char: Char) -> Text {
  claim result.starts_with(decoded_citation(offset, char))

  "- Character {offset + 1} of that is {identity(char)}.\n"
}

// Returns a line that says what an encoded name stands for, and then one for each character of that
// which is outside ASCII.
pub fn decoding(texts: Texts, place: Place, decoded: [Char]) -> Text {
  claim result.starts_with(
    quotation(texts, place) + " stands for \"" + spelled_out(decoded) + "\":\n"
  )
  claim every offset, char in decoded {
    if Int(char) > 127 { result.contains(decoded_citation(offset, char)) }
  }

  var text = "{quotation(texts, place)} stands for \"{spelled_out(decoded)}\":\n"
  for offset, char in decoded {
    if char >= '\u{80}' { text.add(decoded_line(offset, char)) }
  }

  text
}
