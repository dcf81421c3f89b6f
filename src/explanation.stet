// Puts a finding into plain words for the customer.
import ./differences
import ./document { Span }
import ./findings { Finding }
import ./hidden
import ./lines { Position }
import ./naming
import ./oddities { Oddity }
import ./texts { Place, Texts }

// Returns the characters with each hidden one spelled out, so that the reply doesn't pass it on.
fn spelled_out(chars: [Char]) -> Text {
  chars
    .map(char => if hidden.is_hidden(char) { "[{hidden.code(char)}]" } else { "{char}" })
    .join("")
}

fn capitalized(phrase: Str) -> Text { phrase[..1].upper_ascii() + phrase[1..] }

// The customer never sees the Account box, so its lines and columns would mean nothing to her.
fn located(texts: Texts, place: Place, offset: Size) -> Text {
  if place.field is :account { return "" }
  Position { line, column } = texts.position(place, offset)
  " (line {line}, column {column})"
}

fn quotation(texts: Texts, place: Place) -> Text {
  "\"{spelled_out(texts.chars(place))}\" {place.field.whereabouts}{located(texts, place, 0)}"
}

fn identity(char: Char) -> Text {
  remark = if hidden.kind(char) is some(kind) { ", {kind.remark}" } else { "" }
  "{hidden.code(char)}, {naming.describe(char)}{remark}"
}

// Returns a clause such as "character 2 (line 1, column 7) is U+0430, Cyrillic small letter a".
fn character_at(texts: Texts, place: Place, offset: Size) -> Text {
  "character {offset + 1}{located(texts, place, offset)} is {identity(texts.chars(place)[offset])}"
}

// Returns a sentence about what one of two spellings has at `offsets`.
fn side(texts: Texts, label: Str, place: Place, offsets: Span) -> Text {
  if offsets.is_empty() { return "{label}, nothing is there." }
  clauses = List.filled_by(offsets.size(), step => character_at(texts, place, offsets.start + step))
  "{label}, {clauses.join(", and ")}."
}

fn likeness(texts: Texts, place: Place, twin: Place) -> Text {
  (own_label, twin_label): (Text, Text) = if place.field == twin.field {
    ("In the first", "In the second")
  } else {
    (capitalized(place.field.whereabouts), capitalized(twin.field.whereabouts))
  }

  var text = "{quotation(texts, place)} looks like {quotation(texts, twin)}, but they differ:\n"
  for difference in differences.between(texts.chars(place), texts.chars(twin)) {
    text.add("- {side(texts, own_label, place, difference.own)}")
    text.add(" {side(texts, twin_label, twin, difference.other)}\n")
  }

  text
}

fn why_odd(oddity: Oddity, char: Char) -> Text {
  if oddity is :hidden(_) { return "." }

  company = if oddity is :stray(script) {
    ", among {naming.script_name(script)} letters."
  } else {
    "."
  }

  plain = oddity.replacement(char) else return company
  "{company} It looks like {plain.char_list().map(identity).join(", and then ")}."
}

fn oddness(texts: Texts, place: Place) -> Text {
  var text = "{quotation(texts, place)} isn't quite what it seems:\n"
  for offset, oddity in texts.oddities(place) {
    odd = oddity else continue
    clause = character_at(texts, place, offset)
    text.add("- {capitalized(clause)}{why_odd(odd, texts.chars(place)[offset])}\n")
  }

  text
}

// Returns an opening line, and then a line for each difference or odd character.
pub fn explain(texts: Texts, finding: Finding) -> Text {
  match finding.twin {
    some(twin) => likeness(texts, finding.place, twin)
    none => oddness(texts, finding.place)
  }
}
