// Puts a verdict of the check into plain words for the customer.
import ./comparison { Comparison, Kind }
import ./differences
import ./document { Span }
import ./explanation { quotation, spelled_out }
import ./quotes { Quote }
import ./snapshot { Snapshot }
import ./spellings { Spelling, Verdict }

table relation(verdict: Verdict) -> Str {
  :same   => "matches"
  :alike  => "looks like"
  :close  => "is close to"
  :longer => "is longer than"
}

// Returns a list such as "capitals, accents and a typing slip".
fn listed(kinds: [Kind]) -> Text {
  phrases = kinds.map(kind => kind.phrase)
  last = phrases.last() else panic("two spellings differ in some way")
  if phrases.size == 1 { last } else { "{phrases[..phrases.size - 1].join(", ")} and {last}" }
}

fn closing(name: Quote) -> Text {
  if name.oddities().any(oddity => oddity is not none) {
    "The name that we have on file has an odd character, so ours needs correcting.\n"
  } else {
    "Please type the name by hand, just as it is on your account: \"{spelled_out(name.chars())}\".\n"
  }
}

fn compared(sent: Quote, name: Quote, spelling: Spelling) -> Comparison {
  Spelling { span, inner, verdict } = spelling
  likeness: Span? = if verdict is :close {
    none
  } else {
    Span { start: inner.start - span.start, end: inner.end - span.start }
  }

  comparison.compare(sent.chars(), likeness, name.chars())
}

// The opening quotes neither name, since a hidden character is quoted as its code.
pub fn paragraph(message: Frozen<Snapshot>, name: Quote, spelling: Spelling) -> Text {
  spec sent = Quote { field: :message, text: message, span: spelling.span }

  // Each character that differs is cited, in both spellings, and all the rest is the same in both.
  claim if spelling.verdict != :same {
    (mine, ours) = (sent.chars(), name.chars())
    stretches = compared(sent, name, spelling).differences
    differences.is_complete(mine, ours, stretches, mine.size, ours.size)
      and every each in stretches {
        differences.is_real(mine, ours, each)
          and explanation.cites(result, sent, each.own)
          and explanation.cites(result, name, each.other)
      }
  }

  quote = Quote { field: :message, text: message, span: spelling.span }
  (own, on_file) = (quotation(quote), quotation(name))
  if spelling.verdict is :same { return "{own} {relation(:same)} {on_file}.\n" }

  Comparison { differences: found, kinds } = compared(quote, name, spelling)
  "The name that you sent {relation(spelling.verdict)} the one on your account, and differs from it by {listed(kinds)}.\n"
    + "Here is {own}, against {on_file}:\n"
    + explanation.itemized(quote, name, found)
    + closing(name)
}
