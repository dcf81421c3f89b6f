// Finds every change that would help a selection. A name is taken toward its twin, and any other
// odd character is made plain, but what's known to be right is left alone.
import ./cleaning { Change }
import ./differences
import ./document { Span }
import ./field { Field }
import ./findings { Report }
import ./lookalikes
import ./padding
import ./phrases { Phrases }
import ./texts { Place, Texts }

fn positions(span: Span) -> List<Int> { List.filled_by(span.size(), step => span.start + step) }

// Returns the positions in the message of each name that's spelled just as a plain one on the
// account.
fn in_matching_names(texts: Texts) -> Set<Int> {
  (account, message) = (texts.account.document.chars, texts.message.document.chars)
  phrases = Phrases.new(account)
  var on_account = Set<Text>(), found = Set<Int>()
  for span in phrases.find(account) {
    if not texts.has_oddity(Place { field: :account, span }) {
      on_account.add(Text.from_chars(account[span.start..span.end]))
    }
  }

  for span in phrases.find(message) {
    if on_account.has(Text.from_chars(message[span.start..span.end])) {
      found.extend(positions(span))
    }
  }

  found
}

// Returns the positions on the account of each name that has no odd character, but for any spaces
// at its ends.
fn in_plain_names(texts: Texts) -> Set<Int> {
  var found = Set<Int>()
  for span in padding.names(texts.account.document.chars) {
    name = texts.unpadded(Place { field: :account, span })
    if not texts.has_oddity(name) { found.extend(positions(name.span)) }
  }

  found
}

// Returns the positions of the names that are right as they stand, which no change may touch.
fn in_right_names(texts: Texts, field: Field) -> Set<Int> {
  match field {
    :message => in_matching_names(texts)
    :account => in_plain_names(texts)
    :reply => Set<Int>()
  }
}

// A finding whose twin is fit to be copied. Neither place has the spaces at a name's ends, which
// aren't copied and don't make the rest of it odd.
data Likeness { place: Place, twin: Place, may_be_chance: Bool }

fn likenesses(texts: Texts, report: Report, field: Field) -> List<Likeness> {
  report.findings.filter_map(finding => {
    if finding.place.field != field { return none }

    // The account is never changed to match the message.
    twin = texts.unpadded(try finding.twin)
    if (field is :account and twin.field is :message) or texts.has_oddity(twin) { return none }

    Likeness { place: texts.unpadded(finding.place), twin, may_be_chance: finding.may_be_chance }
  })
}

// Returns the changes that would spell a name as its twin is spelled. One that might alter a real
// word, such as "modern" beside "modem", is offered but starts unchosen.
fn toward_twin(texts: Texts, likeness: Likeness) -> List<Change> {
  Likeness { place, twin, may_be_chance } = likeness
  is_odd = texts.has_oddity(place)
  differences.between(texts.chars(place), texts.chars(twin)).map(difference => {
    replacement = copy texts.chars(twin)[difference.other.start..difference.other.end]
    start = place.span.start + difference.own.start
    replaced = Place { ..place, span: Span { start, end: start + difference.own.size() } }
    is_unlikely = not texts.chars(replaced).all(lookalikes.is_ascii)
      or (is_odd and not replacement.all(lookalikes.is_ascii))
    is_chosen =
      texts.has_oddity(replaced) or (twin.field is :account and is_unlikely and not may_be_chance)
    Change { span: replaced.span, replacement, is_chosen }
  })
}

// Once a character has been set against a name on the account, no later likeness may change it.
// Whole names come first among the findings, so they win over their words.
fn toward_twins(texts: Texts, alike: [Likeness], right_names: Set<Int>) -> List<Change> {
  var found = List<Change>(), set_against_account = Set<Int>()
  for likeness in alike {
    for change in toward_twin(texts, likeness) {
      is_barred =
        positions(change.span).any(at => right_names.has(at) or set_against_account.has(at))
      if not is_barred { found.push(change) }
    }

    if likeness.twin.field is :account {
      set_against_account.extend(positions(likeness.place.span))
    }
  }

  found
}

// Returns the positions of the characters that are as a twin has them. Those aren't to blame, even
// if a wrong one makes them look odd.
fn in_agreement(report: Report, alike: [Likeness]) -> Set<Int> {
  var found = Set<Int>()
  for Likeness { place, .. } in alike {
    found.extend(positions(place.span).filter(at => not report.blame.differs_at((place.field, at))))
  }

  found
}

// Returns a change for each odd character that has a plain form, but for those that are left alone.
fn toward_plain(texts: Texts, selection: Place, is_left_alone: fn(Size) -> Bool) -> List<Change> {
  var found = List<Change>()
  for offset, oddity in texts.oddities(selection) {
    replacement = oddity?.replacement(texts.chars(selection)[offset]) else continue
    start = selection.span.start + offset
    if is_left_alone(start) { continue }

    span = Span { start, end: start + 1 }
    found.push(Change { span, replacement: replacement.char_list(), is_chosen: true })
  }

  found
}

// Returns the changes in order. They may overlap, or lie outside the selection. Where two start
// together, the one toward a twin is first, since it's the one that makes the names match.
pub fn find(texts: Texts, report: Report, selection: Place) -> List<Change> {
  right_names = in_right_names(texts, selection.field)
  alike = likenesses(texts, report, selection.field)
  agreeing = in_agreement(report, alike)

  var found = toward_twins(texts, alike, right_names)
  found.append(toward_plain(texts, selection, at => right_names.has(at) or agreeing.has(at)))
  found.sorted_by(change => change.span.start)
}
