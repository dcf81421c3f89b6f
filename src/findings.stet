// What the agent should look at in the message and the account: spellings that look like another
// one, and words that have an odd character.
import ./differences
import ./document { Span }
import ./field { Field }
import ./lookalikes
import ./phrases { Phrases }
import ./texts { Place, Texts }
import ./words

// `twin` is a differently spelled place that this one looks like. The findings that share a twin
// are a group. A finding without one has odd characters that no likeness accounts for.
pub data Finding { place: Place, twin: Place? }

// One character of one text.
pub type Spot = (Field, Size)

pub type Report {
  pub readonly findings: List<Finding> = [],
  differing: Set<Spot> = Set(),    // Where a finding differs from its twin.
  contrasting: Set<Spot> = Set(),  // What the twin has there.
  covered: Set<Spot> = Set(),      // All the characters of the findings that have a twin.
}

// The reply isn't inspected, since explanations quote the very words that were found.
const inspected: [Field; 2] = [:account, :message]

// Whether this character is part of the difference between two spellings that look alike.
pub fn Report.differs_at(self, spot: Spot) -> Bool {
  @differing.has(spot) or @contrasting.has(spot)
}

fn Report.covers(self, place: Place) -> Bool {
  for at in place.span.start..place.span.end {
    if not @covered.has((place.field, at)) { return false }
  }

  true
}

// Adds the characters that are at `offsets` within a place.
fn add_spots(edit spots: Set<Spot>, place: Place, offsets: Span) {
  for offset in offsets.start..offsets.end { spots.add((place.field, place.span.start + offset)) }
}

// Returns the places that `split` finds, in lists that each have one appearance.
fn by_appearance(texts: Texts, split: fn([Char]) -> List<Span>) -> List<List<Place>> {
  var groups = Map<Text, List<Place>>()
  for field in inspected {
    for span in split(texts.pane(field).document.chars) {
      place = Place { field, span }
      appearance = lookalikes.appearance(texts.chars(place))
      if not appearance.is_empty() { groups.get_or_insert(appearance, []).push(place) }
    }
  }

  groups.values()
}

// Returns the place that the rest of a group is compared with. That's the spelling on the account
// if there is one, and otherwise the plainest.
fn Report.choose_twin(self, texts: Texts, group: [Place]) -> Place {
  twin = group.min_by(
    place => (
      place.field != :account,
      @covers(place),
      texts.has_oddity(place),
      not texts.chars(place).all(lookalikes.is_ascii),
    )
  )
  twin else panic("a group has a place")
}

fn Report.add_group(edit self, texts: Texts, group: [Place]) {
  if group.all(place => texts.chars(place) == texts.chars(group[0])) { return }

  twin = @choose_twin(texts, group)
  for place in group {
    // Otherwise most messages would have a group for "I" and "1".
    is_lone_letter = place.span.size() == 1 and twin.span.size() == 1 and twin.field != :account
    if is_lone_letter or texts.chars(place) == texts.chars(twin) or @covers(place) { continue }

    @findings.push(Finding { place, twin })
    add_spots(edit @covered, place, Span { start: 0, end: place.span.size() })
    for difference in differences.between(texts.chars(place), texts.chars(twin)) {
      add_spots(edit @differing, place, difference.own)
      add_spots(edit @contrasting, twin, difference.other)
    }
  }
}

// Adds a finding for each name that has an odd character that no twin accounts for, and for each
// run of such characters between names.
fn Report.add_oddities(edit self, texts: Texts, field: Field) {
  pane = texts.pane(field)
  names = words.names(pane.document.chars)
  var spans = List<Span>(), run_end: Size? = none
  for at, oddity in pane.oddities {
    if oddity is none or @differing.has((field, at)) { continue }

    if names.get(names.partition_point(name => name.end <= at)) is some(name) and name.start <= at {
      if spans.last() != name { spans.push(name) }
    } else {
      start = if run_end == at and spans.pop() is some(run) { run.start } else { at }
      spans.push(Span { start, end: at + 1 })
      run_end = at + 1
    }
  }

  for span in spans {
    @findings.push(Finding { place: Place { field, span }, twin: none })
  }
}

pub fn inspect(texts: Texts) -> Report {
  var report = Report {}

  // Longer stretches go first, so that "shop.com" is reported in place of its word "shop".
  phrases = Phrases.new(texts.account.document.chars)
  for group in by_appearance(texts, chars => phrases.find(chars)) { report.add_group(texts, group) }
  for group in by_appearance(texts, words.names) { report.add_group(texts, group) }
  for group in by_appearance(texts, words.words) { report.add_group(texts, group) }

  for field in inspected { report.add_oddities(texts, field) }
  report
}
