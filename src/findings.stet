// What the agent should look at in the message and the account: spellings that look like another
// one, and words that have an odd character.
import ./blame { Blame, Spot }
import ./document { Span }
import ./ends
import ./field { Field }
import ./lookalikes
import ./padding
import ./parts { Parts }
import ./phrases { Phrases }
import ./texts { Place, Texts }
import ./twins { Twins }
import ./words

// `twin` is a differently spelled place that this one looks like. The findings that share a twin
// are a group. A finding without one has odd characters that no likeness accounts for.
pub data Finding {
  place: Place,
  twin: Place?,
  may_be_chance: Bool = false,  // Whether it's a plain word that only looks like a part of a name.
}

pub type Report {
  pub readonly findings: List<Finding> = [],
  pub readonly blame: Blame = Blame.new(),
}
  claim every spot: Spot {
    if @blame.is_judged(spot) { is_listed(@findings, spot.0, spot.1) }
  }

// The reply isn't inspected, since explanations quote the very words that were found.
const inspected: [Field; 2] = [:account, :message]

spec fn is_inside(texts: Texts, place: Place) -> Bool {
  place.field != :reply and place.span.end <= texts.pane(place.field).document.chars.size
}

spec fn is_within(span: Span, at: Int) -> Bool { span.start <= at < span.end }

pub spec fn is_listed(findings: [Finding], field: Field, at: Int) -> Bool {
  any finding in findings {
    finding.place.field == field and is_within(finding.place.span, at)
  }
}

// Whether each odd character of this field is part of a finding.
pub spec fn lists_oddities(texts: Texts, findings: [Finding], field: Field) -> Bool {
  every at, oddity in texts.pane(field).snapshot.oddities {
    if oddity is not none { is_listed(findings, field, at) }
  }
}

// Whether the finding has an odd character, or else looks like its twin and isn't spelled like it.
spec fn has_reason(texts: Texts, finding: Finding) -> Bool {
  place = finding.place
  if not is_inside(texts, place) { return false }

  twin = finding.twin
    else return any at in place.span.start..place.span.end { is_odd(texts, place.field, at) }

  is_inside(texts, twin)
    and are_lookalikes(texts.chars(place), place.field, texts.chars(twin), twin.field)
}

// A name on the account can be read with the spaces at its ends, or without them.
spec fn reading(name: [Char], field: Field, is_trimmed: Bool) -> [Char] {
  if not (is_trimmed and field is :account) { return name }
  core = padding.core(name)
  name[core.start..core.end]
}

spec fn are_lookalikes(one: [Char], one_field: Field, other: [Char], other_field: Field) -> Bool {
  opaque
  any trims_one: Bool {
    any trims_other: Bool {
      (a, b) = (reading(one, one_field, trims_one), reading(other, other_field, trims_other))
      lookalikes.appearance(a) == lookalikes.appearance(b) and (one != other or a != b)
    }
  }
}

// Whether `shown` is `place`, with or without the spaces at its ends.
spec fn shows(texts: Texts, shown: Place, place: Place) -> Bool {
  is_inside(texts, shown)
    and is_inside(texts, place)
    and reading(texts.chars(shown), shown.field, shown != place) == texts.chars(place)
}

proof fn padding_keeps_likeness(
  texts: Texts,
  one: Place,
  other: Place,
  shown: Place,
  shown_other: Place,
) {
  require shows(texts, shown, one) and shows(texts, shown_other, other)
  require lookalikes.appearance(texts.chars(one)) == lookalikes.appearance(texts.chars(other))
  require texts.chars(one) != texts.chars(other) or texts.chars(shown) != texts.chars(shown_other)
  claim are_lookalikes(texts.chars(shown), shown.field, texts.chars(shown_other), shown_other.field)
}

spec fn is_odd(texts: Texts, field: Field, at: Int) -> Bool {
  texts.pane(field).snapshot.oddities.get(at) is some(some(_))
}

spec fn has_oddity(texts: Texts, field: Field, span: Span) -> Bool {
  span.end <= texts.pane(field).document.chars.size
    and any at in span.start..span.end { is_odd(texts, field, at) }
}

pub spec fn all_have_reasons(texts: Texts, findings: [Finding]) -> Bool {
  every finding in findings { has_reason(texts, finding) }
}

spec fn all_look_like(texts: Texts, group: [Place], appearance: [u8]) -> Bool {
  every place in group {
    is_inside(texts, place) and lookalikes.appearance(texts.chars(place)) == appearance
  }
}

spec fn is_group(texts: Texts, group: [Place]) -> Bool {
  group.size > 0
    and is_inside(texts, group[0])
    and all_look_like(texts, group, lookalikes.appearance(texts.chars(group[0])))
}

// Returns the places that `split` finds, in lists that each have one appearance.
fn by_appearance(texts: Texts, split: fn([Char]) -> List<Span>) -> List<List<Place>> {
  claim every group in result { is_group(texts, group) }

  var groups = Map<Text, List<Place>>()
  for field in inspected {
    invariant every key, group in groups { group.size > 0 and all_look_like(texts, group, key) }

    for span in split(texts.pane(field).document.chars) {
      place = Place { field, span }
      appearance = lookalikes.appearance(texts.chars(place))
      if not appearance.is_empty() { groups.get_or_insert(appearance, []).push(place) }
    }
  }

  groups.values()
}

// Returns the place that the rest of a group is compared with. That's the spelling on the account
// if there is one, and otherwise the plainest, so a bloated one isn't gone through again and again.
fn Report.choose_twin(self, texts: Texts, group: [Place]) -> Place {
  claim group.has(result)

  twin = group.min_by(
    place => (place.field != :account, @blame.is_compared(place), twins.plainness(texts, place))
  )
  twin else panic("a group has a place")
}

// Returns how a place is shown in a finding, which for a name on the account is with the spaces at
// its ends. An invisible character among those could be lined up with one in the other spelling,
// which would then go unexplained. So such a name is shown whole only in a finding of its own.
fn as_shown(texts: Texts, place: Place) -> Place {
  claim if is_inside(texts, place) { shows(texts, result, place) }
  claim result.field == place.field
    and result.span.start <= place.span.start
    and place.span.end <= result.span.end

  line = texts.padded(place)
  if line == place { return place }

  spaces = texts.chars(line).count(padding.is_space) - texts.chars(place).count(padding.is_space)
  if line.span.size() == place.span.size() + spaces { line } else { place }
}

fn is_spelled_as(texts: Texts, place: Place, twin: Place) -> Bool {
  (own, other) = (texts.pane(place.field).document, texts.pane(twin.field).document)
  ends.are_same(own.chars, place.span, other.chars, twin.span)
}

// Adds a finding for each spelling of the group that's set against another.
fn Report.add_group(edit self, texts: Texts, parts: Parts, group: [Place]) {
  proved require is_group(texts, group)
  claim if all_have_reasons(texts, old @findings) { all_have_reasons(texts, @findings) }

  if group.all(place => texts.chars(place) == texts.chars(group[0])) { return }

  choices = Twins.new(texts, parts, group, @choose_twin(texts, group))
  for place in group {
    twin = choices.choose(texts, parts, place) else continue

    // Otherwise most messages would have a group for "I" and "1".
    is_lone_letter = place.span.size() == 1 and twin.span.size() == 1 and twin.field != :account
    if is_lone_letter or is_spelled_as(texts, place, twin) { continue }

    // A longer finding already shows what's the matter with it.
    if @blame.is_compared(place) and @blame.has_fault_in(place) { continue }

    (shown, shown_twin) = (as_shown(texts, place), as_shown(texts, twin))
    may_be_chance = choices.may_be_chance(texts, place, twin)
    proof padding_keeps_likeness(texts, place, twin, shown, shown_twin)
    prove has_reason(texts, Finding { place: shown, twin: shown_twin, may_be_chance })
    @findings.push(Finding { place: shown, twin: shown_twin, may_be_chance })
    @blame.compare(texts, place, twin)
  }
}

// Sets each of a group's names that has a space at an end against its lookalike in the message.
fn Report.add_padded_names(edit self, texts: Texts, parts: Parts, group: [Place]) {
  proved require is_group(texts, group)
  claim if all_have_reasons(texts, old @findings) { all_have_reasons(texts, @findings) }

  for core in group {
    invariant if all_have_reasons(texts, old @findings) { all_have_reasons(texts, @findings) }

    place = texts.padded(core)
    if place == core { continue }

    in_message = group.filter(other => other.field is :message)
    twin = in_message.min_by(
      other => (
        texts.chars(other) != texts.chars(core),
        parts.has(texts, other),
        twins.plainness(texts, other),
      )
    ) else return

    proof padding_keeps_likeness(texts, core, twin, place, twin)
    prove has_reason(texts, Finding { place, twin })
    @findings.push(Finding { place, twin })
    @blame.compare_padded(texts, place, twin)
  }
}

// Returns the one of these spans, which are in order, that has the character at `at`.
fn span_at(spans: [Span], at: Size) -> Span? {
  claim if result is some(span) { spans.has(span) and is_within(span, at) }

  span = try spans.get(spans.partition_point(span => span.end <= at))
  if span.start <= at { span } else { none }
}

// Adds a finding for each name that has an odd character that no twin accounts for, and for each
// run of such characters between names.
fn Report.add_oddities(edit self, texts: Texts, field: Field) {
  proved require field != :reply
  claim (old @findings).is_prefix_of(@findings) and lists_oddities(texts, @findings, field)
  claim if all_have_reasons(texts, old @findings) { all_have_reasons(texts, @findings) }

  pane = texts.pane(field)
  names = words.names(pane.document.chars)
  padded = if pane.holds_names { padding.padded_names(pane.document.chars) } else { List<Span>() }
  var spans = List<Span>(), run_end: Size? = none
  for at, oddity in pane.snapshot.oddities {
    invariant every span in spans { has_oddity(texts, field, span) }
    invariant if run_end is some(end) { end < at or (end == at and spans.last()?.end == at) }
    invariant every done in 0..at {
      if is_odd(texts, field, done) and not @blame.is_judged((field, done)) {
        any span in spans { is_within(span, done) }
      }
    }

    if oddity is none or @blame.is_judged((field, at)) { continue }

    if (span_at(padded, at) else span_at(names, at)) is some(name) {
      if spans.last() != name { spans.push(name) }
    } else {
      start = if run_end == at and spans.pop() is some(run) { run.start } else { at }
      spans.push(Span { start, end: at + 1 })
      run_end = at + 1
    }
  }

  for done, span in spans {
    invariant (old @findings).is_prefix_of(@findings)
      and @findings.size == (old @findings).size + done
    invariant every each in 0..done {
      @findings[(old @findings).size + each]
        == Finding { place: Place { field, span: spans[each] }, twin: none }
    }

    @findings.push(Finding { place: Place { field, span }, twin: none })
  }
}

pub fn inspect(texts: Texts) -> Report {
  claim all_have_reasons(texts, result.findings)
  claim lists_oddities(texts, result.findings, :message)
  claim lists_oddities(texts, result.findings, :account)

  phrases = Phrases.new(texts.account.document.chars)
  on_account = by_appearance(texts, chars => phrases.find(chars))
  names = by_appearance(texts, words.names)

  var report = Report {}, parts = Parts.new(texts)
  for group in on_account { parts.add_names(texts, group) }
  for group in names { parts.add_names(texts, group) }

  // Longer stretches go first, so that "shop.com" is reported in place of its word "shop".
  for group in on_account {
    report.add_group(texts, parts, group)
    report.add_padded_names(texts, parts, group)
  }

  for group in names { report.add_group(texts, parts, group) }
  for group in by_appearance(texts, words.words) { report.add_group(texts, parts, group) }

  for field in inspected { report.add_oddities(texts, field) }
  report
}
