// Which characters are wrong and which are right, going by the findings that have a twin.
import ./differences
import ./document { Span }
import ./field { Field }
import ./texts { Place, Texts }

// One character of one text.
pub type Spot = (Field, Size)

// How a character of a finding compares with the twin. Where findings overlap, the later case wins.
type Standing =
  | agrees  // It's as the twin has it, but the twin may be wrong too.
  | right   // It's as the twin has it, and that's on the account and has nothing odd.
  | wrong   // It differs from the twin.

pub type Blame {
  standings: Map<Spot, Standing> = Map(),
  gaps: Set<Spot> = Set(),      // Where a finding lacks something that its twin has.
  in_twins: Set<Spot> = Set(),  // What a twin has where its finding differs.

  // Where a name with a space at an end differs from its lookalike in the message. That's no
  // standing, since it doesn't color a character or keep any word from being listed.
  in_padded_names: Set<Spot> = Set(),
}

pub fn Blame.new() -> Blame {
  claim every spot: Spot { not result.is_judged(spot) }

  Blame {}
}

// Whether this character is as the account has it, so that only a wrong one can make it look odd.
pub fn Blame.is_right(self, spot: Spot) -> Bool { @standings.get(spot) == :right }

fn Blame.is_wrong(self, spot: Spot) -> Bool { @standings.get(spot) == :wrong }

// Whether it's on either side of a difference between two spellings that look alike.
pub fn Blame.differs_at(self, spot: Spot) -> Bool { @is_wrong(spot) or @in_twins.has(spot) }

// Whether it's been found right or wrong, so that being odd needn't give it a finding of its own.
pub fn Blame.is_judged(self, spot: Spot) -> Bool {
  @standings.get(spot) is some(:right | :wrong) or @in_padded_names.has(spot)
}

// Whether all of a place has been set against some twin.
pub fn Blame.is_compared(self, place: Place) -> Bool {
  for at in place.span.start..place.span.end {
    if not @standings.has((place.field, at)) { return false }
  }

  true
}

// Whether a character of the place is wrong, or one is missing from it or from either end.
pub fn Blame.has_fault_in(self, place: Place) -> Bool {
  for at in place.span.start..place.span.end {
    if @is_wrong((place.field, at)) or @gaps.has((place.field, at)) { return true }
  }

  @gaps.has((place.field, place.span.end))
}

// Whether any character that's newly judged is in `place`.
pub spec fn judges_only(before: Blame, after: Blame, place: Place) -> Bool {
  every spot: Spot {
    if after.is_judged(spot) and not before.is_judged(spot) {
      spot.0 == place.field and place.span.start <= spot.1 < place.span.end
    }
  }
}

// Gives the characters at `offsets` within a place this standing, unless they have a later one.
fn Blame.raise(edit self, place: Place, offsets: Span, standing: Standing) {
  claim if offsets.end <= place.span.size() { judges_only(old self, self, place) }

  for offset in offsets.start..offsets.end {
    edit held = @standings.get_or_insert((place.field, place.span.start + offset), standing)
    if Int(held) < Int(standing) { held = standing }
  }
}

// Adds the characters that are at `offsets` within a place.
fn add_spots(edit spots: Set<Spot>, place: Place, offsets: Span) {
  claim every spot in spots {
    (old spots).has(spot)
      or (spot.0 == place.field and offsets.start <= spot.1 - place.span.start < offsets.end)
  }

  for offset in offsets.start..offsets.end { spots.add((place.field, place.span.start + offset)) }
}

pub fn Blame.compare(edit self, texts: Texts, place: Place, twin: Place) {
  claim judges_only(old self, self, place)

  is_trusted = twin.field is :account and not texts.has_oddity(twin)
  @raise(
    place,
    Span { start: 0, end: place.span.size() },
    if is_trusted { :right } else { :agrees },
  )
  for difference in differences.between(texts.chars(place), texts.chars(twin)) {
    @raise(place, difference.own, :wrong)
    add_spots(edit @in_twins, twin, difference.other)
    if difference.own.is_empty() {
      @gaps.add((place.field, place.span.start + difference.own.start))
    }
  }
}

// `name` is on the account, with the spaces at its ends, and `twin` is in the message.
pub fn Blame.compare_padded(edit self, texts: Texts, name: Place, twin: Place) {
  claim judges_only(old self, self, name)

  for difference in differences.between(texts.chars(name), texts.chars(twin)) {
    add_spots(edit @in_padded_names, name, difference.own)
  }
}
