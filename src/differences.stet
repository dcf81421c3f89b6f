// Lines up two spellings, and finds exactly where they differ.
import ./document { Span }
import ./hidden
import ./lookalikes
import ./padding

// One spelling has the characters in `own` where the other has those in `other`. One of the two is
// empty for an invisible character, and they differ in size for "rn" and "m".
pub data Difference { own: Span, other: Span }

pub fn shape_count(char: Char) -> Size {
  var shapes = List<Char>()
  lookalikes.push_shapes(edit shapes, char)
  shapes.size
}

// Returns how many shapes a reader sees for each character. A space at either end has none.
pub fn widths(chars: [Char]) -> List<Size> {
  core = padding.core(chars)
  List.filled_by(chars.size, at => if core.start <= at < core.end {
    shape_count(chars[at])
  } else {
    0
  })
}

// A spelling's runs of invisible characters, indexed so that comparing long ones isn't quadratic.
// Any character that has no width counts as invisible.
type Runs {
  shapes: List<Size>,           // For each position, how many shapes a reader sees there.
  ends: List<Int>,              // For each position, where the next visible character is.
  last: Map<(Int, Char), Int>,  // For the end of a run and a character in it, its last position.
}

fn Runs.new(chars: [Char], take shapes: List<Size>) -> Runs {
  var runs = Runs { shapes, ends: List.filled(chars.size, 0), last: Map() }, end = chars.size
  for at, char in reverse chars {
    if runs.shapes[at] > 0 { end = at } else { _ = runs.last.get_or_insert((end, char), at) }
    runs.ends[at] = end
  }

  runs
}

// Returns how many invisible characters there are in a row from `at`.
fn Runs.size_from(self, at: Size) -> Int { @ends[at] - at }

fn Runs.has_from(self, at: Size, char: Char) -> Bool {
  @last.get((@ends[at], char)) is some(found) and found >= at
}

// Whether `other` has an invisible character at `other_at` that `own` has no match for. If each has
// a match further on, the extra character is in the longer run.
fn other_has_extra(
  own: [Char],
  other: [Char],
  runs: (Runs, Runs),
  own_at: Size,
  other_at: Size,
) -> Bool {
  (own_runs, other_runs) = runs
  if other_runs.size_from(other_at) == 0 { return false }
  if not own_runs.has_from(own_at, other[other_at]) { return true }

  other_runs.has_from(other_at, own[own_at])
    and other_runs.size_from(other_at) > own_runs.size_from(own_at)
}

// Returns the shortest stretches from these two places that have as many shapes as each other.
fn difference_at(
  own: [Char],
  other: [Char],
  runs: (Runs, Runs),
  own_start: Size,
  other_start: Size,
) -> Difference {
  require own_start <= own.size and other_start <= other.size
  require own_start < own.size or other_start < other.size
  claim result.own.start == own_start and result.own.end <= own.size
  claim result.other.start == other_start and result.other.end <= other.size
  claim result.own.end > own_start or result.other.end > other_start

  var own_end = own_start, other_end = other_start, lead = 0
  while own_end < own.size or other_end < other.size {
    other_goes_first = other_end < other.size
      and (own_end == own.size
        or lead > 0
        or (lead == 0 and other_has_extra(own, other, runs, own_end, other_end)))
    if other_goes_first {
      lead -= runs.1.shapes[other_end]
      other_end += 1
    } else {
      lead += runs.0.shapes[own_end]
      own_end += 1
    }

    if lead == 0 { break }
  }

  Difference {
    own: Span { start: own_start, end: own_end },
    other: Span { start: other_start, end: other_end },
  }
}

// Whether the differences are in order, and all that's before, between and after them is the same
// in both spellings, as far as `own_end` and `other_end`.
pub spec fn is_complete(
  own: [Char],
  other: [Char],
  found: [Difference],
  own_end: Int,
  other_end: Int,
) -> Bool {
  if not (0 <= own_end <= own.size and 0 <= other_end <= other.size) { return false }
  last = found.last() else return own[..own_end] == other[..other_end]
  last.own.end <= own_end
    and last.other.end <= other_end
    and own[last.own.end..own_end] == other[last.other.end..other_end]
    and is_complete(own, other, found[..found.size - 1], last.own.start, last.other.start)
}

pub spec fn is_real(own: [Char], other: [Char], difference: Difference) -> Bool {
  difference.own.end <= own.size
    and difference.other.end <= other.size
    and own[difference.own.start..difference.own.end]
      != other[difference.other.start..difference.other.end]
}

// Compares two spellings that look alike.
pub fn between(own: [Char], other: [Char]) -> List<Difference> {
  claim is_complete(own, other, result, own.size, other.size)
  claim every difference in result { is_real(own, other, difference) }
  claim if own != other { result.size > 0 }

  lined_up(own, other, widths(own), widths(other))
}

fn is_unprintable(char: Char) -> Bool { hidden.kind(char) == :unprintable }

fn printed_widths(chars: [Char]) -> List<Size> {
  var found = widths(chars)
  for at, char in chars {
    if is_unprintable(char) { found[at] = 0 }
  }

  found
}

// Like `between`, but the two may only look alike without the unprintable characters that cleaning
// takes out.
pub fn despite_unprintables(own: [Char], other: [Char]) -> List<Difference> {
  claim is_complete(own, other, result, own.size, other.size)
  claim every difference in result { is_real(own, other, difference) }

  is_unlike = (own.any(is_unprintable) or other.any(is_unprintable))
    and lookalikes.appearance(padding.unpadded(own))
      != lookalikes.appearance(padding.unpadded(other))
  if not is_unlike { return between(own, other) }

  lined_up(own, other, printed_widths(own), printed_widths(other))
}

// Compares any two spellings, given a width for each character that makes them line up.
pub fn lined_up(
  own: [Char],
  other: [Char],
  take own_widths: List<Size>,
  take other_widths: List<Size>,
) -> List<Difference> {
  // No differing character is left out, and no difference is made up.
  claim is_complete(own, other, result, own.size, other.size)
  claim every difference in result { is_real(own, other, difference) }

  // Two spellings that don't match always have something to explain.
  claim if own != other { result.size > 0 }

  runs = (Runs.new(own, own_widths), Runs.new(other, other_widths))
  var found = List<Difference>(), own_at = 0, other_at = 0
  while own_at < own.size or other_at < other.size {
    invariant is_complete(own, other, found, own_at, other_at)

    if own.get(own_at) == other.get(other_at) and runs.0.shapes[own_at] == runs.1.shapes[other_at] {
      own_at += 1
      other_at += 1
    } else {
      difference = difference_at(own, other, runs, own_at, other_at)
      if own[own_at..difference.own.end] != other[other_at..difference.other.end] {
        found.push(difference)
      }

      (own_at, other_at) = (difference.own.end, difference.other.end)
    }
  }

  found
}
