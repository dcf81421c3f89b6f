// Keeps the lines and columns of the customer's message while it's being cleaned.
import ./document { Span }
import ./lines { Lines, Position }

// One change of a cleaning: the characters at `before` became those at `after`.
pub data Shift { before: Span, after: Span }

// Returns where the character at `at` was before the change, which is the last one to start by it.
// One that was put in takes the place of the one that it replaced, or else of the next.
fn Shift.source(self, at: Size) -> Size {
  if at >= @after.end { return @before.end + (at - @after.end) }
  @before.start + min(at - @after.start, max(@before.size() - 1, 0))
}

// Returns where the character at `at` was before a cleaning, whose changes are in order.
fn source(shifts: [Shift], at: Size) -> Size {
  shift = shifts.get(shifts.partition_point(shift => shift.after.start <= at) - 1) else return at
  shift.source(at)
}

// The message's lines before it was cleaned, and each cleaning since. The undo history has a copy
// for each step, so the large parts are shared.
pub type Counting { lines: Frozen<Lines>, cleanings: List<Frozen<List<Shift>>> = [] }

pub fn Counting.new(chars: [Char]) -> Counting { Counting { lines: Frozen.of(Lines.new(chars)) } }

pub fn Counting.add_cleaning(edit self, take shifts: List<Shift>) {
  @cleanings.push(Frozen.of(shifts))
}

pub fn Counting.position(self, at: Size) -> Position {
  var origin = at
  for shifts in reverse @cleanings { origin = source(shifts.value, origin) }
  @lines.value.position(origin)
}
