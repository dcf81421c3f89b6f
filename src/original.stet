// Keeps the customer's message as she sent it while it's being cleaned, and traces each character
// back to that.
import ./document { Span }
import ./oddities
import ./snapshot { Snapshot }

// One change of a cleaning: the characters at `before` became those at `after`.
pub data Shift { before: Span, after: Span }

// Where the character at `at` was before a cleaning. One that was put in takes the place of the one
// that it replaced, or else of the next.
pub spec fn before_shifts(shifts: [Shift], at: Int) -> Int {
  Shift { before, after } = shifts.last() else return at
  if at >= after.end { return before.end + at - after.end }
  if at >= after.start {
    return max(before.start, min(before.start + at - after.start, before.end - 1))
  }

  before_shifts(shifts[..shifts.size - 1], at)
}

pub spec fn are_in_order(shifts: [Shift]) -> Bool {
  every j, shift in shifts {
    every i in 0..j { shifts[i].after.start <= shift.after.start }
  }
}

// The changes of one cleaning.
pub type Shifts { pub readonly list: List<Shift> }
  claim are_in_order(@list)

pub fn Shifts.new(take list: List<Shift>) -> Shifts {
  proved require are_in_order(list)
  claim result.list == list

  Shifts { list }
}

fn Shifts.trace_back(self, at: Size) -> Size {
  claim result == before_shifts(@list, at)

  count = @list.partition_point(shift => shift.after.start <= at)
  Shift { before, after } = @list.get(count - 1) else return at
  if at >= after.end { return before.end + (at - after.end) }
  before.start + min(at - after.start, max(before.size() - 1, 0))
}

// Where the character at `at` was before all of these cleanings.
spec fn origin_of(cleanings: [Frozen<Shifts>], at: Int) -> Int {
  last = cleanings.last() else return at
  origin_of(cleanings[..cleanings.size - 1], before_shifts(last.list, at))
}

// The message before it was cleaned, and each cleaning since.
pub type Original { pub readonly sent: Frozen<Snapshot>, cleanings: List<Frozen<Shifts>> = [] }
  claim @sent.oddities == oddities.find_in(@sent.chars, holds_names: false)

// The text before any cleaning.
pub spec fn Original.as_sent(self) -> [Char] { @sent.chars }

// Where the character at `at` stands in that text.
pub spec fn Original.origin(self, at: Int) -> Int { origin_of(@cleanings, at) }

pub fn Original.new(chars: [Char]) -> Original {
  claim result.as_sent() == chars and every at: Int { result.origin(at) == at }

  Original { sent: Snapshot.of(chars, holds_names: false) }
}

pub fn Original.add_cleaning(edit self, shifts: Shifts) {
  claim @as_sent() == (old self).as_sent()
  claim every at: Int {
    @origin(at) == (old self).origin(before_shifts(shifts.list, at))
  }

  @cleanings.push(Frozen.of(shifts))
}

pub fn Original.trace_back(self, at: Size) -> Size {
  claim result == @origin(at)

  var origin = at
  for left, shifts in reverse @cleanings {
    invariant origin_of(@cleanings[..left], origin) == @origin(at)

    origin = shifts.value.trace_back(origin)
  }

  origin
}
