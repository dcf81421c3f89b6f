// Proposes changes to a selection, and makes those that the agent has chosen.
import ./candidates
import ./document { Span }
import ./findings { Report }
import ./hidden
import ./original { Shift, Shifts }
import ./texts { Place, Texts }

pub data Change { span: Span, replacement: List<Char>, is_chosen: Bool }

// Whether the changes are inside `selection`, in order, and don't overlap.
spec fn all_fit(changes: [Change], selection: Span) -> Bool {
  every at, change in changes {
    selection.start <= change.span.start
      and change.span.end <= selection.end
      and (at == 0 or changes[at - 1].span.end <= change.span.start)
  }
}

// The changes that are on offer for one selection, and which of them the agent has chosen.
pub type Proposal { pub readonly selection: Place, pub readonly changes: List<Change> }
  claim all_fit(@changes, @selection.span)
  claim every change in @changes { not change.replacement.any(hidden.is_hidden) }

pub fn propose(texts: Texts, report: Report, selection: Place) -> Proposal {
  claim result.selection == selection

  var changes = List<Change>()
  for change in candidates.find(texts, report, selection) {
    if change.replacement.any(hidden.is_hidden) { continue }

    free_from = changes.last()?.span.end else selection.span.start
    if free_from <= change.span.start and change.span.end <= selection.span.end {
      changes.push(change)
    }
  }

  Proposal { selection, changes }
}

pub fn Proposal.chosen(self) -> List<Change> { @changes.filter(change => change.is_chosen) }

// Whether two proposals offer the same changes, whichever of those are ticked.
pub spec fn same_offer(a: Proposal, b: Proposal) -> Bool {
  a.selection == b.selection
    and a.changes.size == b.changes.size
    and every at, change in a.changes {
      change.span == b.changes[at].span and change.replacement == b.changes[at].replacement
    }
}

// Whether the tick at `at` has flipped, and nothing else is different.
pub spec fn is_toggled(before: Proposal, after: Proposal, at: Int) -> Bool {
  same_offer(before, after) and every each, change in after.changes {
    (change.is_chosen != before.changes[each].is_chosen) == (each == at)
  }
}

pub fn Proposal.toggle(edit self, at: Size) {
  claim is_toggled(old self, self, at)

  @changes[at].is_chosen = not @changes[at].is_chosen
}

pub fn Proposal.choose_all(edit self, is_chosen: Bool) {
  claim same_offer(old self, self) and every change in @changes { change.is_chosen == is_chosen }

  @changes = @changes.map(change => Change { ..change, is_chosen })
}

// The text from `start` to `end`, with each chosen change made and all the rest as it was.
pub spec fn changed(chars: [Char], changes: [Change], start: Int, end: Int) -> [Char] {
  if not (0 <= start <= end <= chars.size) { return [] }
  last = changes.last() else return chars[start..end]
  earlier = changes[..changes.size - 1]
  if not last.is_chosen { return changed(chars, earlier, start, end) }
  if last.span.end > end { return [] }
  changed(chars, earlier, start, last.span.start) + last.replacement + chars[last.span.end..end]
}

// Whether no hidden character occurs more often than it did.
pub spec fn adds_no_hidden(before: [Char], after: [Char]) -> Bool {
  every char: Char {
    if hidden.is_hidden(char) { after.count_of(char) <= before.count_of(char) }
  }
}

// Returns what the selection becomes. `chars` is the whole of its text.
pub fn Proposal.apply(self, chars: [Char]) -> List<Char> {
  require @selection.span.end <= chars.size
  claim result == changed(chars, @changes, @selection.span.start, @selection.span.end)
  claim adds_no_hidden(chars[@selection.span.start..@selection.span.end], result)
  claim if @changes.all(change => not change.is_chosen) {
    result == chars[@selection.span.start..@selection.span.end]
  }

  var cleaned = List<Char>(), done = @selection.span.start
  for at, change in @changes {
    invariant every end in done..=chars.size {
      changed(chars, @changes[..at], @selection.span.start, end) == cleaned + chars[done..end]
    }

    invariant adds_no_hidden(chars[@selection.span.start..done], cleaned)

    if not change.is_chosen { continue }
    cleaned.extend(chars[done..change.span.start])
    cleaned.extend(change.replacement)
    done = change.span.end
  }

  cleaned.extend(chars[done..@selection.span.end])
  cleaned
}

// Whether no chosen change replaces the character at `at`.
pub spec fn is_kept(changes: [Change], at: Int) -> Bool {
  every change in changes {
    not (change.is_chosen and change.span.start <= at < change.span.end)
  }
}

// Where such a character is once the chosen changes have been made.
pub spec fn moved(changes: [Change], at: Int) -> Int {
  last = changes.last() else return at
  growth = last.replacement.size - (last.span.end - last.span.start)
  moved(changes[..changes.size - 1], at)
    + if last.is_chosen and last.span.end <= at { growth } else { 0 }
}

// `moved` does say where a character goes: the cleaned text has that very one there.
pub proof fn kept_characters_are_moved(chars: [Char], changes: [Change], start: Size, end: Size) {
  require start <= end <= chars.size and all_fit(changes, Span { start, end })

  spec cleaned = changed(chars, changes, start, end)
  claim every at: Int {
    (at >= start or moved(changes, at) == at)
      and (at < end or moved(changes, at) == start + cleaned.size + at - end)
  }

  claim every at in start..end {
    if is_kept(changes, at) { cleaned.get(moved(changes, at) - start) == chars[at] }
  }

  if changes.last() is some(last) {
    kept_characters_are_moved(
      chars,
      changes[..changes.size - 1],
      start,
      if last.is_chosen { last.span.start } else { end },
    )
  }
}

// Returns where each chosen change is in the text, before the cleaning and after it.
pub fn Proposal.shifts(self) -> Shifts {
  claim every at: Int {
    if is_kept(@changes, at) {
      original.before_shifts(result.list, moved(@changes, at)) == at
    }
  }

  var shifts = List<Shift>(), growth = 0
  for done, change in @changes {
    spec end = if done == 0 { 0 } else { @changes[done - 1].span.end }

    invariant every shift in shifts { shift.after.start <= end + growth }
    invariant every at: Int {
      to = moved(@changes[..done], at)
      if is_kept(@changes[..done], at) {
        original.before_shifts(shifts, to) == at
          and if at >= end { to == at + growth } else { to < end + growth }
      }
    }

    if not change.is_chosen { continue }

    start = change.span.start + growth
    shifts.push(Shift {
      before: change.span,
      after: Span { start, end: start + change.replacement.size },
    })

    growth += change.replacement.size - change.span.size()
  }

  Shifts.new(shifts)
}
