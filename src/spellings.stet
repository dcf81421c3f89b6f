// Finds the spellings of one of the account's names in the message, and gives each its verdict.
import ./document { Span }
import ./lookalikes
import ./padding
import ./pieces { Piece }

// A spelling gets the first of these that fits.
pub table Verdict | title: Str {
  same            | "same"
  alike           | "looks alike"
  longer          | "longer"
}

// `inner` is the part that stands for the name, which is all of it unless it's longer.
pub data Spelling { span: Span, inner: Span, verdict: Verdict }

// What's worked out once for all the names. Piece n's appearance begins at `look_starts[n]`.
pub type Message { chars: [Char], pieces: List<Piece>, looks: List<u8>, look_starts: List<Size> }

pub fn Message.new(chars: [Char]) -> Message {
  var message = Message { chars, pieces: pieces.split(chars), looks: [], look_starts: [0] }
  for piece in message.pieces {
    message.looks.extend(lookalikes.appearance(chars[piece.span.start..piece.span.end]))
    message.look_starts.push(message.looks.size)
  }

  message
}

fn Message.span(self, first: Size, last: Size) -> Span {
  Span { start: @pieces[first].span.start, end: @pieces[last].span.end }
}

// Returns the last piece of a stretch from `first` that has this appearance, if there is one.
fn Message.look_ends(self, first: Size, look: [u8]) -> Size? {
  if not @looks[@look_starts[first]..].starts_with(look) { return none }

  end = @look_starts[first] + look.size
  first + try @look_starts[first + 1..].first_items(look.size).find(end)
}

// Returns each spelling that is the name, looks like it, or joins more to either.
fn Message.likenesses(self, name: [Char]) -> List<Spelling> {
  core = padding.core(name)
  look = lookalikes.appearance(name[core.start..core.end])
  var found = List<Spelling>(), last_longer: Span? = none
  for first, piece in @pieces {
    last = @look_ends(first, look) else continue
    inner = @span(first, last)
    (before, after) = (piece.joined_before, @pieces[last].joined_after)
    if before == 0 and after == 0 {
      is_same = @chars[inner.start..inner.end] == name and core.size() == name.size
      found.push(Spelling { span: inner, inner, verdict: if is_same { :same } else { :alike } })
    } else {
      // One long spelling may have the name in it many times.
      span = @span(first - before, last + after)
      if last_longer != span { found.push(Spelling { span, inner, verdict: :longer }) }
      last_longer = span
    }
  }

  found
}

// Returns those that win over any that they overlap. `candidates` are in order within each verdict.
fn winners(candidates: [Spelling], size: Size) -> List<Spelling> {
  var ranked = copy candidates, is_taken = List.filled(size, false)
  ranked.sort_by_int(each => Int(each.verdict) * (size + 1) - each.span.size())

  var found = List<Spelling>()
  for spelling in ranked {
    edit stretch = is_taken[spelling.span.start..spelling.span.end]
    if stretch.has(true) { continue }

    stretch.fill(true)
    found.push(spelling)
  }

  found.sort_by_int(each => each.span.start)
  found
}

// Returns the spellings of a name, in order.
pub fn Message.find(self, name: [Char]) -> List<Spelling> {
  winners(@likenesses(name), @chars.size)
}
