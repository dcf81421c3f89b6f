// Finds the spellings of one of the account's names in the message, and gives each its verdict.
import ./closeness { Pattern, Reader }
import ./document { Span }
import ./letters { Looks }
import ./lookalikes
import ./padding
import ./pieces { Piece }
import ./words

// A spelling gets the first of these that fits.
pub table Verdict | title: Str {
  same            | "same"
  alike           | "looks alike"
  close           | "close"
  longer          | "longer"
}

// `inner` is the part that stands for the name, which is all of it unless it's longer.
pub data Spelling { span: Span, inner: Span, verdict: Verdict }

// Whether the spelling is the name character for character, if it's called the same.
pub spec fn is_truly_same(chars: [Char], name: [Char], spelling: Spelling) -> Bool {
  spelling.verdict != :same
    or (spelling.span.end <= chars.size
      and chars[spelling.span.start..spelling.span.end] == name
      and not padding.is_padded(name))
}

// What's worked out once for all the names.
pub type Message {
  pub readonly chars: [Char],
  pieces: List<Piece>,
  looks: List<u8> = [],             // The appearance of the whole message.
  look_starts: List<Size> = [0],    // Where each piece begins in that.
  alphabet: List<Looks> = [],       // Each different letter.
  letters: List<Size> = [],         // The message's letters, as places in the alphabet.
  letter_starts: List<Size> = [0],  // Where each piece begins in those.
}

pub fn Message.new(chars: [Char]) -> Message {
  claim result.chars == chars

  var message = Message { chars, pieces: pieces.split(chars) }, places = Map<Char, Size>()
  for piece in message.pieces {
    written = chars[piece.span.start..piece.span.end]
    message.looks.extend(lookalikes.appearance(written))
    message.look_starts.push(message.looks.size)
    for letter in letters.split(written) {
      next_free = places.size
      message.letters.push(places.get_or_insert(written[letter.start], next_free))
    }

    message.letter_starts.push(message.letters.size)
  }

  message.alphabet = places.map((letter, _) => letters.looks(letter))
  message
}

fn Message.span(self, first: Size, last: Size) -> Span {
  Span { start: @pieces[first].span.start, end: @pieces[last].span.end }
}

// Returns the last piece of a stretch from `first` that has this appearance, if there is one.
fn Message.look_ends(self, first: Size, look: [u8]) -> Size? {
  if not @looks[@look_starts[first]..].starts_with(look) { return none }

  end = @look_starts[first] + look.size
  first + try @look_starts[first + 1..].first_items(look.size).find(end)
}

// Returns each spelling that is the name, looks like it, or joins more to either.
fn Message.likenesses(self, name: [Char]) -> List<Spelling> {
  claim every spelling in result { is_truly_same(@chars, name, spelling) }

  (look, is_padded) = (lookalikes.appearance(padding.unpadded(name)), padding.is_padded(name))
  is_address = pieces.is_address(padding.unpadded(name))
  var found = List<Spelling>(), last_longer: Span? = none
  for first, piece in @pieces {
    last = @look_ends(first, look) else continue
    inner = @span(first, last)
    (before, after) = (piece.joined_to_start(is_address), @pieces[last].joined_after)
    if before == 0 and after == 0 {
      is_same = @chars[inner.start..inner.end] == name and not is_padded
      found.push(Spelling { span: inner, inner, verdict: if is_same { :same } else { :alike } })
    } else {
      // One long spelling may have the name in it many times.
      span = @span(first - before, last + after)
      if last_longer != span { found.push(Spelling { span, inner, verdict: :longer }) }
      last_longer = span
    }
  }

  found
}

// Returns the appearance of the signs before a name's first word, and of those after its last.
fn end_signs(name: [Char]) -> (Text, Text) {
  start = name.find_where(words.is_spelling) else name.size
  end = name.find_last_where(words.is_spelling).map(last => last + 1) else 0
  (lookalikes.appearance(name[..start]), lookalikes.appearance(name[end..]))
}

// Whether the name has any signs that are at the ends of this stretch. `signs` are the name's.
fn Message.has_own_signs(self, first: Size, last: Size, signs: (Text, Text)) -> Bool {
  stretch = @pieces[first..last + 1]
  start = first + (stretch.find_where(piece => piece.kind.is_written) else stretch.size)
  end = first + (stretch.find_last_where(piece => piece.kind.is_written).map(at => at + 1) else 0)
  signs.0.bytes.ends_with(@looks[@look_starts[first]..@look_starts[start]])
    and signs.1.bytes.starts_with(@looks[@look_starts[end]..@look_starts[last + 1]])
}

// Returns the spellings that are close to the name, which has no spaces at its ends. To save time,
// it doesn't read what a better spelling has taken.
fn Message.near_misses(self, name: [Char], is_taken: [Bool]) -> List<Spelling> {
  claim every spelling in result { spelling.verdict is :close }

  (signs, is_address) = (end_signs(name), pieces.is_address(name))
  var reader = Reader.new(Pattern.new(name), @alphabet), found = List<Spelling>()
  for first, piece in @pieces {
    if not piece.kind.can_be_end or piece.joined_to_start(is_address) > 0 { continue }

    var state: Size = closeness.ready
    for last in first..@pieces.size {
      end = @pieces[last]
      if end.kind is :line_end or is_taken[end.span.start] { break }

      for letter in @letters[@letter_starts[last]..@letter_starts[last + 1]] {
        state = reader.read(state, letter)
        if state == closeness.lost { break }
      }

      if state == closeness.lost { break }
      if reader.is_close(state)
          and end.kind.can_be_end
          and end.joined_after == 0
          and @has_own_signs(first, last, signs) {
        span = @span(first, last)
        found.push(Spelling { span, inner: span, verdict: :close })
      }
    }
  }

  found
}

// The spellings that have won over any that they overlap, and the characters that those cover.
type Winners { found: List<Spelling> = [], is_taken: List<Bool> }

// `candidates` are in order, and have one verdict, which comes after that of any added before.
fn Winners.add(edit self, take candidates: List<Spelling>) {
  claim every spelling in @found { (old @found).has(spelling) or (old candidates).has(spelling) }

  candidates.sort_by_int(each => -each.span.size())
  for spelling in candidates {
    edit stretch = @is_taken[spelling.span.start..spelling.span.end]
    if stretch.has(true) { continue }

    stretch.fill(true)
    @found.push(spelling)
  }
}

// Returns the spellings of a name, in order.
pub fn Message.find(self, name: [Char]) -> List<Spelling> {
  claim every spelling in result { is_truly_same(@chars, name, spelling) }

  var winners = Winners { is_taken: List.filled(@chars.size, false) }
  likenesses = @likenesses(name)
  winners.add(likenesses.filter(each => each.verdict is :same))
  winners.add(likenesses.filter(each => each.verdict is :alike))
  winners.add(@near_misses(padding.unpadded(name), winners.is_taken))
  winners.add(likenesses.filter(each => each.verdict is :longer))
  winners.found.sorted_by(each => each.span.start)
}
