// A piece is a segment of the message, with what the check has to know of it: its kind, and how
// much is joined to a spelling that begins or ends there.
import ./document { Span }
import ./ends
import ./hidden
import ./lookalikes
import ./segments
import ./words

pub table Kind   | is_written: Bool | can_be_end: Bool {
  word           | true             | true
  unspaced       | true             | true  // One letter of an alphabet that has no spaces.
  joiner         | false            | true  // A connector that joins any name to more.
  address_joiner | false            | true  // One that only joins an address to what's before it.
  sign           | false            | true
  space          | false            | false
  line_end       | false            | false
}

pub data Piece {
  span: Span,  // It includes the invisible characters that a spelling would take in.
  kind: Kind,
  joined_before: Size,  // How many pieces are joined to a spelling that begins with this one.
  joined_before_address: Size,  // The same if it spells an address, which more signs join.
  joined_after: Size,  // How many are joined to a spelling that ends with this one.
}

// Whether a name has an @ after its first character. It has no spaces at its ends.
pub fn is_address(name: [Char]) -> Bool { lookalikes.appearance(name).bytes[1..].has('@') }

pub fn Piece.joined_to_start(self, of_address: Bool) -> Size {
  if of_address { @joined_before_address } else { @joined_before }
}

fn kind_of(char: Char) -> Kind {
  if char == '\n' { return :line_end }
  if char == ' ' or hidden.kind(char) is some(:blank | :line_break) { return :space }
  if words.is_spelling(char) {
    return if segments.is_unspaced(char) { :unspaced } else { :word }
  }

  match words.connector(char) {
    some(:of_any_name) => :joiner
    some(:of_address) => :address_joiner
    none => :sign
  }
}

// Returns how many of the pieces before each one are joined to it.
fn joined_counts(kinds: [Kind]) -> List<Size> {
  // `in_word` also counts the letters before this one in a word of an unspaced alphabet.
  var joined = List<Size>(), in_word = List<Size>()
  for at, kind in kinds {
    before = kinds.get(at - 1)
    count = if before is some(:joiner) and kinds.get(at - 2)?.is_written == true {
      in_word[at - 2] + 2
    } else if kind is :joiner and before is some(:word) {
      in_word[at - 1] + 1  // The name's own sign does the joining, as in "bob@ann".
    } else {
      0
    }

    joined.push(count)
    in_word.push(if kind is :unspaced and before == kind { in_word[at - 1] + 1 } else { count })
  }

  joined
}

pub fn split(chars: [Char]) -> List<Piece> {
  spans = segments.split(chars)
  kinds = spans.map(span => kind_of(chars[span.start]))
  (before, after) = (joined_counts(kinds), joined_counts(kinds.reversed()).reversed())
  before_address =
    joined_counts(kinds.map(kind => if kind is :address_joiner { :joiner } else { kind }))
  List.filled_by(spans.size, at => Piece {
    span: ends.around_spelling(chars, spans[at]),
    kind: kinds[at],
    joined_before: before[at],
    joined_before_address: before_address[at],
    joined_after: after[at],
  })
}
