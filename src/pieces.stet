// Cuts a message where a spelling of a name can begin or end, and says what's joined on there.
import ./document { Span }
import ./hidden
import ./lookalikes
import ./phrases
import ./words

pub table Kind | is_written: Bool | can_be_end: Bool {
  word         | true             | true
  unspaced     | true             | true  // One letter of an alphabet that has no spaces.
  joiner       | false            | true  // A dot, hyphen, underscore or @, or a lookalike of one.
  sign         | false            | true
  space        | false            | false
  line_end     | false            | false
}

pub data Piece {
  span: Span,  // It includes the invisible characters that a spelling would take in.
  kind: Kind,
  joined_before: Size,  // How many pieces are joined to a spelling that begins with this one.
  joined_after: Size,   // And to one that ends with it.
}

fn kind_of(char: Char) -> Kind {
  if char == '\n' { return :line_end }
  if char == ' ' or hidden.kind(char) is some(:blank | :line_break) { return :space }
  if words.is_spelling(char) {
    return if phrases.is_unspaced(char) { :unspaced } else { :word }
  }

  plain = if lookalikes.is_ascii(char) { [char] } else { lookalikes.plain(char).char_list() }
  if plain is ['.' | '-' | '_' | '@'] { :joiner } else { :sign }
}

// Returns how many of the pieces before each one are joined to it.
fn joined_counts(kinds: [Kind]) -> List<Size> {
  // `in_word` also counts the letters before this one in a word of an unspaced alphabet.
  var joined = List<Size>(), in_word = List<Size>()
  for at, kind in kinds {
    before = kinds.get(at - 1)
    count = if before is some(:joiner) and kinds.get(at - 2)?.is_written == true {
      in_word[at - 2] + 2
    } else if kind is :joiner and before is some(:word) {
      in_word[at - 1] + 1  // The name's own sign does the joining, as in "bob@ann".
    } else {
      0
    }

    joined.push(count)
    in_word.push(if kind is :unspaced and before == kind { in_word[at - 1] + 1 } else { count })
  }

  joined
}

// An Arabic number sign counts as invisible, and belongs to what follows it.
fn with_invisibles(chars: [Char], span: Span) -> Span {
  Span { start, end } = phrases.widened(chars, span)
  signs = chars[..start].find_last_where(char => char is not '\u{600}'..='\u{605}' | '\u{6dd}')
  Span { start: signs.map(before => before + 1) else 0, end }
}

pub fn split(chars: [Char]) -> List<Piece> {
  spans = phrases.pieces(chars)
  kinds = spans.map(span => kind_of(chars[span.start]))
  (before, after) = (joined_counts(kinds), joined_counts(kinds.reversed()).reversed())
  List.filled_by(spans.size, at => Piece {
    span: with_invisibles(chars, spans[at]),
    kind: kinds[at],
    joined_before: before[at],
    joined_after: after[at],
  })
}
