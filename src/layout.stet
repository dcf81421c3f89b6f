// Where each character of a text goes on the screen, and what's drawn for it.
import unicode
import ./alphabets
import ./document { Span }
import ./hidden

type Shape =
  | itself
  | badge
  | lone_mark      // An accent, which is drawn on a dotted circle so that it can't pass for é.
  | attached_mark  // A vowel sign or the like, which shares the cell of its letter.
  | toned_emoji    // An emoji that a skin tone follows. The two are drawn as one wide picture.
  | attached_tone
  | line_end
  | trailing_space

// What's drawn for a space that would otherwise go unnoticed.
pub const space_dot = "·"

// A terminal keeps only a few marks in one cell, and drops the rest.
const max_attached_marks = 4

// Whether the mark at `at` would be seen if it shared a cell with what's before it. That has to be
// a character of its own script. A mark that the cell already has would be drawn over itself.
fn can_attach(chars: [Char], at: Size) -> Bool {
  mark = chars[at]
  script = unicode.script(mark)

  // These three are joiners and a filler, which have no shape of their own.
  if script is :inherited | :common or mark is '\u{2d7f}' | '\u{1107f}' | '\u{16fe4}' {
    return false
  }

  for before in reverse chars[..at].last_items(max_attached_marks) {
    if before == mark or unicode.script(before) != script or hidden.is_hidden(before) {
      return false
    }

    if unicode.char_width(before) > 0 { return true }
  }

  false
}

fn is_tone(char: Char) -> Bool { char is '\u{1f3fb}'..='\u{1f3ff}' }

// Whether there's a skin tone at `at`, which the screen joins to the character before it.
fn has_attached_tone(chars: [Char], at: Size) -> Bool {
  if not (0 < at < chars.size and is_tone(chars[at])) { return false }

  (base, tone) = (chars[at - 1], chars[at])
  not hidden.is_hidden(base)
    and unicode.display_width("{base}{tone}") < unicode.char_width(base) + unicode.char_width(tone)
}

fn shape(chars: [Char], at: Size) -> Shape {
  require at < chars.size

  char = chars[at]
  if hidden.is_hidden(char) { return :badge }
  if char == '\n' { return :line_end }
  if char == ' ' and chars.get(at + 1) is some('\n') | none { return :trailing_space }
  if has_attached_tone(chars, at) { return :attached_tone }
  if has_attached_tone(chars, at + 1) { return :toned_emoji }
  if char is ' '..='~' or unicode.char_width(char) > 0 { return :itself }
  if not alphabets.is_mark(char) { return :badge }
  if can_attach(chars, at) { :attached_mark } else { :lone_mark }
}

// Returns what's drawn for the character at `at`.
pub fn glyph(chars: [Char], at: Size) -> Text {
  require at < chars.size
  claim if hidden.is_hidden(chars[at]) { result == hidden.badge(chars[at]) }

  char = chars[at]
  match shape(chars, at) {
    :itself | :attached_mark | :toned_emoji | :attached_tone => "{char}"
    :badge => hidden.badge(char)
    :lone_mark => "◌{char}"
    :line_end => ""
    :trailing_space => space_dot
  }
}

// Returns how many columns `glyph` takes.
pub fn width(chars: [Char], at: Size) -> Int {
  require at < chars.size

  // Wherever it stands, a hidden character takes room. Only a line feed, a mark or a tone takes
  // none.
  claim if hidden.is_hidden(chars[at]) { result > 0 }
  claim result > 0
    or chars[at] == '\n'
    or (at > 0 and (alphabets.is_mark(chars[at]) or is_tone(chars[at])))

  match shape(chars, at) {
    :itself => unicode.char_width(chars[at])
    :badge => hidden.badge(chars[at]).char_count()
    :lone_mark | :trailing_space => 1
    :toned_emoji => 2
    :attached_mark | :attached_tone | :line_end => 0
  }
}

// Returns the first of the characters that are drawn in one cell with the one at `at`.
pub fn cell_start(chars: [Char], at: Size) -> Size {
  var start = at
  while start < chars.size and shape(chars, start) is :attached_mark | :attached_tone { start -= 1 }
  start
}

// Returns the columns that the characters in `span` take.
pub fn span_width(chars: [Char], span: Span) -> Int {
  var total = 0
  for at in span.start..span.end { total += width(chars, at) }
  total
}

// Splits the text into rows of at most `columns`, after a space where it can. A row includes the
// line feed that ends it. There's always a last row, for the caret at the end of the text.
pub fn wrap(chars: [Char], columns: Int) -> List<Span> {
  var rows = List<Span>(), start = 0, used = 0, word_start = 0, word_width = 0
  for at, char in chars {
    needed = width(chars, at)
    if needed > 0 and used + needed > columns and at > start {
      moves_word = word_start > start and word_width + needed <= columns
      if not moves_word { (word_start, word_width) = (at, 0) }
      rows.push(Span { start, end: word_start })
      (start, used) = (word_start, word_width)
    }

    used += needed
    word_width += needed
    if char is ' ' | '\n' { (word_start, word_width) = (at + 1, 0) }
    if char == '\n' {
      rows.push(Span { start, end: at + 1 })
      (start, used) = (at + 1, 0)
    }
  }

  rows.push(Span { start, end: chars.size })
  rows
}
