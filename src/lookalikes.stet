// Which characters pass for which, going by the bundled table in lookalikes.txt.
import unicode { Script }
import ./hidden

data Entry { passes_for: Char, name: Text }

const source: [u8] = embed "lookalikes.txt"
const entries: Map<Char, Entry> = parse_table(source.utf8() else panic("the table isn't UTF-8"))

fn parse_line(line: Str) -> (Char, Entry)? {
  (digits, some(rest)) = line.cut(' ') else return none
  (target, some(name)) = rest.cut(' ') else return none
  [passes_for] = target.char_list() else return none
  char = try Char.of(try u32.of(try digits.parse_digits(16)))
  (char, Entry { passes_for, name })
}

// This runs as the program is built, so a mistake in the table stops the build.
fn parse_table(text: Str) -> Map<Char, Entry> {
  var parsed = Map<Char, Entry>()
  for line in text.lines() {
    if line.is_empty() or line.starts_with("#") { continue }
    (char, entry) = parse_line(line) else panic("can't read this lookalike: {line}")
    if parsed.has(char) { panic("this lookalike is listed twice: {line}") }
    parsed[char] = entry
  }

  parsed
}

pub fn is_ascii(char: Char) -> Bool { Int(char) < 0x80 }

pub fn is_listed_as_ascii(char: Char) -> Bool {
  entries.get(char) is some(entry) and is_ascii(entry.passes_for)
}

// Returns the name of a character that's in the table.
pub fn name(char: Char) -> Text? { entries.get(char)?.name }

// Whether this is an ordinary character in another typeface, such as ｐ, 𝐩, ⅰ or the ligature ﬁ.
// Superscripts and circled letters aren't, since nobody mistakes them for the plain ones.
pub fn is_styled(char: Char) -> Bool {
  match char {
    '\u{ff01}'..='\u{ff5e}' | '\u{1d400}'..='\u{1d7ff}' => true
    '\u{fb00}'..='\u{fb06}' | '\u{2160}'..='\u{217f}' | '\u{b5}' => true
    '\u{2100}'..='\u{214f}' => {
      parts = unicode.nfkd("{char}").char_list()
      parts.size == 1 and parts[0] != char
    }
    else => false
  }
}

// Returns the base letter and the accents of a character, with each lookalike resolved.
fn plain_parts(char: Char) -> List<Char> {
  parts = if is_styled(char) { unicode.nfkd("{char}") } else { unicode.nfd("{char}") }
  parts.char_list().map(part => entries.get(part)?.passes_for else part)
}

// Returns what `char` passes for, which is itself if it's no lookalike. Cyrillic ё gives Latin ë.
pub fn plain(char: Char) -> Text { unicode.nfc(Text.from_chars(plain_parts(char))) }

// Returns what looks like `char` in the given alphabet, if anything does.
pub fn in_alphabet(char: Char, alphabet: Script) -> Text? {
  var parts = plain_parts(char)
  base = parts[0]
  if unicode.script(base) != alphabet and not (alphabet is :latin and base.is_digit()) {
    twins =
      entries.filter((twin, entry) => entry.passes_for == base and unicode.script(twin) == alphabet)
    parts[0] = try twins.keys().first()
  }

  unicode.nfc(Text.from_chars(parts))
}

// ASCII has lookalikes of its own, in many typefaces.
fn push_shape(edit shapes: List<Char>, char: Char) {
  match char {
    '1' | 'I' => shapes.push('l')
    '0' => shapes.push('O')
    'm' => shapes.extend(['r', 'n'])
    'w' => shapes.extend(['v', 'v'])
    else => shapes.push(char)
  }
}

// Adds the shapes that a reader sees for `char`. An invisible character has none.
pub fn push_shapes(edit shapes: List<Char>, char: Char) {
  if hidden.kind(char) is some(kind) and kind != :unprintable {
    shapes.extend(kind.plain.char_list())
  } else if is_ascii(char) {
    push_shape(edit shapes, char)
  } else {
    for part in plain_parts(char) { push_shape(edit shapes, part) }
  }
}

// Returns a key that's the same for two spellings if they look alike.
pub fn appearance(chars: [Char]) -> Text {
  var shapes = List<Char>()
  for char in chars { push_shapes(edit shapes, char) }

  // Two accents on one letter may have been typed in either order.
  unicode.nfd(Text.from_chars(shapes))
}
