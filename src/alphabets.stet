// Which alphabet a character belongs to, and which hidden characters are just part of writing.
import unicode { Script }
import ./hidden

pub fn is_mark(char: Char) -> Bool {
  unicode.category(char) is :nonspacing_mark | :spacing_mark | :enclosing_mark
}

// Returns none for what all alphabets share, such as 0 to 9 and accents, and for what's hidden.
// The scripts that Chinese, Japanese and Korean mix within a word count as one.
pub fn alphabet(char: Char) -> Script? {
  if char is 'a'..='z' | 'A'..='Z' { return :latin }
  if hidden.is_hidden(char) { return none }

  script = unicode.script(char)
  match script {
    :common | :inherited | :unknown => none
    :hiragana | :katakana | :hangul | :bopomofo => :han
    else => script
  }
}

// Whether a word in another alphabet may be set against this one with no space, as in "iPhoneを".
pub fn is_unspaced(script: Script) -> Bool {
  script is :han | :thai | :lao | :khmer | :myanmar | :tibetan
}

// Whether the zero width joiner and non-joiner are part of this alphabet's ordinary spelling.
fn spells_with_joiners(script: Script) -> Bool {
  script is :arabic | :syriac | :nko | :mongolian | :devanagari | :bengali | :gurmukhi | :gujarati
    | :oriya | :tamil | :telugu | :kannada | :malayalam | :sinhala | :khmer | :myanmar
}

// The first and the last code of each range.
const pictographs: List<Int> =
  unicode.property_ranges("Extended_Pictographic") else panic("Unicode defines this property")

fn is_pictograph(char: Char) -> Bool {
  at = pictographs.partition_point(bound => bound < Int(char))
  at % 2 == 1 or pictographs.get(at) == Int(char)
}

// The flags of England, Scotland and Wales are a black flag followed by invisible tag letters.
const tagged_flags: List<List<Char>> = [
  "🏴\u{e0067}\u{e0062}\u{e0065}\u{e006e}\u{e0067}\u{e007f}".char_list(),
  "🏴\u{e0067}\u{e0062}\u{e0073}\u{e0063}\u{e0074}\u{e007f}".char_list(),
  "🏴\u{e0067}\u{e0062}\u{e0077}\u{e006c}\u{e0073}\u{e007f}".char_list(),
]

fn is_in_tagged_flag(chars: [Char], at: Size) -> Bool {
  tagged_flags.any(flag => {
    start =
      chars[..at].last_items(flag.size).find_last_where(char => char == flag[0]) else return false
    offset = at - min(at, flag.size) + start
    at < offset + flag.size and chars[offset..].first_items(flag.size) == flag
  })
}

fn joins_letters(before: Char, after: Char) -> Bool {
  script = alphabet(before) else return false
  spells_with_joiners(script) and (alphabet(after) == script or is_mark(before))
}

fn joins_emoji(before: Char, after: Char) -> Bool {
  ends_emoji = is_pictograph(before) or before is '\u{fe0f}' | '\u{1f3fb}'..='\u{1f3ff}'
  ends_emoji and is_pictograph(after)
}

// Whether this is one of the Arabic signs that come before a number, which count as invisible.
pub fn is_number_sign(char: Char) -> Bool { char is '\u{600}'..='\u{605}' | '\u{6dd}' }

// Whether the hidden character at `at` belongs where it is, like the non-joiner in a Persian word,
// the joiner in an emoji or the tab that indents a line. Those are shown, but aren't flagged.
pub fn is_expected(chars: [Char], at: Size) -> Bool {
  require at < chars.size

  // The ends of the text are like the ends of a line.
  before = if at > 0 { chars[at - 1] } else { '\n' }
  after = if at + 1 < chars.size { chars[at + 1] } else { '\n' }
  match chars[at] {
    '\r' => chars.get(at + 1) == '\n'
    '\t' => before is '\n' | '\t'
    '\u{3000}' => unicode.char_width(before) == 2 or unicode.char_width(after) == 2
    '\u{200c}' => joins_letters(before, after)
    '\u{200d}' => joins_letters(before, after) or joins_emoji(before, after)
    '\u{fe0e}' | '\u{fe0f}' => is_pictograph(before) or after == '\u{20e3}'
    '\u{fe00}'..='\u{fe0d}' | '\u{e0100}'..='\u{e01ef}' => alphabet(before) == :han
    '\u{180b}'..='\u{180f}' => alphabet(before) == :mongolian
    '\u{e0020}'..='\u{e007f}' => is_in_tagged_flag(chars, at)
    char if is_number_sign(char) => alphabet(after) == :arabic
    else => false
  }
}
