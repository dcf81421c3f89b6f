// The characters that a reader can't see, or can't tell from an ordinary space.
import unicode

// `plain` is what an ordinary text would have in such a character's place.
pub table Kind | plain: Str | remark: Str {
  invisible    | ""         | "which is invisible"
  blank        | " "        | "which looks like an ordinary space"
  line_break   | "\n"       | "which may look like a new line"
  unprintable  | ""         | "which has no standard appearance"
}

// Returns none for a character that can be seen, and for the ordinary space and line feed.
pub fn kind(char: Char) -> Kind? {
  match char {
    ' '..='~' | '\n' => return none
    '\t' | '\u{2800}' | '\u{13441}' | '\u{13442}' | '\u{1d159}' => return :blank
    '\r' | '\u{b}' | '\u{c}' | '\u{85}' => return :line_break
    else => {}
  }

  if unicode.is_default_ignorable(char) { return :invisible }

  match unicode.category(char) {
    :control | :format => :invisible
    :space_separator => :blank
    :line_separator | :paragraph_separator => :line_break
    :private_use | :unassigned | :surrogate => :unprintable
    else => if char == '\u{fffc}' { :unprintable } else { none }
  }
}

pub fn is_hidden(char: Char) -> Bool { kind(char) is not none }

pub fn is_invisible(char: Char) -> Bool { kind(char) == :invisible }

// Returns the code as Unicode writes it, such as U+200B.
pub fn code(char: Char) -> Text { "U+{Int(char).hex(4).upper_ascii()}" }

// The abbreviation and the name of each hidden character that often turns up in pasted text.
pub table known(char: Char) -> (Str, Str)? {
  '\t'       => ("TAB", "tab")
  '\r'       => ("CR", "carriage return")
  '\u{1b}'   => ("ESC", "escape")
  '\u{85}'   => ("NEL", "next line")
  '\u{a0}'   => ("NBSP", "no-break space")
  '\u{ad}'   => ("SHY", "soft hyphen")
  '\u{34f}'  => ("CGJ", "combining grapheme joiner")
  '\u{61c}'  => ("ALM", "Arabic letter mark")
  '\u{180e}' => ("MVS", "Mongolian vowel separator")
  '\u{2002}' => ("ENSP", "en space")
  '\u{2003}' => ("EMSP", "em space")
  '\u{2007}' => ("FSP", "figure space")
  '\u{2009}' => ("THSP", "thin space")
  '\u{200a}' => ("HSP", "hair space")
  '\u{200b}' => ("ZWSP", "zero width space")
  '\u{200c}' => ("ZWNJ", "zero width non-joiner")
  '\u{200d}' => ("ZWJ", "zero width joiner")
  '\u{200e}' => ("LRM", "left-to-right mark")
  '\u{200f}' => ("RLM", "right-to-left mark")
  '\u{2028}' => ("LSEP", "line separator")
  '\u{2029}' => ("PSEP", "paragraph separator")
  '\u{202a}' => ("LRE", "left-to-right embedding")
  '\u{202b}' => ("RLE", "right-to-left embedding")
  '\u{202c}' => ("PDF", "pop directional formatting")
  '\u{202d}' => ("LRO", "left-to-right override")
  '\u{202e}' => ("RLO", "right-to-left override")
  '\u{202f}' => ("NNBSP", "narrow no-break space")
  '\u{205f}' => ("MMSP", "medium mathematical space")
  '\u{2060}' => ("WJ", "word joiner")
  '\u{2066}' => ("LRI", "left-to-right isolate")
  '\u{2067}' => ("RLI", "right-to-left isolate")
  '\u{2068}' => ("FSI", "first strong isolate")
  '\u{2069}' => ("PDI", "pop directional isolate")
  '\u{2800}' => ("BLANK", "Braille pattern blank")
  '\u{3000}' => ("IDSP", "ideographic space")
  '\u{3164}' => ("HF", "Hangul filler")
  '\u{fe0e}' => ("VS15", "variation selector-15")
  '\u{fe0f}' => ("VS16", "variation selector-16")
  '\u{feff}' => ("BOM", "zero width no-break space")
  '\u{fffc}' => ("OBJ", "object replacement character")
  else       => none
}

// Returns what's drawn in place of a hidden character, such as ‹ZWSP› or ‹U+E0041›.
pub fn badge(char: Char) -> Text {
  if known(char) is some((abbreviation, _)) { "‹{abbreviation}›" } else { "‹{code(char)}›" }
}

expect code('a') == "U+0061" and code('\u{e004a}') == "U+E004A"
expect kind('\u{200b}') == :invisible and kind('\u{3164}') == :invisible
expect kind('\u{a0}') == :blank and kind('\u{2028}') == :line_break
expect "a \nя語\u{301}😀".chars.all(char => not is_hidden(char))
expect badge('\u{200b}') == "‹ZWSP›" and badge('\u{7}') == "‹U+0007›"

test "every character's code reads back, and is written as Unicode writes it" {
  for number in 0..=0x10ffff {
    char = Char.of(u32(number)) else continue
    digits = code(char).strip_prefix("U+") else panic("{code(char)} has no prefix")
    expect digits.parse_digits(16) == u64(number) and digits == digits.upper_ascii()
    expect digits.size == 4 or (digits.size > 4 and not digits.starts_with("0"))
  }
}
