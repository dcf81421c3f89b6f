// Says what a character is, in words that a customer can follow.
import unicode { Script }
import ./alphabets
import ./hidden
import ./lookalikes

table common_name(char: Char) -> Str? {
  '\n'      => "line break"
  ' '       => "space"
  '.'       => "full stop"
  '-'       => "hyphen-minus"
  '_'       => "low line"
  '@'       => "at sign"
  '+'       => "plus sign"
  '\''      => "apostrophe"
  '/'       => "slash"
  ':'       => "colon"
  '\u{300}' => "grave accent"
  '\u{301}' => "acute accent"
  '\u{302}' => "circumflex"
  '\u{303}' => "tilde"
  '\u{304}' => "macron"
  '\u{306}' => "breve"
  '\u{307}' => "dot above"
  '\u{308}' => "diaeresis"
  '\u{30a}' => "ring above"
  '\u{30c}' => "caron"
  '\u{323}' => "dot below"
  '\u{327}' => "cedilla"
  '\u{328}' => "ogonek"
  else      => none
}

pub fn script_name(script: Script) -> Text {
  script.name.split('_').map(word => word[..1].upper_ascii() + word[1..]).join(" ")
}

fn hidden_name(char: Char, kind: hidden.Kind) -> Str {
  if hidden.known(char) is some((_, name)) { return name }

  match unicode.category(char) {
    :control => "control character"
    :private_use => "private-use character"
    :unassigned => "unassigned character"
    else => if kind is :blank { "special space" } else { "formatting character" }
  }
}

fn general_name(char: Char) -> Str {
  match unicode.category(char) {
    :uppercase_letter => "capital letter"
    :lowercase_letter => "small letter"
    :decimal_number => "digit"
    _ if unicode.is_letter(char) => "letter"
    _ if alphabets.is_mark(char) => "combining mark"
    else => "symbol"
  }
}

// Returns a name such as "Cyrillic small letter a". Where no table has one, it gives the
// character's alphabet and kind, and the character itself.
pub fn describe(char: Char) -> Text {
  if hidden.kind(char) is some(kind) { return hidden_name(char, kind) }
  if lookalikes.name(char) is some(name) { return name }
  if common_name(char) is some(name) {
    return if alphabets.is_mark(char) { "combining {name}" } else { name }
  }

  if lookalikes.is_styled(char) {
    form = if char is '\u{ff01}'..='\u{ff5e}' { "full-width" } else { "special" }
    return "{form} form of \"{unicode.nfkc("{char}")}\""
  }

  script = unicode.script(char)
  prefix = if script is :common | :inherited { "" } else { "{script_name(script)} " }
  sample = if alphabets.is_mark(char) { "◌{char}" } else { "{char}" }
  "{prefix}{general_name(char)} {sample}"
}

expect describe('a') == "Latin small letter a" and describe('1') == "digit 1"
expect describe('\u{430}') == "Cyrillic small letter a"
expect describe('ж') == "Cyrillic small letter ж" and describe('é') == "Latin small letter é"
expect describe('\u{301}') == "combining acute accent"
expect describe('\u{200b}') == "zero width space" and describe('\u{7}') == "control character"
expect describe('\u{ff50}') == `full-width form of "p"` and describe('ﬁ') == `special form of "fi"`
expect script_name(:canadian_aboriginal) == "Canadian Aboriginal"

test "no description has a hidden character or a line break in it" {
  for number in 0..=0x10ffff {
    char = Char.of(u32(number)) else continue
    expect describe(char).chars.all(each => each != '\n' and not hidden.is_hidden(each))
  }
}
