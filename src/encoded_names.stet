// Finds the domain name at the caret if it's written with xn--, and reads what it stands for.
import ./document { Span }
import ./encoded_name_rules as rules
import ./punycode

const max_part_size = 63  // This counts its xn--.

// `decoded` is none if the name can't be decoded. It's shared, as the App is copied at each key.
pub data EncodedName { span: Span, decoded: Frozen<List<Char>>? }

// Whether it's the name that this run makes, and `decoded` is what it stands for.
pub spec fn EncodedName.is_true_of(self, chars: [Char], run: Span) -> Bool {
  rules.is_name(chars, run, @span)
    and @decoded.map(shared_chars => shared_chars.value[..])
      == rules.meaning(chars[@span.start..@span.end])
}

fn is_name_char(char: Char) -> Bool { char is 'a'..='z' | 'A'..='Z' | '0'..='9' | '-' | '.' }

// Returns the whole run of letters, digits, hyphens and dots that `caret` is in or just after.
fn run_around(chars: [Char], caret: Size) -> Span {
  require caret <= chars.size
  claim rules.is_run(chars, result) and result.start <= caret <= result.end

  var start = caret, end = caret
  while start > 0 and is_name_char(chars[start - 1]) { start -= 1 }
  while end < chars.size and is_name_char(chars[end]) { end += 1 }
  Span { start, end }
}

fn is_encoded(part: [Char]) -> Bool { part is ['x' | 'X', 'n' | 'N', '-', '-', ..] }

// Returns what a part between dots stands for.
fn decode_part(part: [Char]) -> List<Char>? {
  claim result == rules.part_meaning(part)

  if not is_encoded(part) { return copy part }
  if part.size > max_part_size { return none }

  decoded = try punycode.decode(part["xn--".size..].map(char => char.lower_ascii()))
  if decoded.all(char => char < '\u{80}') { none } else { decoded }
}

fn decode_parts(parts: [[Char]]) -> List<Char>? {
  claim result == rules.joined_meaning(parts)

  var decoded = List<Char>()
  for at, part in parts {
    invariant rules.joined_meaning(parts[..at]) == decoded

    if at > 0 { decoded.push('.') }
    decoded.append(try decode_part(part))
  }

  decoded
}

// Returns the encoded name that a whole run makes, if it makes one.
fn name_in(chars: [Char], run: Span) -> EncodedName? {
  proved require rules.is_run(chars, run)
  claim if result is some(name) {
    name.is_true_of(chars, run)
  } else {
    every span: Span { not rules.is_name(chars, run, span) }
  }

  var start = run.start, end = run.end
  while start < end and chars[start] == '.' { start += 1 }
  while start < end and chars[end - 1] == '.' { end -= 1 }

  parts = chars[start..end].split_where(char => char == '.')
  if not parts.any(is_encoded) { return none }
  EncodedName {
    span: Span { start, end },
    decoded: decode_parts(parts).map(name => Frozen.of(name)),
  }
}

// A whole run, and the encoded name in it.
pub data Run { span: Span, name: EncodedName? }

pub spec fn Run.is_true_of(self, chars: [Char]) -> Bool {
  rules.is_run(chars, @span)
    and if @name is some(name) {
      name.is_true_of(chars, @span)
    } else {
      every span: Span { not rules.is_name(chars, @span, span) }
    }
}

pub fn Run.around(chars: [Char], caret: Size) -> Run {
  require caret <= chars.size
  claim result.is_true_of(chars) and result.span.start <= caret <= result.span.end

  span = run_around(chars, caret)
  Run { span, name: name_in(chars, span) }
}

// Becomes the run around a caret that has moved. `chars` has to be the same text as before.
pub fn Run.follow(edit self, chars: [Char], caret: Size) {
  claim if (old self).is_true_of(chars) { @is_true_of(chars) }
  claim @span.start <= caret <= @span.end

  if not (@span.start <= caret <= @span.end) { self = Run.around(chars, caret) }
}

// Returns the name if `caret` is in it or just after it, and not among the dots at the run's ends.
pub fn Run.name_at(self, caret: Size) -> EncodedName? {
  name = try @name
  if name.span.start <= caret <= name.span.end { name } else { none }
}
