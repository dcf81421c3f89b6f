// What an encoded name is, and what it stands for. Only claims use this, so keep it apart from the
// code that finds and decodes one.
import ./document { Span }
import ./punycode_rules

pub spec fn is_allowed(char: Char) -> Bool {
  'a' <= char <= 'z' or 'A' <= char <= 'Z' or '0' <= char <= '9' or char == '-' or char == '.'
}

// Whether this is a whole run of ASCII letters, digits, hyphens and dots. It may be empty.
pub spec fn is_run(chars: [Char], run: Span) -> Bool {
  run.end <= chars.size
    and (run.start == 0 or not is_allowed(chars[run.start - 1]))
    and (run.end == chars.size or not is_allowed(chars[run.end]))
    and every at in run.start..run.end { is_allowed(chars[at]) }
}

pub spec fn has_prefix(part: [Char]) -> Bool {
  part.size >= 4
    and part[0].lower_ascii() == 'x'
    and part[1].lower_ascii() == 'n'
    and part[2] == '-'
    and part[3] == '-'
}

// Whether `name` is that run less the dots at its ends, and has a part that begins with xn--.
pub spec fn is_name(chars: [Char], run: Span, name: Span) -> Bool {
  is_run(chars, run)
    and run.start <= name.start < name.end <= run.end
    and chars[name.start] != '.'
    and chars[name.end - 1] != '.'
    and (every at in run.start..name.start { chars[at] == '.' })
    and (every at in name.end..run.end { chars[at] == '.' })
    and chars[name.start..name.end].split_where(char => char == '.').any(has_prefix)
}

pub spec fn part_meaning(part: [Char]) -> [Char]? {
  if not has_prefix(part) { return part }
  decoded = try punycode_rules.meaning(part[4..].map(char => char.lower_ascii()))
  if part.size <= 63 and decoded.any(char => Int(char) > 127) { decoded } else { none }
}

// The meanings of the parts with dots between them, or none if any has none.
pub spec fn joined_meaning(parts: [[Char]]) -> [Char]? {
  decreases parts.size

  last = parts.last() else return []
  if parts.size == 1 { return part_meaning(last) }
  (try joined_meaning(parts[..parts.size - 1])) + ['.'] + (try part_meaning(last))
}

// This is none if the name can't be decoded.
pub spec fn meaning(name: [Char]) -> [Char]? {
  joined_meaning(name.split_where(char => char == '.'))
}
