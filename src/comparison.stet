// Sets a spelling against its name, to find the characters that differ and the kinds of difference.
import unicode
import ./closeness { Pattern, Progress, Slip }
import ./differences { Difference }
import ./document { Span }
import ./hidden { is_invisible }
import ./letters
import ./lookalikes { appearance }
import ./padding

pub table Kind | phrase: Str {
  invisible    | "an invisible character"
  lookalike    | "a lookalike character"
  capitals     | "capitals"
  accents      | "accents"
  slip         | "a typing slip"
  padding      | "a space on file"
  extra        | "extra text"
}

pub data Comparison { differences: List<Difference>, kinds: List<Kind> }

// How wide each character is taken to be, so that those that stand for each other line up. One that
// has nothing opposite it has no width.
data Lineup { own: List<Size>, name: List<Size>, kinds: Set<Kind> = Set() }

fn seen(chars: [Char]) -> List<Char> { chars.filter(char => not is_invisible(char)) }

// `inner` is the part of `own` that looks like the name.
fn alike_lineup(own: [Char], inner: Span, name: [Char]) -> Lineup {
  var lineup = Lineup { own: List.filled(own.size, 0), name: differences.widths(name) }
  likeness = own[inner.start..inner.end]
  lineup.own[inner.start..inner.end].copy_from(differences.widths(likeness))
  if seen(likeness) != seen(padding.unpadded(name)) { lineup.kinds.add(:lookalike) }
  if inner.size() < own.size { lineup.kinds.add(:extra) }
  lineup
}

// Returns how two letters differ that stand for each other. Either may be several, as "RN" is for
// m.
fn letter_kinds(own: [Char], name: [Char]) -> List<Kind> {
  if own == name { return [] }
  if appearance(own) == appearance(name) { return [:lookalike] }

  ((a, own_accents), (b, name_accents)) = (without_accents(own), without_accents(name))
  var kinds: List<Kind> = if own_accents == name_accents { [] } else { [:accents] }
  if a == b { return kinds }

  has_capitals = appearance(a.char_list()) != appearance(b.char_list())
    and ((a.chars.any(unicode.is_upper) and b.chars.any(unicode.is_lower))
      or (a.chars.any(unicode.is_lower) and b.chars.any(unicode.is_upper)))
  is_one_letter = unicode.upper(a) == unicode.upper(b) or unicode.lower(a) == unicode.lower(b)
  if has_capitals { kinds.push(:capitals) }
  if not (has_capitals and is_one_letter) { kinds.push(:lookalike) }
  kinds
}

// Returns the letters, and apart from them their accents.
fn without_accents(chars: [Char]) -> (Text, List<Char>) {
  parts = unicode.nfd(Text.from_chars(chars)).char_list()
  (
    Text.from_chars(parts.filter(part => not letters.is_accent(part))),
    parts.filter(letters.is_accent),
  )
}

fn written(chars: [Char], spans: [Span]) -> List<Char> {
  spans.flat_map(span => seen(chars[span.start..span.end]))
}

// Lines up some of the spelling's letters with those of the name that they stand for.
fn Lineup.pair(edit self, own: [Char], own_letters: [Span], name: [Char], name_letters: [Span]) {
  kinds = letter_kinds(written(own, own_letters), written(name, name_letters))
  @kinds.extend(kinds)
  if appearance(written(own, own_letters)) == appearance(written(name, name_letters)) {
    for span in own_letters { set_widths(edit @own, own, span) }
    for span in name_letters { set_widths(edit @name, name, span) }
  } else {
    for span in own_letters { @own[span.start] = name_letters.size }
    for span in name_letters { @name[span.start] = own_letters.size }
  }
}

fn set_widths(edit widths: List<Size>, chars: [Char], span: Span) {
  for at in span.start..span.end { widths[at] = differences.shape_count(chars[at]) }
}

// The reading of one letter. `matches` counts the letters so far that are just as the name has
// them.
data Link { from: Progress, to: Progress, slip: Slip?, matches: Int }

// Returns a link for each of the spelling's letters, from the reading that needs no slip if there
// is one, and otherwise leaves the fewest letters differing.
fn best_reading(own: [List<Char>], name: [List<Char>], pattern: Pattern) -> List<Link> {
  starts = Map.of(pattern.starts(), to => (to, Link { from: to, to, slip: none, matches: 0 }))
  var layers: List<Map<Progress, Link>> = [starts]
  for letter in own {
    var layer = Map<Progress, Link>()
    looks = letters.looks(letter[0])
    for from, before in layers[layers.size - 1] {
      for step in pattern.steps(from, looks) {
        is_in_place = step.slip is none | some(:dropped(_)) and from.swapped is none
        matches = before.matches + Int(is_in_place and name[step.to.taken - 1] == letter)
        if layer.get(step.to) is not some(known) or known.matches < matches {
          layer[step.to] = Link { from, to: step.to, slip: step.slip, matches }
        }
      }
    }

    layers.push(layer)
  }

  ends = layers[own.size].values().filter(link => pattern.is_close(link.to))
  best = ends.max_by(
    link => (link.to.may_slip and pattern.is_spelled(link.to, dropped: 0), link.matches)
  )
  var links: List<Link> = [best else panic("the spelling is close")]
  for layer in reverse layers[1..own.size] {
    links.push(layer.get(links[links.size - 1].from) else panic("a link comes from the last layer"))
  }

  links.reversed()
}

fn close_lineup(own: [Char], name: [Char]) -> Lineup {
  core = padding.core(name)
  own_letters = letters.split(own)
  var name_letters = letters.split(name).filter(span => core.start <= span.start < core.end)
  links = best_reading(
    own_letters.map(span => written(own, [span])),
    name_letters.map(span => written(name, [span])),
    Pattern.new(padding.unpadded(name)),
  )

  // The letters that are still to be paired, which wait while an m is only half read.
  var own_waiting = List<Span>(), name_waiting = List<Span>()
  var lineup = Lineup { own: List.filled(own.size, 0), name: List.filled(name.size, 0) }
  for at, Link { from, to, slip, .. } in links {
    if slip is some(:changed) {
      (lineup.own[own_letters[at].start], lineup.name[name_letters[from.taken].start]) = (1, 1)
    } else if slip != :added {
      if slip is some(:swapped(first)) { name_letters.swap(first, first + 1) }
      own_waiting.push(own_letters[at])
      for taken in from.taken..to.taken {
        if slip != :dropped(taken) { name_waiting.push(name_letters[taken]) }
      }

      if to.ahead.is_empty() {
        lineup.pair(own, replace(edit own_waiting, []), name, replace(edit name_waiting, []))
      }
    }
  }

  lacks_an_end = links[0].from.taken > 0 or links[links.size - 1].to.taken < name_letters.size
  if lacks_an_end or links.any(link => link.slip is not none) { lineup.kinds.add(:slip) }
  lineup
}

// `inner` is the part of the spelling that looks like the name, or none if the spelling is close.
pub fn compare(own: [Char], inner: Span?, name: [Char]) -> Comparison {
  claim differences.is_complete(own, name, result.differences, own.size, name.size)
  claim every difference in result.differences { differences.is_real(own, name, difference) }

  var lineup = if inner is some(span) {
    alike_lineup(own, span, name)
  } else {
    close_lineup(own, name)
  }

  found = differences.lined_up(own, name, lineup.own, lineup.name)
  has_invisible = found.any(each => {
    own[each.own.start..each.own.end].filter(is_invisible)
      != name[each.other.start..each.other.end].filter(is_invisible)
  })

  if has_invisible { lineup.kinds.add(:invisible) }
  if padding.is_padded(name) { lineup.kinds.add(:padding) }
  Comparison { differences: found, kinds: Kind.all.filter(kind => lineup.kinds.has(kind)) }
}
