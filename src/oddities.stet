// Finds the characters that are out of place in a text, without comparing it with any other.
import unicode { Script }
import ./alphabets { alphabet }
import ./document { Span }
import ./hidden
import ./lookalikes
import ./padding
import ./words

pub type Oddity =
  | hidden(hidden.Kind)
  | stray(Script)  // It's from another alphabet than the rest of its word, which is in this one.
  | imitation      // It's a styled letter or a lookalike sign, among ordinary ones.
  | padding        // It's a space at an end of a name on the account.

// Returns what cleaning would put in place of `char`, or none if nothing looks like it.
pub fn Oddity.replacement(self, char: Char) -> Text? {
  match self {
    :hidden(kind) => kind.plain
    :stray(script) => lookalikes.in_alphabet(char, script)
    :imitation => lookalikes.plain(char)
    :padding => ""
  }
}

fn passes_for_latin(char: Char) -> Bool {
  alphabet(char) is none | some(:latin) or lookalikes.in_alphabet(char, :latin) is not none
}

// Returns the alphabet that a mixed word is taken to be in. A word that reads as Latin is taken as
// Latin however few of its letters are, since that's how a forged name is made.
fn main_alphabet(word: [Char]) -> Script {
  var counts = Map<Script, Int>()
  for char in word {
    if alphabet(char) is some(script) { counts.increment(script) }
  }

  if counts.has(:latin) and word.all(passes_for_latin) { return :latin }

  entries = counts.entry_list()
  commonest = entries.max_by(entry => entry.value) else panic("a mixed word has letters")
  commonest.key
}

pub spec fn mixes_alphabets(word: [Char]) -> Bool {
  any i in 0..word.size {
    any j in 0..word.size {
      alphabet(word[i]) is some(one) and alphabet(word[j]) is some(other) and one != other
    }
  }
}

fn is_mixed(word: [Char]) -> Bool {
  claim result == mixes_alphabets(word)

  first = word.find_where(char => alphabet(char) is not none) else return false
  word.any(char => alphabet(char) is not none and alphabet(char) != alphabet(word[first]))
}

// Returns, for each character of a word, whether it's from the wrong alphabet.
fn strays(word: [Char]) -> List<Oddity?> {
  claim result.size == word.size

  // A word in one alphabet has no strays, whichever alphabet that is, and a mixed word has some.
  claim result.any(oddity => oddity is not none) == mixes_alphabets(word)
  claim every oddity in result { oddity is none | some(:stray(_)) }

  if not is_mixed(word) { return List.filled(word.size, none) }

  main = main_alphabet(word)
  word.map(char => if alphabet(char) is some(own) and own != main {
    Oddity.stray(main)
  } else {
    none
  })
}

fn is_ordinary(char: Char) -> Bool { char is 'a'..='z' | 'A'..='Z' | '0'..='9' }

// Whether the nearest character that cleaning leaves is ordinary, going from `at` by `step`.
fn will_meet_ordinary(chars: [Char], found: [Oddity?], at: Size, step: Int) -> Bool {
  require at < chars.size and (step == 1 or step == -1)
  claim if result and all_have_reasons(chars, words.words(chars), found) {
    leads_to_ordinary(chars, words.words(chars), at, step)
  }

  var next = at + step
  while found.get(next) is some(some(:hidden(kind))) and kind.plain.is_empty() {
    invariant if step > 0 { at < next } else { next < at }
    invariant every between in 0..chars.size {
      if min(at, next) < between < max(at, next) { found.get(between) is some(some(:hidden(_))) }
    }

    next += step
  }

  char = chars.get(next) else return false
  oddity = found[next] else return is_ordinary(char)
  plain = (oddity.replacement(char) else return false).char_list()
  (if step > 0 { plain.first() } else { plain.last() }) is some(nearest) and is_ordinary(nearest)
}

// Whether this passes for a sign such as - or /, inside a name, or will once the odd characters
// beside it are cleaned. A curly apostrophe is left alone, since phones put one in every "don't".
fn is_imitation_sign(chars: [Char], found: [Oddity?], at: Size) -> Bool {
  claim if result and all_have_reasons(chars, words.words(chars), found) {
    is_sign_among_ordinary(chars, words.words(chars), at)
  }

  if at == 0 or at + 1 == chars.size or lookalikes.is_ascii(chars[at]) { return false }

  is_among_ordinary = is_ordinary(chars[at - 1]) and is_ordinary(chars[at + 1])
  is_beside_oddity = found[at - 1] is not none or found[at + 1] is not none
  (is_among_ordinary or is_beside_oddity)
    and lookalikes.plain(chars[at]).char_list() is [plain]
    and plain is '.' | '-' | '_' | '@' | '+' | '/' | ':'
    and (is_among_ordinary
      or (will_meet_ordinary(chars, found, at, -1) and will_meet_ordinary(chars, found, at, 1)))
}

// Whether the character at `at` is in one of these words, and that word mixes alphabets.
spec fn is_in_mixed_word(chars: [Char], spans: [Span], at: Int) -> Bool {
  any span in spans {
    span.start <= at < span.end <= chars.size and mixes_alphabets(chars[span.start..span.end])
  }
}

// Whether it's a styled letter in a word that has one of a to z, A to Z or 0 to 9.
spec fn is_styled_among_ordinary(chars: [Char], spans: [Span], at: Int) -> Bool {
  any span in spans {
    span.start <= at < span.end <= chars.size
      and lookalikes.is_styled(chars[at])
      and chars[span.start..span.end].any(is_ordinary)
  }
}

// Whether it's one of those, or is in a word where cleaning may make it one.
spec fn may_be_ordinary(chars: [Char], spans: [Span], at: Int) -> Bool {
  chars.get(at) is some(char)
    and (is_ordinary(char)
      or is_in_mixed_word(chars, spans, at)
      or is_styled_among_ordinary(chars, spans, at))
}

// Whether there's such a character from `at` in the direction of `step`, past hidden ones at most.
spec fn leads_to_ordinary(chars: [Char], spans: [Span], at: Int, step: Int) -> Bool {
  opaque
  any next in 0..chars.size {
    (if step > 0 { at < next } else { next < at })
      and may_be_ordinary(chars, spans, next)
      and every between in 0..chars.size {
        if min(at, next) < between < max(at, next) { hidden.is_hidden(chars[between]) }
      }
  }
}

// Whether it passes for a sign, and is between two of those.
pub spec fn is_sign_among_ordinary(chars: [Char], spans: [Span], at: Int) -> Bool {
  0 < at < chars.size - 1
    and leads_to_ordinary(chars, spans, at, -1)
    and leads_to_ordinary(chars, spans, at, 1)
    and not lookalikes.is_ascii(chars[at])
    and lookalikes.plain(chars[at]).char_list() is ['.' | '-' | '_' | '@' | '+' | '/' | ':']
}

// Whether there's a reason for what's flagged at `at`. Being foreign isn't one of them.
pub spec fn has_reason(chars: [Char], spans: [Span], at: Int, oddity: Oddity?) -> Bool {
  match oddity {
    none => true
    some(:hidden(_)) => chars.get(at) is some(char) and hidden.is_hidden(char)
    some(:stray(_)) => is_in_mixed_word(chars, spans, at)
    some(:padding) => false
    some(:imitation) =>
      is_styled_among_ordinary(chars, spans, at) or is_sign_among_ordinary(chars, spans, at)
  }
}

spec fn all_have_reasons(chars: [Char], spans: [Span], found: [Oddity?]) -> Bool {
  every at, oddity in found { has_reason(chars, spans, at, oddity) }
}

// Whether the word at `span` has something flagged, if it mixes alphabets.
pub spec fn is_flagged_if_mixed(chars: [Char], found: [Oddity?], span: Span) -> Bool {
  span.end <= chars.size
    and span.end <= found.size
    and if mixes_alphabets(chars[span.start..span.end]) {
      any at in span.start..span.end { found[at] is not none }
    } else {
      true
    }
}

// Returns what's odd about each character of the text.
pub fn find(chars: [Char]) -> List<Oddity?> {
  claim result.size == chars.size
  claim every at, oddity in result { has_reason(chars, words.words(chars), at, oddity) }
  claim every span in words.words(chars) { is_flagged_if_mixed(chars, result, span) }
  claim every at, char in chars {
    if hidden.is_hidden(char) and not alphabets.is_expected(chars, at) {
      result[at] is some(:hidden(_))
    }
  }

  var found: List<Oddity?> = List.filled(chars.size, none)
  spans = words.words(chars)
  for done, span in spans {
    invariant every earlier in spans[..done] { is_flagged_if_mixed(chars, found, earlier) }

    word = chars[span.start..span.end]
    has_ordinary = word.any(is_ordinary)
    flags = strays(word)
    spec before = found
    for offset, stray in flags {
      invariant every at, oddity in found { has_reason(chars, spans, at, oddity) }
      invariant every at in 0..span.start { found[at] == before[at] }
      invariant every at in 0..offset {
        if flags[at] is not none { found[span.start + at] is not none }
      }

      is_imitation = stray is none and has_ordinary and lookalikes.is_styled(word[offset])
      found[span.start + offset] = if is_imitation { :imitation } else { stray }
    }
  }

  for at, char in chars {
    if hidden.kind(char) is some(kind) and not alphabets.is_expected(chars, at) {
      found[at] = :hidden(kind)
    }
  }

  // Signs come last, since they depend on what's odd on both sides.
  for at in 0..chars.size {
    invariant every each, oddity in found { has_reason(chars, spans, each, oddity) }

    if found[at] is none and is_imitation_sign(chars, found, at) { found[at] = :imitation }
  }

  found
}

// Like `find`, but if each line of the text is a name, a space at an end of one is odd too.
pub fn find_in(chars: [Char], holds_names: Bool) -> List<Oddity?> {
  claim result.size == chars.size
  claim every at, oddity in result {
    has_reason(chars, words.words(chars), at, oddity)
      or (holds_names and oddity == :padding and padding.is_space(chars[at]))
  }

  claim every span in words.words(chars) { is_flagged_if_mixed(chars, result, span) }
  claim every at, oddity in find(chars) { oddity is none or result[at] is not none }

  var found = find(chars)
  if not holds_names { return found }

  for name in padding.padded_names(chars) {
    core = padding.core(chars[name.start..name.end])
    for at in name.start..name.end {
      is_outside = not (core.start <= at - name.start < core.end)
      if is_outside and padding.is_space(chars[at]) { found[at] = :padding }
    }
  }

  found
}
