// Decides what each spelling in a group of lookalikes is set against. Usually that's the group's
// twin. But a short word looks like a part of some name all the time, so it needs a whole name.
import ./lookalikes
import ./parts { Parts }
import ./texts { Place, Texts }
import ./words

// Returns a key by which the plainest spelling comes first.
pub fn plainness(texts: Texts, place: Place) -> (Int, Bool) {
  (
    texts.oddities(place).count(oddity => oddity is not none),
    not texts.chars(place).all(lookalikes.is_ascii),
  )
}

fn is_plain_word(texts: Texts, place: Place) -> Bool {
  not texts.has_oddity(place) and words.words(texts.chars(place)).size == 1
}

fn is_short_word(texts: Texts, place: Place) -> Bool {
  is_plain_word(texts, place) and words.letter_count(texts.chars(place)) <= 2
}

// `whole` is `best` unless that's a mere part, and then it's the whole name that can best stand in.
// In the same way, `long` is `best` unless that's a short word.
pub data Twins { best: Place, whole: Place?, long: Place? }

fn best_long(texts: Texts, group: [Place], best: Place) -> Place? {
  if not is_short_word(texts, best) { return best }

  longs = group.filter(place => not is_short_word(texts, place))
  longs.min_by(place => (place.field != :account, plainness(texts, place)))
}

pub fn Twins.new(texts: Texts, parts: Parts, group: [Place], best: Place) -> Twins {
  claim result.best == best and (result.whole is not some(name) or name == best or group.has(name))
  claim result.long is not some(word) or word == best or group.has(word)

  long = best_long(texts, group, best)
  if not parts.has(texts, best) { return Twins { best, whole: best, long } }

  wholes = group.filter(place => not parts.has(texts, place))
  whole = wholes.min_by(
    place => (
      place.field != :account,
      texts.chars(place) != texts.chars(best),
      plainness(texts, place),
    )
  )
  Twins { best, whole, long }
}

// Whether a short word that's a part of a name is listed for looking like this whole name.
fn Twins.lists_part(self, texts: Texts, part: Place, name: Place) -> Bool {
  if texts.chars(part) == texts.chars(@best) { return false }

  // Any other long or odd word is listed itself.
  if not is_short_word(texts, name) {
    return name.field is :account or texts.chars(name) == texts.chars(@best)
  }

  // A part mustn't bring a short word into the list as its twin, unless the part is the odder one.
  (part.field != :account, plainness(texts, part))
    > (name.field != :account, plainness(texts, name))
}

// Returns what one place of the group is set against, if anything.
pub fn Twins.choose(self, texts: Texts, parts: Parts, place: Place) -> Place? {
  claim result is none or result == @best or result == @whole or result == @long

  if texts.has_oddity(place) and parts.has_word(texts, place) { return @long }

  is_short = is_short_word(texts, place)
  name = @whole else return if is_short { none } else { @best }
  if parts.has(texts, place) {
    return if not is_short { @best } else if @lists_part(texts, place, name) { name } else { none }
  }

  // Two whole names are compared, however short either is.
  needs_name = is_short or (is_short_word(texts, name) and texts.chars(place) == texts.chars(@best))
  if needs_name { name } else { @best }
}

// Whether `place` is a plain word, and spelling it as `twin` would only match it to a mere part.
pub fn Twins.may_be_chance(self, texts: Texts, place: Place, twin: Place) -> Bool {
  is_whole =
    @whole is some(name) and name.field == twin.field and texts.chars(name) == texts.chars(twin)
  not is_whole and is_plain_word(texts, place)
}
