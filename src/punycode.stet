// Decodes Punycode, which spells any text in ASCII letters, digits and hyphens. The names and
// numbers here are those of RFC 3492.
import ./punycode_rules as rules

const base = 36
const min_threshold = 1
const max_threshold = 26
const skew = 38
const damp = 700
const initial_bias = 72
const initial_code = 0x80
const max_code = 0x10ffff

table digit_value(char: Char) -> Int? {
  'a'..='z' => Int(char) - Int('a')
  '0'..='9' => Int(char) - Int('0') + 26
  else      => none
}

// Returns the number that starts at `start`, and where it ends. Returns none if it's cut short,
// has something that isn't a digit, or is over `limit`, which is what keeps it from overflowing.
fn read_number(digits: [Char], start: Size, bias: Int, limit: Int) -> (Size, Size)? {
  spec whole = rules.number_at(digits, start, 36, bias)
  claim if result is some(found) { whole == found }
  claim if result is none and whole is some((value, _)) { value > limit }

  var number = 0, weight = 1
  for at in start..digits.size {
    invariant if rules.number_at(digits, at, 36 * (at - start + 1), bias) is some((rest, end)) {
      whole == (number + weight * rest, end)
    } else {
      whole is none
    }

    digit = try digit_value(digits[at])
    number += digit * weight
    if number > limit { return none }

    threshold = (base * (at - start + 1) - bias).clamp(min_threshold, max_threshold)
    if digit < threshold { return (number, at + 1) }
    weight *= base - threshold
  }

  none
}

// Returns the bias for the next number, after `delta` has brought the text to `size` characters.
fn adapt(delta: Size, size: Size, is_first: Bool) -> Int {
  claim result == rules.adapted(delta, size, is_first)

  var scaled = delta / if is_first { damp } else { 2 }, bias = 0
  scaled += scaled / size
  while scaled > (base - min_threshold) * max_threshold / 2 {
    invariant scaled >= 0 and bias + rules.bias_for(scaled) == rules.adapted(delta, size, is_first)

    scaled /= base - min_threshold
    bias += base
  }

  bias + (base - min_threshold + 1) * scaled / (scaled + skew)
}

// Returns none if `encoded` isn't valid. It has to be in ASCII, with its letters small.
pub fn decode(encoded: [Char]) -> List<Char>? {
  claim result == rules.meaning(encoded)

  // What's before the last hyphen stands for itself. If that's nothing, the hyphen is a bad digit.
  plain_size = encoded.find_last_where(char => char == '-') else 0
  var decoded = copy encoded[..plain_size]
  var at = if plain_size > 0 { plain_size + 1 } else { 0 }
  var code = initial_code, place = 0, bias = initial_bias

  // Each number steps through the places in the text, and on to the next code after the last one.
  while at < encoded.size {
    invariant code >= initial_code and place >= 0 and decoded.size >= plain_size
    invariant (place == 0) == (decoded.size == plain_size)
    invariant rules.inserted(encoded, at, decoded, code, place, bias) == rules.meaning(encoded)

    places = decoded.size + 1
    (delta, end) = try read_number(encoded, at, bias, limit: (max_code + 1) * places)
    bias = adapt(delta, places, is_first: decoded.size == plain_size)
    code += (place + delta) / places
    place = (place + delta) % places
    decoded.insert(place, try Char.of(try u32.of(code)))
    (place, at) = (place + 1, end)
  }

  decoded
}
