// What Punycode stands for, by RFC 3492. Only claims use this, and its arithmetic is exact, so it
// has none of the decoder's tests for overflow. Keep the two apart, or one slip would change both.

// Section 5: a to z are 0 to 25, and 0 to 9 are 26 to 35.
pub spec fn digit_of(char: Char) -> Int? {
  code = Int(char)
  if 0x61 <= code <= 0x7a { code - 0x61 } else if 0x30 <= code <= 0x39 { code - 22 } else { none }
}

// Section 3.3: the value of the number whose digits go on from `at`, and where it ends.
pub spec fn number_at(input: [Char], at: Int, k: Int, bias: Int) -> (Int, Int)? {
  decreases input.size - at
  claim if result is some((value, end)) { value >= 0 and at < end <= input.size }

  digit = try digit_of(try input.get(at))
  threshold = if k <= bias { 1 } else if k >= bias + 26 { 26 } else { k - bias }
  if digit < threshold { return (digit, at + 1) }
  (rest, end) = try number_at(input, at + 1, k + 36, bias)
  (digit + (36 - threshold) * rest, end)
}

// Section 6.1, from its loop on.
pub spec fn bias_for(delta: Int) -> Int {
  decreases delta

  if delta <= 0 { return 0 }
  if delta > 455 { 36 + bias_for(delta / 35) } else { 36 * delta / (delta + 38) }
}

// Section 6.1.
pub spec fn adapted(delta: Int, count: Int, is_first: Bool) -> Int {
  if count <= 0 { return 0 }
  scaled = if is_first { delta / 700 } else { delta / 2 }
  bias_for(scaled + scaled / count)
}

// Section 6.2: what the main loop makes of `output`, if it goes on from `at`.
pub spec fn inserted(input: [Char], at: Int, output: [Char], n: Int, i: Int, bias: Int) -> [Char]? {
  decreases input.size - at

  if at >= input.size { return output }
  (delta, end) = try number_at(input, at, 36, bias)
  count = output.size + 1
  (code, place) = (n + (i + delta) / count, (i + delta) % count)
  if place < 0 or not (0 <= code <= 0xd7ff or 0xe000 <= code <= 0x10ffff) { return none }

  longer = output[..place] + [Char(u32(code))] + output[place..]
  inserted(input, end, longer, code, place + 1, adapted(delta, count, i == 0))
}

// Section 6.2. This is none if the input isn't valid.
pub spec fn meaning(input: [Char]) -> [Char]? {
  if input.find_last_where(char => char == '-') is some(delimiter) and delimiter > 0 {
    inserted(input, delimiter + 1, input[..delimiter], 128, 0, 72)
  } else {
    inserted(input, 0, [], 128, 0, 72)
  }
}
