// Checks the decoder against known texts, and against the encoder of RFC 3492, section 6.3.

fn decoded_text(encoded: Str) -> Text? { Text.from_chars(try decode(encoded.char_list())) }

test "the RFC's samples are decoded" {
  (encoded, text) = each(
    ("egbpdaj6bu4bxfgehfvwxn", "ليهمابتكلموشعربي؟"),
    ("ihqwcrb4cv8a8dqg056pqjye", "他们为什么不说中文"),
    ("proprostnemluvesky-uyb24dma41a", "pročprostěnemluvíčesky"),
    ("b1abfaaepdrnnbgefbadotcwatmq2g4l", "почемужеонинеговорятпорусски"),
    ("3b-ww4c5e180e575a65lsy2b", "3年b組金八先生"),
    ("-with-super-monkeys-pc58ag80a8qai00g7n9n", "安室奈美恵-with-super-monkeys"),
  )
  expect decoded_text(encoded) == text
}

test "only the codes of characters are decoded, and a huge one doesn't wrap round" {
  expect decoded_text("a") == "\u{80}" and decoded_text("dn32g") == "\u{10ffff}"
  expect decoded_text("hb9b") == "\u{d7ff}" and decoded_text("0y0c") == "\u{e000}"

  // These are U+D800, U+DFFF and U+110000, and then ü plus 2^32 and plus 2^64.
  for encoded in ["ib9b", "zy0c", "en32g", "43902716a", "9s124498107776961m"] {
    expect decoded_text(encoded) is none
  }

  expect decoded_text("9".repeat(58) + "a") is none
}

expect decoded_text("mnchen-3y") is none
expect decoded_text("-ls8h") is none and decoded_text("--ls8h") == "-\u{fa94}"
expect decoded_text("") == "" and decoded_text("abc-") == "abc"

const alphabet: List<Char> = "abcdefghijklmnopqrstuvwxyz0123456789-".char_list()

fn written(number: Int, bias: Int) -> List<Char> {
  var digits = List<Char>(), left = number, k = 36
  loop {
    threshold = if k <= bias { 1 } else if k >= bias + 26 { 26 } else { k - bias }
    if left < threshold { return digits + [alphabet[left]] }
    digits.push(alphabet[threshold + (left - threshold) % (36 - threshold)])
    (left, k) = ((left - threshold) / (36 - threshold), k + 36)
  }
}

fn next_bias(delta: Int, count: Int, is_first: Bool) -> Int {
  var left = if is_first { delta / 700 } else { delta / 2 }, k = 0
  left += left / count
  while left > 455 { (left, k) = (left / 35, k + 36) }
  k + 36 * left / (left + 38)
}

fn encode(text: [Char]) -> List<Char> {
  var encoded = text.filter(char => Int(char) < 128)
  basic = encoded.size
  if basic > 0 { encoded.push('-') }

  var code = 128, delta = 0, bias = 72, handled = basic
  while text.map(char => Int(char)).filter(other => other >= code).min() is some(next) {
    delta += (next - code) * (handled + 1)
    for char in text {
      if Int(char) < next { delta += 1 }
      if Int(char) == next {
        encoded.append(written(delta, bias))
        (bias, delta) = (next_bias(delta, handled + 1, handled == basic), 0)
        handled += 1
      }
    }

    (code, delta) = (next + 1, delta + 1)
  }

  encoded
}

type Piece = ascii(u8) | near(u8) | far(Char)

test "whatever is encoded is decoded to the same text" (pieces: List<Piece>) {
  text: List<Char> = pieces.map(piece => match piece {
    :ascii(choice) => alphabet[choice % alphabet.size]
    :near(offset) => Char(0x400 + u32(offset))
    :far(char) => char
  })

  expect decode(encode(text)) == text
}

// Each prefix is tried, so this is bounded. The program decodes at most 59 characters at once.
type Choices = List<u8> where it.size <= 100

test "whatever is decoded is the text that has just that encoding" (choices: Choices) {
  encoded = choices.map(choice => alphabet[choice % alphabet.size])
  for end in 0..=encoded.size {
    if decode(encoded[..end]) is some(text) { expect encode(text) == encoded[..end] }
  }
}
