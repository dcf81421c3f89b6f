// Returns each finding as its text, followed by its twin's if it has one.
fn found(message: Str, account: Str = "") -> List<Text> {
  texts = Texts.new(message, account)
  inspect(texts).findings.map(finding => {
    own = Text.from_chars(texts.chars(finding.place))
    if finding.twin is some(twin) { "{own} ~ {Text.from_chars(texts.chars(twin))}" } else { own }
  })
}

test "a name is compared with the account's, once, wherever it stands" {
  message =
    each("It's p\u{430}ypal.com.", "https://www.p\u{430}ypal.com/login", "me@p\u{430}ypal.com")
  expect found(message, "paypal.com") == ["p\u{430}ypal.com ~ paypal.com"]
}

test "a name of several words is compared as a whole" {
  expect found("I am Ann\u{a0}Lee", "Ann Lee") == ["Ann\u{a0}Lee ~ Ann Lee"]
}

test "spellings within the message are grouped under the plainest" {
  expect found("sh\u{43e}p, shop and shop\u{200b}") == ["sh\u{43e}p ~ shop", "shop\u{200b} ~ shop"]
  expect found("sh\u{43e}p.com or shop.org") == ["sh\u{43e}p ~ shop"]
}

test "a foreign word is listed only if it passes for another word that's there" {
  apple = "\u{430}\u{440}\u{440}\u{4cf}\u{435}"
  expect found("{apple}.com привет").is_empty()
  expect found("{apple}.com привет", "apple.com") == ["{apple}.com ~ apple.com"]
}

test "the fault may be on the account" {
  expect found("shop.com", "shop.com\u{200b}")
    == ["shop.com ~ shop.com\u{200b}", "shop.com\u{200b}"]
}

test "odd characters are listed without any twin" {
  expect found("p\u{430}y.com\u{a0}\u{a0}x \u{200b}")
    == ["p\u{430}y.com", "\u{a0}\u{a0}", "\u{200b}"]
  expect found("p\u{430}y", "p\u{430}y") == ["p\u{430}y", "p\u{430}y"]
}

test "ordinary text has no findings" {
  expect found("").is_empty()
  expect found("I ordered 1 item. The item is the one at shop.com.", "shop.com").is_empty()
}

const pieces = ["a", "\u{430}", "m", "rn", "\u{200b}", ".", "\u{2024}", " ", " ", "\u{a0}", "\n"]

fn sample(choices: [u8]) -> Text { choices.map(choice => pieces[choice % pieces.size]).join("") }

test "no pair of lookalike words and no odd character is missed" (
  message: List<u8>,
  account: List<u8>,
) {
  texts = Texts.new(sample(message), sample(account))
  findings = inspect(texts).findings
  for finding in findings {
    twin = finding.twin else continue
    (own, other) = (texts.chars(finding.place), texts.chars(twin))
    expect own != other and lookalikes.appearance(own) == lookalikes.appearance(other)
  }

  var all_words = List<Place>()
  for field in inspected {
    for span in words.words(texts.pane(field).document.chars) {
      all_words.push(Place { field, span })
    }

    for at, oddity in texts.pane(field).oddities {
      if oddity is not none {
        expect findings.any(finding => holds(finding.place, field, at))
      }
    }
  }

  grouped = findings.filter(finding => finding.twin is not none).map(finding => finding.place)
  for one in all_words {
    for other in all_words {
      (a, b) = (texts.chars(one), texts.chars(other))
      appearance = lookalikes.appearance(a)
      if a == b or appearance != lookalikes.appearance(b) or appearance.size < 2 { continue }
      expect grouped.any(
        place => holds(place, one.field, one.span.start)
          or holds(place, other.field, other.span.start)
      )
    }
  }
}

fn holds(place: Place, field: Field, at: Size) -> Bool {
  place.field == field and place.span.start <= at < place.span.end
}
