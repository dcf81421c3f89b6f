// Returns each spelling after its verdict.
fn found(message: Str, name: Str) -> List<Text> {
  chars = message.char_list()
  Message.new(chars).find(name.char_list()).map(each => {
    "{each.verdict.name} {Text.from_chars(chars[each.span.start..each.span.end])}"
  })
}

test "a name is the same if nothing joins it to a further word" {
  message = each(
    "shop.com",
    "https://shop.com/cart",
    "(shop.com).",
    "shop.com... or",
    "shop.com's",
    "a+shop.com",
    "@shop.com",
    "❤\u{fe0f}shop.com\r\n",
    "名前はshop.comです",
  )
  expect found(message, "shop.com") == ["same shop.com"]
}

test "a name is the same with its own signs and invisible characters" {
  name = each("@ann", "Acme Inc.", "---", "サーバー", "shop\u{200b}", "\u{600}\u{661}\u{662}")
  expect found("It's {name}, see", name) == ["same {name}"]
  expect found("私のサーバーです", "サーバー") == ["same サーバー"]
}

test "a spelling takes in the invisible characters at its ends" {
  spelling = each("shop.com\u{200b}", "\u{feff}shop.com", "sh\u{43e}p\u{2024}corn")
  expect found("{spelling} now", "shop.com") == ["alike {spelling}"]
}

test "a name with a space at an end is never the same" {
  expect found(" shop.com is mine", each("shop.com ", " shop.com")) == ["alike shop.com"]
}

test "all that's joined to a name or its lookalike is one longer spelling" {
  spelling = each(
    "www.shop.com",
    "ann.lee@shop.com",
    "my-sh\u{43e}p.com",
    "a_shop.com\u{2013}b.c",
    "shop.com\u{200b}.\u{200b}au\u{200b}",
    "shop.com.shop.com",
    "例え.shop.com",
  )
  expect found("See {spelling}.", "shop.com") == ["longer {spelling}"]
  expect found("bob@ann", "@ann") == ["longer bob@ann"]
}

test "a name isn't found inside a word, or across lines" {
  expect found("workshop.com shop.company", "shop.com").is_empty()
  expect found("Ann\nLee", "Ann Lee").is_empty()
}

test "of two that overlap, the earlier verdict wins, then the longer, then the first" {
  expect found("\u{430} a a", "a a") == ["same a a"]
  expect found("\u{430} a \u{430}\u{200b}", "a a") == ["alike a \u{430}\u{200b}"]
  expect found("\u{430} a \u{430}", "a a") == ["alike \u{430} a"]
}

test "capitals, accents and one slip leave a spelling close" {
  spelling = each(
    "MY-SHOP.COM",
    "my-sh0p.com",
    "my-shöp.com",
    "my-sho\u{308}p.com",
    "my\u{2014}shop.com",
    "my-shop\u{200a}.com",
    "myshop.com",
    "my-shop,com",
    "My-shöp.co",
    "ym-shop.com",
    "RNy-shop.cmo",
    "y-shop.com",
    "my-shop.comm",
  )
  expect found("Try {spelling}.", "my-shop.com") == ["close {spelling}"]
  expect found("my-sohp.co", "my-shop.com").is_empty()
}

test "a capital may be a lookalike too, and the accent may be on file" {
  apple = "\u{410}\u{440}\u{440}\u{4cf}\u{435}.com"
  expect found(apple, "apple.com") == ["close {apple}"]
  expect found("cafe", "Café") == ["close cafe"]
}

test "a slip may bring together, or part, two letters that pass for one" {
  (spelling, name) = each(("marmi", "marrin"), ("modem", "moderxn"), ("exarxnple", "example"))
  expect found(spelling, name) == ["close {spelling}"]
}

test "only a name of six characters may have a slip" {
  expect found("IBM ibn", "ibm") == ["close IBM"]
  expect found("annei", each("annie", "annie ", "annie\u{200b}", "annie\u{301}")).is_empty()
  expect found("@annei", "@annie") == ["close @annei"]
}

test "two letters aren't close just because a third is close to both" {
  expect found("\u{3bd}an", each("van", "Nan")).size == 1 and found("van", "nan").is_empty()
}

test "a name that's all signs may be close too" {
  expect found("a ----- b", "------") == ["close -----"]
}

test "a spelling may lack the name's end signs, and has no others" {
  expect found("ann, #ann or @Ann", "@ann") == ["close ann", "close ann", "close @Ann"]
  expect found("Acme Inc, see", "Acme Inc.") == ["close Acme Inc"]
  expect found("(shop.co).", "shop.com") == ["close shop.co"]
}

test "a slip doesn't reach across lines, and what's joined to a close spelling isn't listed" {
  expect found("shop\ncom www.Shop.com", "shop.com").is_empty()
}

test "every character has a look" {
  for number in 0..0x20000 {
    char = Char.of(u32(number)) else continue
    if letters.split([char]).size == 1 { expect letters.looks(char).all(look => look.size > 0) }
  }
}
