fn texts(text: Str, split: fn([Char]) -> List<Span>) -> List<Text> {
  chars = text.char_list()
  split(chars).map(span => Text.from_chars(chars[span.start..span.end]))
}

expect texts("Mail ann@my-shop.com, now.", words) == ["Mail", "ann", "my", "shop", "com", "now"]
expect texts("Mail ann@my-shop.com, now.", names) == ["Mail", "ann@my-shop.com", "now"]

expect texts("https://my\u{2013}shop\u{ff0e}com/a", names)
  == ["https", "my\u{2013}shop\u{ff0e}com", "a"]

expect texts("\u{feff}pay\u{ad}pal\u{200b} x", words) == ["\u{feff}pay\u{ad}pal\u{200b}", "x"]
expect texts("Ann\u{a0}Lee\r\n", words) == ["Ann", "Lee"]
expect texts("❤\u{fe0f}you", words) == ["you"]
expect texts("私はshop.comを使う", names) == ["私は", "shop.com", "を使う"]
expect texts("g\u{e50}\u{e50}gle", words) == ["g\u{e50}\u{e50}gle"]
