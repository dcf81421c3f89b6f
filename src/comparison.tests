import ./spellings { Message }

// Returns the kinds of difference, and then what each side has at each difference.
fn compared(spelling: Str, name: Str) -> Text {
  (own, other) = (spelling.char_list(), name.char_list())
  [found] = Message.new(own).find(other) else return "not found"
  if found.span.size() < own.size { return "only partly found" }

  comparison = compare(own, if found.verdict is :close { none } else { found.inner }, other)
  sides = comparison.differences.map(each => {
    mine = Text.from_chars(own[each.own.start..each.own.end])
    "{mine}/{Text.from_chars(other[each.other.start..each.other.end])}"
  })

  "{comparison.kinds.map(kind => kind.name).join(" ")}: {sides.join(" ")}"
}

test compared {
  "rn\u{430}il\u{200b}", "mail"       => "invisible lookalike: rn/m \u{430}/a \u{200b}/"
  "Ann\u{a0}Lee", " Ann Lee"          => "lookalike padding: /  \u{a0}/ "
  "a.shop.com", "shop.com"            => "extra: a/ ./"
  "a.a.b", "a.b"                      => "extra: a/ ./"
  "my-sh\u{43e}p.com", "shop.com"     => "lookalike extra: m/ y/ -/ \u{43e}/o"
  "shop.com.au", "shop.com "          => "padding extra: /  ./ a/ u/"
  "Example.com", "example.com"        => "capitals: E/e"
  "MaIl", "mail"                      => "capitals: M/m I/i"
  "RNail", "mail"                     => "lookalike capitals: RN/m"
  "sh0p", "shop"                      => "lookalike: 0/o"
  "\u{410}pp", "app"                  => "lookalike capitals: \u{410}/a"
  "\u{1d400}pp", "app"                => "lookalike capitals: \u{1d400}/a"
  "shöp", "shop"                      => "accents: ö/o"
  "sho\u{308}p", "shop"               => "accents: \u{308}/"
  "CAFE\u{301}", "CAFe\u{301}"        => "capitals: E/e"
  "Cafe\u{301}", "café"               => "lookalike capitals: C/c e\u{301}/é"
  "exmaple.com", "example.com"        => "slip: ma/am"
  "exMaple.com", "example.com"        => "capitals slip: M/a a/m"
  "Eexample.com", "example.com"       => "slip: E/"
  "shop,com", "shop.com"              => "slip: ,/."
  "Shöp.co", "shop.com "              => "capitals accents slip padding: S/s ö/o /m / "
  "hop.com\u{200b}", "shop.com"       => "invisible slip: /s \u{200b}/"
  "abc\u{200c}xdef", "abc\u{200c}def" => "slip: x/"
  "abcx\u{200c}def", "abc\u{200c}def" => "slip: x/"
  "modem", "moderxn"                  => "lookalike slip: m/rxn"
  "Ann", "@ann"                       => "capitals slip: /@ A/a"
}
