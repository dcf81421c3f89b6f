fn look_alike(a: Str, b: Str) -> Bool { appearance(a.char_list()) == appearance(b.char_list()) }

test "these look alike" {
  expect look_alike("p\u{430}ypal", "paypal")
  expect look_alike("\u{430}\u{440}\u{440}\u{4cf}\u{435}", "apple")
  expect look_alike("\u{391}", "\u{410}")  // Greek and Cyrillic, with no Latin at all
  expect look_alike("pay\u{200b}pal\u{feff}", "paypal")
  expect look_alike("Ann\u{a0}Lee", "Ann Lee")
  expect look_alike("cafe\u{301}", "caf\u{e9}")
  expect look_alike("Vi\u{ea}\u{323}t", "Vi\u{1ec7}t")
  expect look_alike("Zo\u{451}", "Zo\u{eb}")
  expect look_alike("o\u{fb03}ce \u{ff41}\u{1d41b}", "office ab")
  expect look_alike("my\u{2011}site\u{ff0e}com", "my-site.com")
  expect look_alike("paypa1 paypaI rnail B0B", "paypal paypal mail BOB")
}

test "these don't" {
  expect not look_alike("The", "the")
  expect not look_alike("cafe", "caf\u{e9}")
  expect not look_alike("m\u{b2}", "m2")
  expect not look_alike("a b", "ab")
}

expect in_alphabet('\u{430}', :latin) == "a" and in_alphabet('a', :cyrillic) == "\u{430}"
expect in_alphabet('\u{3bf}', :cyrillic) == "\u{43e}" and in_alphabet('\u{417}', :latin) == "3"
expect in_alphabet('\u{436}', :latin) is none and in_alphabet('f', :cyrillic) is none

test "every line of the table takes effect" {
  for char, entry in entries {
    expect look_alike("{char}", "{entry.passes_for}")
    expect not entries.has(entry.passes_for)
  }
}
