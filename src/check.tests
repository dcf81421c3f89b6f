// Returns each row as its name, and then its tick, verdict, spelling, start and count.
fn listed(message: Str, account: Str) -> List<Text> {
  check = Check.new(Texts.new(message, account))
  List.filled_by(check.ticks.size, at => {
    row = check.rows.value[at]
    name = Text.from_chars(account.char_list()[row.name.start..row.name.end])
    Spelling { span, verdict, .. } = row.spelling else return "{name}: none"
    written = Text.from_chars(message.char_list()[span.start..span.end])
    tick = if check.ticks[at] { "x" } else { " " }
    "{name}: [{tick}] {verdict.name} {written} @{span.start} *{row.count}"
  })
}

test "each different spelling has one row, in order, and a name with none has one too" {
  expect listed("Try Example.com, exmaple.com or Example.com.", "example.com\npay.net") == [
    "example.com: [x] close Example.com @4 *2",
    "example.com: [x] close exmaple.com @17 *1",
    "pay.net: none",
  ]
}

test "only what looks alike or is close starts ticked" {
  expect listed("See https://shop.com/cart, www.shop.com and shop.com\u{200b} now", "shop.com") == [
    "shop.com: [ ] same shop.com @12 *1",
    "shop.com: [ ] longer www.shop.com @27 *1",
    "shop.com: [x] alike shop.com\u{200b} @44 *1",
  ]
}

test "a repeated name is listed once, and what's the same as one name isn't under another" {
  account = "shop.com\nshop.co\nshop.com"
  expect listed("shop.com", account) == ["shop.com: [ ] same shop.com @0 *1", "shop.co: none"]
  expect listed("Shop.com", account)
    == ["shop.com: [x] close Shop.com @0 *1", "shop.co: [x] close Shop.com @0 *1"]
}

test "nor is a spelling that such a one has won over" {
  expect listed("@ann", "@Ann\n@ann") == ["@Ann: none", "@ann: [ ] same @ann @0 *1"]
}

test "blank lines and line ends aren't names" {
  expect listed("", "\r\n \u{200b}\t\na\r\nb\u{2028}a\n") == ["a: none", "b: none"]
}

test "only a row that has a spelling can be ticked" {
  var check = Check.new(Texts.new("a", "a\nb"))
  for at in 0..3 { check.toggle(at) }
  expect check.ticks == [true, false]
  check.tick_all(false)
  expect check.ticks == [false, false]
  check.tick_all(true)
  expect check.ticks == [true, false]
}
