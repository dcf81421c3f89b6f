import ./texts { Texts }

// Returns the first row of the Message box, as it's drawn.
fn first_row(message: Str) -> Text {
  var app = App.new(Texts.new(message)), frame = Frame.new((80, 1))
  draw_pane(edit frame, app, :message)
  frame.text().trim()
}

test "a mark that would vanish into its letter is drawn by itself" {
  expect first_row("ก\u{e34}\u{e48}") == "ก\u{e34}\u{e48}"
  expect first_row("ก\u{e48}\u{e48}") == "ก\u{e48}◌\u{e48}"
  expect first_row("ก\u{e48}\u{e34}\u{e48}") == "ก\u{e48}\u{e34}◌\u{e48}"
  expect first_row("ⴱ\u{2d7f}") == "ⴱ◌\u{2d7f}"
}

test "no mark is dropped, however many a letter has" {
  marks = List.filled_by(24, at => Char.of(u32(0x591 + at)) else panic("it's a Hebrew accent"))
  message = "א{Text.from_chars(marks)}"
  expect first_row(message).replace("◌", "") == message
}

test "a symbol that's drawn as nothing is a hidden character" {
  expect first_row("a\u{1d159}\u{13441}b") == "a‹U+1D159›‹U+13441›b"
}
