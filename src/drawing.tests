import ./texts { Texts }

// Returns the first row of the Message box, as it's drawn.
fn first_row(message: Str) -> Text {
  var app = App.new(Texts.new(message)), frame = Frame.new((80, 1))
  draw_pane(edit frame, app, :message)
  frame.text().trim()
}

test "a mark that would vanish into its letter is drawn by itself" {
  expect first_row("ก\u{e34}\u{e48}") == "ก\u{e34}\u{e48}"
  expect first_row("ก\u{e48}\u{e48}") == "ก\u{e48}◌\u{e48}"
  expect first_row("ก\u{e48}\u{e34}\u{e48}") == "ก\u{e48}\u{e34}◌\u{e48}"
  expect first_row("ⴱ\u{2d7f}") == "ⴱ◌\u{2d7f}"
}

test "no mark is dropped, however many a letter has" {
  marks = List.filled_by(24, at => Char.of(u32(0x591 + at)) else panic("it's a Hebrew accent"))
  message = "א{Text.from_chars(marks)}"
  expect first_row(message).replace("◌", "") == message
}

test "a symbol that's drawn as nothing is a hidden character" {
  expect first_row("a\u{1d159}\u{13441}b") == "a‹U+1D159›‹U+13441›b"
}

// Each row has two ways of writing one thing.
const cells: [[Str; 2]; 6] = [
  ["a", "\u{430}"],
  ["\u{e9}", "e\u{301}"],
  ["ก\u{e38}\u{e48}", "ก\u{e48}\u{e38}"],
  ["ב\u{5b8}\u{5bc}", "ב\u{5bc}\u{5b8}"],
  ["\u{958}", "क\u{93c}"],
  ["x", "x\u{200b}"],
]

type Cells = List<(u8, Bool)> where it.size <= 6

// Returns the style in which each character of the message's only line is drawn.
fn drawn_styles(app: App, selection: Span) -> List<Style> {
  chars = app.texts.message.document.chars
  place = Place { field: :message, span: Span { start: 0, end: chars.size } }
  var styles = List<Style>()
  for run in runs(app, place, selection) {
    var rest = run.text[..]
    while not rest.is_empty() {
      rest = rest[layout.glyph(chars, styles.size).size..]
      styles.push(run.style)
    }
  }

  styles
}

test "every character that differs or is selected is drawn so" (choices: Cells) {
  message = choices.map(((row, differs)) => cells[row % 6][if differs { 1 } else { 0 }]).join("")
  app = App.new(Texts.new(message, choices.map(((row, _)) => cells[row % 6][0]).join("")))
  unselected = drawn_styles(app, Span { start: 0, end: 0 })
  expect unselected.size == message.char_count()
  for at, style in unselected {
    if app.report.blame.differs_at((:message, at)) { expect style != Style {} }
    expect drawn_styles(app, Span { start: at, end: at + 1 })[at]
      == Style { ..style, reverse: true }
  }
}
