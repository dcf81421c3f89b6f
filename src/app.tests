// Compares the App with a slow model, in which each character carries its own line and column.
import ./helpers { clean_some, sample }
import ./lines { Position }

// `positions` has one more than `chars`, for the end of the text. `sent` is the text uncleaned.
data Tagged { chars: List<Char>, positions: List<Position>, sent: List<Char> }

fn Tagged.new(chars: [Char]) -> Tagged {
  var positions: List<Position> = [Position { line: 1, column: 1 }]
  for at, char in chars {
    Position { line, column } = positions[at]
    positions.push(
      if char == '\n' {
        Position { line: line + 1, column: 1 }
      } else {
        Position { line, column: column + 1 }
      }
    )
  }

  Tagged { chars: copy chars, positions, sent: copy chars }
}

// What's put in has the position of what it replaced, or else of the next character.
fn Tagged.cleaned(self, changes: [cleaning.Change]) -> Tagged {
  var after = copy self
  for change in reverse changes {
    Span { start, end } = change.span
    replaced = @positions[start..max(end, start + 1)]
    put_in = List.filled_by(change.replacement.size, at => replaced[min(at, replaced.size - 1)])
    after.chars.replace_range(start, end, change.replacement)
    after.positions.replace_range(start, end, put_in)
  }

  after
}

fn Tagged.edited(self, span: Span, typed: [Char]) -> Tagged {
  chars = @chars[..span.start] + typed + @chars[span.end..]
  if chars == @chars { self } else { Tagged.new(chars) }
}

type Model { now: Tagged, past: List<Tagged> = [], future: List<Tagged> = [] }

fn Model.advance(edit self, take next: Tagged) {
  @past.push(replace(edit @now, next))
  @future.clear()
}

// Cleaning makes these shorter, longer, or just as long, and some of them into line breaks.
const pieces = [
  "a",
  " ",
  "\n",
  "\u{200b}",
  "\u{200b}\u{200b}",
  "\u{2028}",
  "\r",
  "\u{a0}",
  "p\u{430}y",
  "o\u{fb03}ce",
  " rnail ",
  " modem ",
  " vvv ",
  " wv ",
]

type Choices = List<u8> where it.size <= 16

// `retype` puts back the very same characters.
type Action =
  | clean(unticked: u8)
  | clean_all(unticked: u8)
  | paste(u8)
  | type_word
  | retype
  | undo
  | redo

// She selects `size` characters from `start`, and then acts.
data Step { start: u8, size: u8, action: Action }
type Steps = List<Step> where it.size <= 12

fn App.select_for(edit self, step: Step) -> Span {
  @move(:text_start, selects: false)
  for _ in 0..step.start % 32 { @move(:right, selects: false) }
  for _ in 0..step.size % 8 + 1 { @move(:right, selects: true) }
  if step.action is :clean_all(_) { @select_all() }
  @texts.pane(@focus).document.selection()
}

fn follow(edit app: App, edit model: Model, step: Step) {
  span = app.select_for(step)
  match step.action {
    :clean(unticked) | :clean_all(unticked) => {
      if span.is_empty() { return }

      made = clean_some(edit app, unticked)
      if not made.is_empty() { model.advance(model.now.cleaned(made)) }
    }
    :paste(choice) => {
      pasted = sample([choice], pieces).char_list()
      app.change(:insert(pasted))
      model.advance(model.now.edited(span, pasted))
    }
    :type_word => {
      for char in "an".chars { app.change(:type_char(char)) }
      model.advance(Tagged.new(model.now.edited(span, ['a', 'n']).chars))
    }
    :retype => if not span.is_empty() {
      app.change(:insert(copy model.now.chars[span.start..span.end]))
      model.advance(model.now)
    }
    :undo => {
      app.change(:undo)
      if model.past.pop() is some(past) { model.future.push(replace(edit model.now, past)) }
    }
    :redo => {
      app.change(:redo)
      if model.future.pop() is some(future) { model.past.push(replace(edit model.now, future)) }
    }
  }
}

fn App.tagged(self) -> Tagged {
  chars = @texts.pane(@focus).document.chars
  positions = List.filled_by(chars.size + 1, at => @texts.position(Place {
    field: @focus,
    span: Span { start: at, end: at },
  }))

  Tagged { chars, positions, sent: @texts.pane(@focus).as_sent().chars }
}

test "however the message is cleaned, edited and undone, each character keeps its position" (
  message: Choices,
  steps: Steps,
) {
  var app = App.new(Texts.new(sample(message, pieces), "mail\nmodern\nvw"))
  var model = Model { now: Tagged.new(sample(message, pieces).char_list()) }
  for step in steps {
    follow(edit app, edit model, step)
    expect app.tagged() == model.now
  }
}

test "the account and the reply are counted as they stand" (text: Choices, unticked: u8) {
  var app = App.new(Texts.new("", sample(text, pieces), sample(text, pieces)))
  app.set_focus(each(Field.account, :reply))
  app.select_all()
  _ = clean_some(edit app, unticked)
  expect app.tagged() == Tagged.new(app.tagged().chars)
}
