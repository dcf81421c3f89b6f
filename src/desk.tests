// The program on a screen of its own, for the tests that press keys. A Session runs the view with
// no terminal.
import extra/term_ui as ui
import extra/tui { Frame }
import ./app { App }
import ./explanation
import ./field { Field }
import ./texts { Texts }
import ./view

pub data Desk { app: App, session: ui.Session }

pub fn Desk.new(message: Str = "", account: Str = "") -> Desk {
  Desk { app: App.new(Texts.new(message, account)), session: ui.Session.new((100, 30)) }
}

// Types these keys, and returns the screen.
pub fn Desk.press(edit self, typed: Str) -> ignorable Frame {
  @session.send_keys(typed)
  edit app = @app
  @session.render((edit provider) => with ui.View = edit provider { view.show(edit app) })
}

pub fn Desk.text(self, field: Field) -> Text { @app.texts.pane(field).document.text() }

// Whether the explanation of any finding has these words.
pub fn Desk.cites(self, citation: Str) -> Bool {
  @app.report.findings.any(finding => explanation.explain(@app.texts, finding).contains(citation))
}

// Returns the lines of the open check, with each run of spaces as one.
pub fn dialog_lines(frame: Frame) -> List<Text> {
  rows = frame.text().lines().map(line => "{line}")
  top = rows.find_where(row => row.contains("The names on the account")) else panic("it isn't open")
  rows[top + 1..]
    .split_where(row => row.contains("──────────"))[0]
    .map(row => row.char_list()[3..97].map(char => "{char}").join("").words().list().join(" "))
}

// What the generated messages are made of.
pub const message_pieces = [
  "a",
  "\u{430}",
  "m",
  "rn",
  "\u{200b}",
  "\u{301}",
  "\u{94d}",
  "क",
  "語",
  ".",
  " ",
  "\u{a0}",
  "\n",
]
