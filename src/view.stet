// What the screen shows, and what each command key does.
import extra/term_ui as ui
import extra/tui { Frame, Style }
import ./app { App }
import ./field { Field }
import ./hidden
import ./keys
import ./layout
import ./naming

const muted = Style { dim: true }
const focused_border = Style { color: :cyan, bold: true }

// Each has an attribute beside its color, so that it stands out under NO_COLOR too.
const hidden_style = Style { color: :magenta, bold: true }
const stray_style = Style { color: :red, bold: true, underline: true }

// The Account box grows with its text up to this height, and then scrolls.
const max_account_rows = 3

// This runs again after every key, so it changes the text only inside a handler.
pub fn show(edit app: App) {
  editor(edit app, :message, :fill)
  editor(edit app, :account, :fixed(min(app.texts.pane(:account).rows.size, max_account_rows) + 2))
  editor(edit app, :reply, :fill)
  ui.label(caret_status(app))

  ui.intercept_keys(event => keys.handle(edit app, event))
  if ui.is_pressed(:char('q'), mods: :ctrl, help: "quit") { ui.quit() }
  ui.key_help()
}

// Says where the caret is, and what's under it.
fn caret_status(app: App) -> Text {
  pane = app.texts.pane(app.focus)
  position = pane.lines.position(pane.document.caret)
  place = "Line {position.line}, column {position.column}"
  char = pane.document.chars.get(pane.document.caret) else return "{place}: end of the text"
  "{place}: {hidden.code(char)} {naming.describe(char)}"
}

fn editor(edit app: App, field: Field, height: ui.Length) {
  border = if app.focus == field { focused_border } else { Style {} }
  ui.panel(field.title, height: height, border_style: border, () => {
    ui.with_size((columns, rows) => {
      app.fit(field, columns, rows)
      ui.canvas((edit frame) => draw_text(edit frame, app, field))
    })
  })
}

fn style_at(app: App, field: Field, at: Size) -> Style {
  pane = app.texts.pane(field)
  match pane.oddities[at] {
    some(:hidden(_)) => hidden_style
    some(:stray(_) | :imitation) => stray_style
    none => if hidden.is_hidden(pane.document.chars[at]) { muted } else { Style {} }
  }
}

fn draw_text(edit frame: Frame, app: App, field: Field) {
  pane = app.texts.pane(field)
  chars = pane.document.chars
  selection = pane.document.selection()
  if chars.is_empty() { frame.put(0, 0, field.placeholder, muted) }

  for y, row in pane.rows[pane.top_row..].first_items(frame.rows) {
    var x = 0, at = row.start
    while at < row.end {
      // A mark that takes no room has to be drawn together with its letter.
      var cell = layout.glyph(chars, at), end = at + 1
      while end < row.end and layout.width(chars, end) == 0 {
        cell.add(layout.glyph(chars, end))
        end += 1
      }

      is_selected = app.focus == field and selection.start <= at < selection.end
      frame.put(x, y, cell, Style { ..style_at(app, field, at), reverse: is_selected })
      x += layout.width(chars, at)
      at = end
    }
  }

  if app.focus == field {
    frame.cursor = (pane.caret_column(), pane.caret_row() - pane.top_row)
  }
}
