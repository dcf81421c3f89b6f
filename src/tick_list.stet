// The list with ticks that both the cleaning and the check show, and the keys that work it.
import extra/term_ui as ui
import ./app { App }

pub fn mark(is_ticked: Bool) -> Str {
  if is_ticked { "[x]" } else { "[ ]" }
}

// Draws `count` rows in `lines` lines, above their keys. Returns true if Enter was pressed.
pub fn show(edit app: App, count: Size, lines: Size, enter_help: Str, row: fn(App, Size)) -> Bool {
  app.highlighted =
    ui.list("rows", count, app.highlighted, height: :fixed(lines), at => row(app, at))
  ui.separator()

  if ui.is_pressed(:char(' '), help: "tick") { app.toggle_tick() }
  if ui.is_pressed(:char('a'), help: "all") { app.tick_all(true) }
  if ui.is_pressed(:char('n'), help: "none") { app.tick_all(false) }
  is_answered = ui.is_pressed(:enter, help: enter_help)
  ui.key_help()
  is_answered
}
