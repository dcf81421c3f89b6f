// What the screen shows, and what each key does.
import extra/term_ui as ui
import ./app { App }

// This runs again after every key, so it changes the text only inside a handler.
pub fn show(edit app: App) {
  ui.panel("Message", height: :fill, () => ui.text(app.message.text()))
  ui.on_event(event => {
    :key(:char(char), :plain) = event else return false
    app.message.type_char(char)
    true
  })

  if ui.is_pressed(:char('q'), mods: :ctrl, help: "quit") { ui.quit() }
  ui.key_help()
}
