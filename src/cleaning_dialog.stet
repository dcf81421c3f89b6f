// The dialog in which the agent chooses what cleaning will change.
import extra/term_ui as ui
import ./app { App }
import ./cleaning { Change }
import ./hidden
import ./naming
import ./texts { Place }

// More changes than this scroll.
const max_rows = 12

fn codes(chars: [Char]) -> Text { chars.map(hidden.code).join(" ") }

fn names(chars: [Char]) -> Text { chars.map(naming.describe).join(" + ") }

// The codes come first, since a narrow screen cuts off the end of the row.
fn change_row(app: App, selection: Place, change: Change) -> Text {
  place = Place { ..selection, span: change.span }
  position = app.texts.position(place)
  (before, after) = (app.texts.chars(place), change.replacement[..])
  action: Text = if after.is_empty() {
    "remove {codes(before)} {names(before)}"
  } else {
    "{codes(before)} → {codes(after)}: {names(before)} → {names(after)}"
  }

  "[{if change.is_chosen { "x" } else { " " }}] {position.line}:{position.column} {action}"
}

fn show_refusal(edit app: App, reason: Str) {
  ui.dialog("refusal", "Nothing to clean (Enter or Escape closes this)", width: :fixed(60), () => {
    ui.text(reason)
    if ui.is_pressed(:enter) { app.close_refusal() }
  })
}

pub fn show(edit app: App) {
  if app.refusal() is some(reason) { return show_refusal(edit app, reason) }

  count = app.proposal()?.changes.size else return
  ui.dialog("clean", "Clean the selection? (Escape cancels)", width: :percent(96), () => {
    height: ui.Length = :fixed(min(count, max_rows))
    app.highlighted = ui.list("changes", count, app.highlighted, height: height, at => {
      if app.proposal() is some(proposal) {
        ui.label(change_row(app, proposal.selection, proposal.changes[at]))
      }
    })

    ui.separator()

    if ui.is_pressed(:char(' '), help: "tick") { app.toggle_tick() }
    if ui.is_pressed(:char('a'), help: "all") { app.tick_all(true) }
    if ui.is_pressed(:char('n'), help: "none") { app.tick_all(false) }
    if ui.is_pressed(:enter, help: "make the ticked changes") { app.confirm_cleaning() }
    ui.key_help()
  })
}
