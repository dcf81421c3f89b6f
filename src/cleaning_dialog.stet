// The dialog in which the agent chooses what cleaning will change.
import extra/term_ui as ui
import ./app { App }
import ./hidden
import ./naming
import ./texts { Place }
import ./tick_list

// More changes than this scroll.
const max_rows = 12

fn codes(chars: [Char]) -> Text { chars.map(hidden.code).join(" ") }

fn names(chars: [Char]) -> Text { chars.map(naming.describe).join(" + ") }

// The codes come first, since a narrow screen cuts off the end of the row.
fn show_row(app: App, at: Size) {
  proposal = app.proposal() else return
  change = proposal.changes[at]
  place = Place { ..proposal.selection, span: change.span }
  position = app.texts.position(place)
  (before, after) = (app.texts.chars(place), change.replacement[..])
  action: Text = if after.is_empty() {
    "remove {codes(before)} {names(before)}"
  } else {
    "{codes(before)} → {codes(after)}: {names(before)} → {names(after)}"
  }

  ui.label("{tick_list.mark(change.is_chosen)} {position.line}:{position.column} {action}")
}

fn show_refusal(edit app: App, reason: Str) {
  ui.dialog("refusal", "Nothing to clean (Enter or Escape closes this)", width: :fixed(60), () => {
    ui.text(reason)
    if ui.is_pressed(:enter) { app.close_refusal() }
  })
}

pub fn show(edit app: App) {
  if app.refusal() is some(reason) { return show_refusal(edit app, reason) }

  count = app.proposal()?.changes.size else return
  ui.dialog("clean", "Clean the selection? (Escape cancels)", width: :percent(96), () => {
    if tick_list.show(edit app, count, min(count, max_rows), "make the ticked changes", show_row) {
      app.confirm_cleaning()
    }
  })
}
