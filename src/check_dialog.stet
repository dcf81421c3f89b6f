// The dialog that gives a verdict on every name on the account.
import extra/term_ui as ui
import extra/tui { Run }
import ./app { App }
import ./check { Check }
import ./drawing { muted }
import ./tick_list

// More lines than this scroll.
const max_lines = 16

table how_often(count: Size) -> Text {
  1    => "once"
  2    => "twice"
  else => "{count} times"
}

fn begins_name(check: Check, at: Size) -> Bool {
  at == 0 or check.rows.value[at - 1].name != check.rows.value[at].name
}

fn line_count(check: Check) -> Size {
  shown = min(check.ticks.size, max_lines)
  names = List.filled_by(shown, at => begins_name(check, at)).count(begins => begins)
  min(shown + names, max_lines)
}

// Draws a row, below its name if it's the first. The spelling comes last, since a narrow screen
// cuts off the end of the row.
fn show_row(app: App, at: Size) {
  check = app.check() else return
  row = check.rows.value[at]
  if begins_name(check, at) {
    ui.styled_text(drawing.listed(check.quote_name(row.name)), wraps: false)
  }

  spelling = row.spelling else return ui.label("      not in the message", style: muted)
  quote = check.quote_spelling(spelling)
  position = quote.position()
  mark = tick_list.mark(check.ticks[at])
  facts: Text =
    "{spelling.verdict.title}, at {position.line}:{position.column}, {how_often(row.count)}"
  ui.styled_text(
    [Run { text: "  {mark} {facts.pad_end(30)}  " }] + drawing.listed(quote),
    wraps: false,
  )
}

pub fn show(edit app: App) {
  (count, lines) = app.check().map(check => (check.ticks.size, line_count(check))) else return
  ui.dialog("check", "The names on the account (Escape closes this)", width: :percent(96), () => {
    if count == 0 {
      ui.text("There are no names on the account.")
      if ui.is_pressed(:enter) { app.close_dialogs() }
      return
    }

    if tick_list.show(edit app, count, lines, "add the ticked rows to the reply", show_row) {
      app.answer_check()
    }

    if ui.is_pressed(:char('k'), mods: :ctrl) { app.propose_cleaning() }
  })
}
