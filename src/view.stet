// What the screen shows, and what each command key does.
import extra/term_ui as ui
import extra/tui { Event, Run, Style }
import ./app { App, nothing_to_tell }
import ./check_dialog
import ./cleaning_dialog
import ./drawing { muted }
import ./field { Field }
import ./help
import ./hidden
import ./keys
import ./layout
import ./naming
import ./texts { Place }

const focused_border = Style { color: :cyan, bold: true }

// The Account box grows with its text up to this height, and then scrolls.
const max_account_rows = 3

// No screen has room for more of an explanation.
const max_preview_bytes = 20_000

// This runs again after every key, so it changes the text only inside a handler.
pub fn show(edit app: App) {
  ui.intercept_keys(event => {
    app.notice.clear()
    if app.has_dialog() { dismiss_dialog(edit app, event) } else { keys.handle(edit app, event) }
  })

  ui.row(height: :fill, () => {
    ui.column(width: :weighted(5), () => {
      account_rows = min(app.texts.account.rows.size, max_account_rows)
      editor(edit app, :message, :fill)
      editor(edit app, :account, :fixed(account_rows + 2))
      editor(edit app, :reply, :fill)
    })

    ui.column(width: :weighted(4), () => {
      findings_panel(app)
      explanation_panel(app)
    })
  })

  if app.notice.is_empty() {
    ui.label(caret_status(app) + name_status(app))
  } else {
    ui.label(app.notice, style: Style { bold: true })
  }

  commands(edit app)
  ui.key_help()
  check_dialog.show(edit app)
  cleaning_dialog.show(edit app)
  if app.dialog is some(:help) { help.show() }
}

// Ctrl-C and Ctrl-Z close a dialog too. If nothing took them, they would end or suspend the
// program.
fn dismiss_dialog(edit app: App, event: Event) -> Bool {
  if event is not :key(:escape | :function(1), _) | :key(:char('c' | 'z'), :ctrl) { return false }

  app.close_dialogs()
  true
}

fn commands(edit app: App) {
  if ui.is_pressed(:function(1), help: "help") { app.open_help() }
  if ui.is_pressed(:tab, help: "box") { app.set_focus(app.focus.step(1)) }
  if ui.is_pressed(:tab, mods: :shift) { app.set_focus(app.focus.step(-1)) }
  if ui.is_pressed(:char('n'), mods: :ctrl, help: "next") { app.visit_finding(1) }
  if ui.is_pressed(:char('p'), mods: :ctrl) { app.visit_finding(-1) }
  if ui.is_pressed(:char('k'), mods: :ctrl, help: "clean") { app.propose_cleaning() }
  if ui.is_pressed(:char('e'), mods: :ctrl, help: "explain") { app.insert_explanation() }
  if ui.is_pressed(:char('d'), mods: :ctrl) { app.insert_decoding() }
  if ui.is_pressed(:char('r'), mods: :ctrl, help: "check") { app.open_check() }
  if ui.is_pressed(:char('q'), mods: :ctrl, help: "quit") { ui.quit() }
}

// Says where the caret is, and what's under it.
fn caret_status(app: App) -> Text {
  pane = app.texts.pane(app.focus)
  position = pane.position(pane.document.caret)
  place = "Line {position.line}, column {position.column}"
  char = pane.document.chars.get(pane.document.caret) else return "{place}: end of the text"
  "{place}: {hidden.code(char)} {naming.describe(char)}"
}

// Says what the encoded name at the caret stands for. That may have hidden characters in it.
fn name_status(app: App) -> Text {
  name = app.encoded_name() else return ""
  decoded = name.decoded else return "; name can't be decoded"
  chars = decoded.value
  glyphs = List.filled_by(min(chars.size, drawing.max_listed_chars), at => layout.glyph(chars, at))
  "; stands for {glyphs.join("")}{if glyphs.size < chars.size { "…" } else { "" }}"
}

fn editor(edit app: App, field: Field, height: ui.Length) {
  border = if app.focus == field { focused_border } else { Style {} }
  ui.panel(field.title, height: height, border_style: border, () => {
    ui.with_size((columns, rows) => {
      app.fit(field, columns, rows)
      ui.canvas((edit frame) => drawing.draw_pane(edit frame, app, field))
    })
  })
}

fn findings_panel(app: App) {
  count = app.report.findings.size
  title: Text = if count == 0 { "Findings" } else { "Finding {app.current + 1} of {count}" }
  ui.panel(title, height: :weighted(2), () => {
    if count == 0 {
      return ui.text(
        "No hidden marks, mixed alphabets or lookalike words. Ctrl-R checks every name on the account.",
        style: muted,
      )
    }

    ui.scroll_list("findings", count, takes_focus: false, at => finding_rows(app, at))
    if ui.has_changed("current", title) { ui.scroll_to("findings", max(app.current - 1, 0)) }
  })
}

// Draws a finding, below a heading if it's the first of its group.
fn finding_rows(app: App, at: Size) {
  finding = app.report.findings[at]
  if at == 0 or app.report.findings[at - 1].twin != finding.twin {
    if finding.twin is some(twin) {
      place_row(app, "Looks like ", twin)
    } else {
      ui.label("Has odd characters")
    }
  }

  place_row(app, if at == app.current { "> " } else { "  " }, finding.place)
}

fn place_row(app: App, prefix: Str, place: Place) {
  position = app.texts.position(place)
  location: Text = if place.field is :account {
    "account"
  } else {
    "{position.line}:{position.column}"
  }

  var row: List<Run> = [Run { text: prefix }]
  row.append(drawing.runs(app, Place { ..place, span: drawing.shortened(place.span) }))
  row.push(Run { text: " ({location})", style: muted })
  ui.styled_text(row, wraps: false)
}

fn explanation_panel(app: App) {
  title = if app.cleaning_explanation is none {
    "Explanation"
  } else {
    "Explanation of what was cleaned"
  }

  ui.panel(title, height: :weighted(3), () => {
    match app.explanation() {
      :ready(text) => ui.text(text.first_bytes(max_preview_bytes).trim_end())
      :no_finding => {}
      :nothing_as_sent => ui.text(nothing_to_tell, style: muted)
    }
  })
}
