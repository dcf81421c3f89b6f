// Draws the texts, in the styles that make odd characters stand out.
import extra/tui { Frame, Run, Style }
import ./app { App }
import ./document { Span }
import ./field { Field }
import ./hidden
import ./layout
import ./texts { Place }

pub const muted = Style { dim: true }

// Each has an attribute beside its color, so that it stands out under NO_COLOR too.
pub const hidden_style = Style { color: :magenta, bold: true }
pub const stray_style = Style { color: :red, bold: true, underline: true }
pub const differing_style = Style { color: :yellow, underline: true }

fn style_at(app: App, field: Field, at: Size) -> Style {
  pane = app.texts.pane(field)
  oddity = if app.report.clears((field, at)) { none } else { pane.oddities[at] }
  match oddity {
    some(:hidden(_)) => hidden_style
    some(:stray(_) | :imitation) => stray_style
    none if app.report.differs_at((field, at)) => differing_style
    none => if hidden.is_hidden(pane.document.chars[at]) { muted } else { Style {} }
  }
}

// Returns a run for each character of a place, with those in `selection` in reverse video.
pub fn runs(app: App, place: Place, selection: Span = Span { start: 0, end: 0 }) -> List<Run> {
  chars = app.texts.pane(place.field).document.chars
  var drawn = List<Run>()
  for at in place.span.start..place.span.end {
    text = layout.glyph(chars, at)

    // A mark that takes no room has to be drawn together with its letter.
    if layout.width(chars, at) == 0 and not drawn.is_empty() {
      drawn[drawn.size - 1].text.add(text)
    } else {
      is_selected = selection.start <= at < selection.end
      drawn.push(Run {
        text,
        style: Style { ..style_at(app, place.field, at), reverse: is_selected },
      })
    }
  }

  drawn
}

pub fn draw_pane(edit frame: Frame, app: App, field: Field) {
  pane = app.texts.pane(field)
  if pane.document.chars.is_empty() { frame.put(0, 0, field.placeholder, muted) }

  for y, span in pane.rows[pane.top_row..].first_items(frame.rows) {
    frame.put_row(0, y, runs(app, Place { field, span }, pane.document.selection()))
  }

  if app.focus == field {
    frame.cursor = (pane.caret_column(), pane.caret_row() - pane.top_row)
  }
}
