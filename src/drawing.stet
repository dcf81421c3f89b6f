// Draws the texts, in the styles that make odd characters stand out.
import extra/tui { Frame, Run, Style }
import ./app { App }
import ./document { Span }
import ./field { Field }
import ./hidden
import ./layout
import ./texts { Place }

pub const muted = Style { dim: true }

// Each has an attribute beside its color, so that it stands out under NO_COLOR too.
pub const hidden_style = Style { color: :magenta, bold: true }
pub const stray_style = Style { color: :red, bold: true, underline: true }
pub const differing_style = Style { color: :yellow, underline: true }

fn style_at(app: App, field: Field, at: Size) -> Style {
  pane = app.texts.pane(field)
  oddity = if app.report.clears((field, at)) { none } else { pane.oddities[at] }
  match oddity {
    some(:hidden(_) | :padding) => hidden_style
    some(:stray(_) | :imitation) => stray_style
    none if app.report.differs_at((field, at)) => differing_style
    none => if hidden.is_hidden(pane.document.chars[at]) { muted } else { Style {} }
  }
}

// Returns a run for each character of a place, with those in `selection` in reverse video.
pub fn runs(app: App, place: Place, selection: Span = Span { start: 0, end: 0 }) -> List<Run> {
  pane = app.texts.pane(place.field)
  chars = pane.document.chars
  var drawn = List<Run>()
  for at in place.span.start..place.span.end {
    is_padding = chars[at] == ' ' and pane.oddities[at] == :padding
    text = if is_padding { layout.space_dot } else { layout.glyph(chars, at) }
    style = style_at(app, place.field, at)
    is_selected = selection.start <= at < selection.end

    // A mark that takes no room has to be drawn together with its letter, in one style for both.
    if layout.width(chars, at) > 0 or drawn.is_empty() {
      drawn.push(Run { text, style: Style { ..style, reverse: is_selected } })
    } else if not text.is_empty() {
      edit cell = drawn[drawn.size - 1]
      cell.text.add(text)
      is_plain = Style { ..cell.style, reverse: false } == Style {}
      cell.style = Style {
        ..(if is_plain { style } else { cell.style }),
        reverse: cell.style.reverse or is_selected,
      }
    }
  }

  drawn
}

pub fn draw_pane(edit frame: Frame, app: App, field: Field) {
  pane = app.texts.pane(field)
  if pane.document.chars.is_empty() { frame.put(0, 0, field.placeholder, muted) }

  for y, span in pane.rows[pane.top_row..].first_items(frame.rows) {
    frame.put_row(0, y, runs(app, Place { field, span }, pane.document.selection()))
  }

  if app.focus == field {
    frame.cursor = (pane.caret_column(), pane.caret_row() - pane.top_row)
  }
}
