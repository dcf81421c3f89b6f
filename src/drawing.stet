// Draws the texts, in the styles that make odd characters stand out.
import extra/tui { Frame, Run, Style }
import ./app { App }
import ./document { Span }
import ./field { Field }
import ./hidden
import ./layout
import ./oddities { Oddity }
import ./quotes { Quote }
import ./snapshot { Snapshot }
import ./texts { Place }

pub const muted = Style { dim: true }

// Each has an attribute beside its color, so that it stands out under NO_COLOR too.
pub const hidden_style = Style { color: :magenta, bold: true }
pub const stray_style = Style { color: :red, bold: true, underline: true }
pub const differing_style = Style { color: :yellow, underline: true }

// No screen has room for more of a name in a list, or on the status line.
pub const max_listed_chars = 500

fn style_of(char: Char, oddity: Oddity?, differs: Bool) -> Style {
  match oddity {
    some(:hidden(_) | :padding) => hidden_style
    some(:stray(_) | :imitation) => stray_style
    none if differs => differing_style
    none => if hidden.is_hidden(char) { muted } else { Style {} }
  }
}

pub fn shortened(span: Span) -> Span {
  Span { ..span, end: min(span.end, span.start + max_listed_chars) }
}

const no_selection = Span { start: 0, end: 0 }

// Returns a run for each character of a place, with those in `selection` in reverse video.
pub fn runs(app: App, place: Place, selection: Span = no_selection) -> List<Run> {
  text = app.texts.pane(place.field).snapshot.value
  styled_runs(text, place.span, selection, at => {
    oddity = if app.report.blame.is_right((place.field, at)) { none } else { text.oddities[at] }
    style_of(text.chars[at], oddity, app.report.blame.differs_at((place.field, at)))
  })
}

// Like `runs`, for a name in a list that isn't about the findings.
pub fn listed(quote: Quote) -> List<Run> {
  styled_runs(quote.text.value, shortened(quote.span), no_selection, at => {
    style_of(quote.text.chars[at], quote.text.oddities[at], differs: false)
  })
}

fn styled_runs(
  whole: Snapshot,
  span: Span,
  selection: Span,
  style_at: fn(Size) -> Style,
) -> List<Run> {
  chars = whole.chars
  var drawn = List<Run>()
  for at in span.start..span.end {
    is_padding = chars[at] == ' ' and whole.oddities[at] == :padding
    text = if is_padding { layout.space_dot } else { layout.glyph(chars, at) }
    style = style_at(at)
    is_selected = selection.start <= at < selection.end

    // A mark or a tone that takes no room has to be drawn with what it's on, in one style for both.
    if layout.width(chars, at) > 0 or drawn.is_empty() {
      drawn.push(Run { text, style: Style { ..style, reverse: is_selected } })
    } else if not text.is_empty() {
      edit cell = drawn[drawn.size - 1]
      cell.text.add(text)
      is_plain = Style { ..cell.style, reverse: false } == Style {}
      cell.style = Style {
        ..(if is_plain { style } else { cell.style }),
        reverse: cell.style.reverse or is_selected,
      }
    }
  }

  drawn
}

pub fn draw_pane(edit frame: Frame, app: App, field: Field) {
  pane = app.texts.pane(field)
  if pane.document.chars.is_empty() { frame.put(0, 0, field.placeholder, muted) }

  for y, span in pane.rows[pane.top_row..].first_items(frame.rows) {
    frame.put_row(0, y, runs(app, Place { field, span }, pane.document.selection()))
  }

  if app.focus == field {
    frame.cursor = (pane.caret_column(), pane.caret_row() - pane.top_row)
  }
}
