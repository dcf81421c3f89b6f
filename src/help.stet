// The dialog that lists the keys, and says what the colors mean.
import extra/term_ui as ui
import extra/tui { Run, Style }
import ./drawing

const keys: [(Str, Str); 13] = [
  ("Tab, Shift-Tab", "go between the message, account and reply"),
  ("Arrows, Home, End", "move, with Shift to select, Ctrl to go further"),
  ("Ctrl-A", "select everything in the box"),
  ("Ctrl-N, Ctrl-P", "select the next or the previous finding"),
  ("Ctrl-K", "clean the selection, after asking"),
  ("Ctrl-E", "add the explanation to the reply"),
  ("Ctrl-D", "add what an xn-- name stands for to the reply"),
  ("Ctrl-R", "check every name on the account, and answer"),
  ("Ctrl-Z, Ctrl-Y", "undo and redo in this box"),
  ("Ctrl-C", "copy the selection, or the whole box"),
  ("Ctrl-S", "save the reply"),
  ("Ctrl-Q", "quit, and save or print the reply"),
  ("F1", "show this help"),
]

const legend: [(Str, Style, Str); 4] = [
  ("‹ZWSP›", drawing.hidden_style, "a hidden character"),
  ("‹ZWJ›", drawing.muted, "a hidden character that belongs where it is"),
  ("\u{430}", drawing.stray_style, "from another alphabet, or imitating a character"),
  ("1", drawing.differing_style, "where two lookalike words differ"),
]

const first_column = 19

fn entry(term: Str, style: Style, meaning: Str) {
  padding = " ".repeat(first_column - term.char_count())
  ui.styled_text([Run { text: term, style }, Run { text: padding + meaning }], wraps: false)
}

pub fn show() {
  ui.dialog("help", "Help (Escape closes it)", width: :fixed(72), () => {
    for (key, action) in keys { entry(key, Style { bold: true }, action) }
    ui.separator()
    for (sample, style, meaning) in legend { entry(sample, style, meaning) }
  })
}
