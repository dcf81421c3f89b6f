// What a terminal sends for each key that the tests press.

pub const left = "\x1b[D"
pub const right = "\x1b[C"
pub const up = "\x1b[A"
pub const down = "\x1b[B"
pub const shift_left = "\x1b[1;2D"
pub const shift_right = "\x1b[1;2C"
pub const word_left = "\x1b[1;5D"
pub const word_right = "\x1b[1;5C"
pub const home = "\x1b[H"
pub const end = "\x1b[F"
pub const text_start = "\x1b[1;5H"
pub const text_end = "\x1b[1;5F"
pub const page_up = "\x1b[5~"
pub const page_down = "\x1b[6~"
pub const tab = "\t"
pub const shift_tab = "\x1b[Z"
pub const enter = "\r"
pub const backspace = "\x7f"
pub const delete = "\x1b[3~"
pub const escape = "\x1b"
pub const f1 = "\x1bOP"

// These are letters with Ctrl.
pub const select_all = "\x01"
pub const ctrl_c = "\x03"
pub const decode = "\x04"
pub const explain = "\x05"
pub const ctrl_h = "\x08"
pub const ctrl_j = "\n"
pub const clean = "\x0b"
pub const next = "\x0e"
pub const previous = "\x10"
pub const quit = "\x11"
pub const check = "\x12"
pub const save = "\x13"
pub const redo = "\x19"
pub const undo = "\x1a"

pub fn paste(text: Str) -> Text { "\x1b[200~{text}\x1b[201~" }
