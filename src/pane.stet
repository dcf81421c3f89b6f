// A document in a box on the screen: its rows, how far it's scrolled, and what editing keys do.
import ./document { Document, Span }
import ./encoded_name_rules
import ./encoded_names { EncodedName, Run }
import ./layout
import ./lines { Position }
import ./oddities
import ./original { Shifts }
import ./snapshot { Snapshot }

pub type Motion =
  | left
  | right
  | word_left
  | word_right
  | up
  | down
  | page_up
  | page_down
  | row_start
  | row_end
  | text_start
  | text_end

pub type Edit =
  | type_char(Char)
  | insert(List<Char>)
  | clean(List<Char>, Shifts)
  | backspace
  | delete
  | undo
  | redo

pub type Pane {
  pub readonly document: Document,
  pub readonly holds_names: Bool,  // Whether each line is a name, as on the account.
  pub readonly snapshot: Frozen<Snapshot>,  // The text as it stands.
  run: Run,  // The one at the caret. It's kept, since it may be as long as the text.
  pub readonly rows: List<Span>,
  pub readonly top_row: Int = 0,
  columns: Int = default_columns,
  height: Int = 1,
  goal_column: Int? = none,  // Where Up and Down aim, so that a short row doesn't lose the column.
}
  // No edit leaves the positions, the oddities or the name at the caret out of date.
  claim @snapshot.chars == @document.chars
  claim @snapshot.oddities == oddities.find_in(@document.chars, @holds_names)
  claim @run.is_true_of(@document.chars) and @run.span.start <= @document.caret <= @run.span.end
  claim every method { @document.as_opened() == (old @document).as_opened() }

// The width until the pane is first drawn.
const default_columns = 80

pub fn Pane.new(text: Str, holds_names: Bool = false) -> Pane {
  document = Document.new(text)
  rows = layout.wrap(document.chars, default_columns)
  Pane {
    holds_names,
    snapshot: Snapshot.of(document.chars, holds_names),
    run: Run.around(document.chars, document.caret),
    rows,
    document,
  }
}

// Wraps the text for a box of this size, and scrolls to the caret.
pub fn Pane.fit(edit self, columns: Size, height: Size) {
  claim @document == old @document

  // One column is kept free for a caret at the end of a full row.
  if columns - 1 != @columns {
    @columns = columns - 1
    @rows = layout.wrap(@document.chars, @columns)
  }

  @height = max(height, 1)
  row = @caret_row()
  @top_row = min(@top_row, max(@rows.size - @height, 0)).clamp(row - @height + 1, row)
}

// Returns the text as it was before any cleaning since the last other edit.
pub fn Pane.as_sent(self) -> Frozen<Snapshot> {
  claim result.chars == @document.as_sent()
  claim if not @holds_names {
    result.oddities == oddities.find_in(result.chars, @holds_names)
  }

  if @document.original is some(kept) { kept.sent } else { @snapshot }
}

// Returns the line and column that are given for the character at `at`.
pub fn Pane.position(self, at: Size) -> Position {
  claim result.line == lines.line_of(@document.as_sent(), @document.origin(at))
  claim result.column == lines.column_of(@document.as_sent(), @document.origin(at))

  @as_sent().lines.position(@document.trace_back(at))
}

// Returns the encoded name that the caret is in, or just after.
pub fn Pane.encoded_name(self) -> EncodedName? {
  spec chars = @document.chars
  claim if result is some(name) {
    name.is_true_of(chars, @run.span) and name.span.start <= @document.caret <= name.span.end
  }

  // None is missed.
  claim every run: Span, span: Span {
    if encoded_name_rules.is_name(chars, run, span) and span.start <= @document.caret <= span.end {
      result?.span == span
    }
  }

  @run.name_at(@document.caret)
}

pub fn Pane.caret_row(self) -> Int {
  @rows.partition_point(row => row.start <= @document.caret) - 1
}

pub fn Pane.caret_column(self) -> Int {
  layout.span_width(@document.chars, Span {
    start: @rows[@caret_row()].start,
    end: layout.cell_start(@document.chars, @document.caret),
  })
}

// Returns the last place where the caret is drawn on this row.
fn Pane.last_stop(self, row: Int) -> Size {
  if row == @rows.size - 1 { @rows[row].end } else { @rows[row].end - 1 }
}

// Returns the caret stop at `column` of `row`, or an end of the text if there's no such row.
fn Pane.stop_at(self, row: Int, column: Int) -> Size {
  if row < 0 { return 0 }
  if row >= @rows.size { return @document.chars.size }

  var used = 0
  for at in @rows[row].start..@last_stop(row) {
    used += layout.width(@document.chars, at)
    if used > column { return at }
  }

  @last_stop(row)
}

fn previous_word(chars: [Char], from: Size) -> Size {
  letter = chars[..from].find_last_where(char => not char.is_space()) else return 0
  space = chars[..letter].find_last_where(char => char.is_space()) else return 0
  space + 1
}

fn next_word(chars: [Char], from: Size) -> Size {
  var at = from
  while at < chars.size and not chars[at].is_space() { at += 1 }
  while at < chars.size and chars[at].is_space() { at += 1 }
  at
}

pub fn Pane.move(edit self, motion: Motion, selects: Bool) {
  claim @document.chars == old @document.chars
  claim if motion is :right {
    @document.caret == min(old @document.caret + 1, @document.chars.size)
  }

  claim if motion is :left { @document.caret == max(old @document.caret - 1, 0) }

  row = @caret_row()
  column = @goal_column else @caret_column()
  @goal_column = if motion is :up | :down | :page_up | :page_down { column } else { none }
  target = match motion {
    :left => max(@document.caret - 1, 0)
    :right => min(@document.caret + 1, @document.chars.size)
    :word_left => previous_word(@document.chars, @document.caret)
    :word_right => next_word(@document.chars, @document.caret)
    :up => @stop_at(row - 1, column)
    :down => @stop_at(row + 1, column)
    :page_up => @stop_at(row - @height, column)
    :page_down => @stop_at(row + @height, column)
    :row_start => @rows[row].start
    :row_end => @last_stop(row)
    :text_start => 0
    :text_end => @document.chars.size
  }

  @document.move_to(target, selects)
  @run.follow(@document.chars, @document.caret)
}

pub fn Pane.select(edit self, span: Span) {
  claim @document.chars == old @document.chars

  @document.select(span)
  @run.follow(@document.chars, @document.caret)
  @goal_column = none
}

// Adds `chars` at the caret. Whatever was selected stays in the text.
pub fn Pane.add(edit self, chars: [Char]) {
  spec before = old @document
  claim @document.chars == before.chars[..before.caret] + chars + before.chars[before.caret..]

  @document.move_to(@document.caret)
  @change(:insert(copy chars))
}

pub fn Pane.change(edit self, change: Edit) {
  spec before = old @document
  claim if change is :undo {
    @document.chars == before.undone() and @document.original == before.undone_original()
  }

  claim if change is :insert(_) | :clean(_, _) | :backspace | :delete
      and @document.chars != before.chars {
    @document.undone() == before.chars and @document.undone_original() == before.original
  }

  claim if change is :type_char(_) | :insert(_) | :backspace | :delete {
    document.is_recounted(before, @document)
  }

  claim if change is :clean(_, shifts) { document.is_shifted(before, @document, shifts) }

  match change {
    :type_char(char) => @document.type_char(char)
    :insert(chars) => @document.replace_selection(chars)
    :clean(chars, shifts) => @document.clean_selection(chars, shifts)
    :backspace => @document.delete_backward()
    :delete => @document.delete_forward()
    :undo => @document.undo()
    :redo => @document.redo()
  }

  @snapshot = Snapshot.of(@document.chars, @holds_names)
  @run = Run.around(@document.chars, @document.caret)
  @rows = layout.wrap(@document.chars, @columns)
  @goal_column = none
}
