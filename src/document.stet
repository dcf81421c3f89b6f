// Text that's being edited, with its caret, its selection and its undo history. It's a list of code
// points and not of graphemes, so the caret stops on each one, however invisible it is.
import ./original { Original, Shifts }

// The characters from `start` up to, but not including, `end`.
pub data Span { start: Size, end: Size } where start <= end

pub fn Span.size(self) -> Size { @end - @start }

pub fn Span.is_empty(self) -> Bool { @start == @end }

// One step of the history: putting `chars` in place of `span` reverses an edit. `original` goes
// with the text that this gives.
data Reversal { span: Span, chars: List<Char>, original: Original? }

// The text after one step of the history.
spec fn after_step(chars: [Char], step: Reversal) -> [Char] {
  if step.span.end > chars.size { return [] }
  chars[..step.span.start] + step.chars + chars[step.span.end..]
}

// The text after all of them, starting with the last.
spec fn rewound(chars: [Char], steps: [Reversal]) -> [Char] {
  decreases steps.size

  last = steps.last() else return chars
  rewound(after_step(chars, last), steps[..steps.size - 1])
}

pub type Document {
  pub readonly chars: List<Char>,
  pub readonly original: Original? = none,  // With none, the text is counted as it stands.
  pub readonly caret: Size = 0,
  anchor: Size = 0,  // The selection is between this and the caret.
  undos: List<Reversal> = [],
  redos: List<Reversal> = [],
  is_typing: Bool = false,  // Whether the next typed character joins the last undo step.
}
  claim @caret <= @chars.size and @anchor <= @chars.size
  claim if @is_typing { @anchor == @caret and @undos.last()?.span.end == @caret }

  // Whatever is done, undoing all of it gives the text back as it was opened.
  claim every method except [splice] { @as_opened() == (old self).as_opened() }

// The text once everything has been undone.
pub spec fn Document.as_opened(self) -> [Char] { rewound(@chars, @undos) }

// The text after one undo.
pub spec fn Document.undone(self) -> [Char] {
  step = @undos.last() else return @chars
  after_step(@chars, step)
}

// The original after one undo.
pub spec fn Document.undone_original(self) -> Original? {
  step = @undos.last() else return @original
  step.original
}

// The text in which lines and columns are counted, which is this one before it was cleaned.
pub spec fn Document.as_sent(self) -> [Char] {
  kept = @original else return @chars
  kept.as_sent()
}

// Where the character at `at` stands in that text.
pub spec fn Document.origin(self, at: Int) -> Int {
  kept = @original else return at
  kept.origin(at)
}

// Whether an edit by hand has left the right original. A text that has changed is counted as it
// stands, and one that hasn't as it was.
pub spec fn is_recounted(before: Document, after: Document) -> Bool {
  if after.chars == before.chars {
    after.original == before.original
  } else {
    after.original is none
  }
}

// Whether each character has the position of the one that it comes from, going by `shifts`.
pub spec fn is_shifted(before: Document, after: Document, shifts: Shifts) -> Bool {
  after.as_sent() == before.as_sent() and every at: Int {
    after.origin(at) == before.origin(original.before_shifts(shifts.list, at))
  }
}

pub fn Document.new(text: Str) -> Document {
  claim result.chars == text.char_list() and result.as_opened() == result.chars

  Document { chars: text.char_list() }
}

pub fn Document.text(self) -> Text { Text.from_chars(@chars) }

pub fn Document.trace_back(self, at: Size) -> Size {
  claim result == @origin(at)

  if @original is some(kept) { kept.trace_back(at) } else { at }
}

pub fn Document.selection(self) -> Span {
  Span { start: min(@caret, @anchor), end: max(@caret, @anchor) }
}

// Moves the caret. If `selects` is true, the selection grows or shrinks with it.
pub fn Document.move_to(edit self, at: Size, selects: Bool = false) {
  require at <= @chars.size
  claim @chars == old @chars and @caret == at

  @caret = at
  if not selects { @anchor = at }
  @is_typing = false
}

// Selects `span`, and leaves the caret on its first character.
pub fn Document.select(edit self, span: Span) {
  require span.end <= @chars.size
  claim @chars == old @chars and @selection() == span

  @move_to(span.end)
  @move_to(span.start, selects: true)
}

pub fn Document.step_left(edit self, selects: Bool = false) {
  claim @chars == old @chars and @caret == max(old @caret - 1, 0)

  @move_to(max(@caret - 1, 0), selects)
}

pub fn Document.step_right(edit self, selects: Bool = false) {
  claim @chars == old @chars and @caret == min(old @caret + 1, @chars.size)

  @move_to(min(@caret + 1, @chars.size), selects)
}

// Puts `chars` in place of `span`, and returns the step that reverses that.
fn Document.splice(edit self, span: Span, chars: [Char], take kept: Original?) -> Reversal {
  require span.end <= @chars.size

  removed = copy @chars[span.start..span.end]
  end = span.start + chars.size
  @chars.replace_range(span.start, span.end, copy chars)
  (@caret, @anchor, @is_typing) = (end, end, false)
  Reversal {
    span: Span { start: span.start, end },
    chars: removed,
    original: replace(edit @original, kept),
  }
}

// Puts `chars` in place of the selection, as one undo step.
pub fn Document.replace_selection(edit self, chars: [Char]) {
  spec span = old @selection()
  claim @chars == (old @chars)[..span.start] + chars + (old @chars)[span.end..]
  claim if @chars != old @chars {
    @undone() == old @chars and @undone_original() == old @original
  }

  claim is_recounted(old self, self)

  selection = @selection()
  if chars.is_empty() and selection.is_empty() { return }

  is_same = chars == @chars[selection.start..selection.end]
  reversal = @splice(selection, chars, if is_same { @original } else { none })
  @undos.push(reversal)
  @redos.clear()
}

// Like `replace_selection`, but every character keeps its position. `shifts` says what has moved.
pub fn Document.clean_selection(edit self, chars: [Char], shifts: Shifts) {
  spec span = old @selection()
  claim @chars == (old @chars)[..span.start] + chars + (old @chars)[span.end..]
  claim @undone() == old @chars and @undone_original() == old @original
  claim is_shifted(old self, self, shifts)

  var kept = @original else Original.new(@chars)
  kept.add_cleaning(shifts)
  reversal = @splice(@selection(), chars, kept)
  @undos.push(reversal)
  @redos.clear()
}

// Like `replace_selection`, but a word that's typed is undone as a whole.
pub fn Document.type_char(edit self, char: Char) {
  claim is_recounted(old self, self)

  if @is_typing {
    typed = @splice(@selection(), [char], none)
    word = @undos.pop() else panic("what's being typed has an undo step")
    @undos.push(Reversal { ..word, span: Span { start: word.span.start, end: typed.span.end } })
  } else {
    @replace_selection([char])
  }

  @is_typing = not char.is_space()
}

// Deletes the selection, or else the one character before the caret.
pub fn Document.delete_backward(edit self) {
  claim if @chars != old @chars {
    @undone() == old @chars and @undone_original() == old @original
  }

  claim is_recounted(old self, self)

  if @selection().is_empty() { @step_left(selects: true) }
  @replace_selection([])
}

// Deletes the selection, or else the one character at the caret.
pub fn Document.delete_forward(edit self) {
  claim if @chars != old @chars {
    @undone() == old @chars and @undone_original() == old @original
  }

  claim is_recounted(old self, self)

  if @selection().is_empty() { @step_right(selects: true) }
  @replace_selection([])
}

pub fn Document.undo(edit self) {
  claim @chars == (old self).undone() and @undos.size == max((old @undos).size - 1, 0)

  @is_typing = false
  step = @undos.pop() else return
  reversal = @splice(step.span, step.chars, step.original)
  @redos.push(reversal)
}

pub fn Document.redo(edit self) {
  step = @redos.pop() else return
  reversal = @splice(step.span, step.chars, step.original)
  @undos.push(reversal)
}
