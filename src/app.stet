// The program's state and rules. This module knows nothing about keys or colors.
import ./document { Span }
import ./explanation
import ./field { Field }
import ./findings { Finding, Report }
import ./pane { Edit, Motion }
import ./texts { Texts, same_texts }

pub type App {
  pub readonly texts: Texts,
  pub readonly focus: Field = :message,
  pub readonly report: Report,
  pub readonly current: Size = 0,  // The position of the finding that the agent is looking at.
  pub notice: Text = "",           // What the last key did, if that isn't plain to see.
}

pub fn App.new(take texts: Texts) -> App { App { report: findings.inspect(texts), texts } }

pub fn App.fit(edit self, field: Field, columns: Size, height: Size) {
  claim same_texts(@texts, old @texts)

  @texts.pane(field).fit(columns, height)
}

pub fn App.set_focus(edit self, field: Field) {
  claim same_texts(@texts, old @texts)

  @focus = field
}

pub fn App.move(edit self, motion: Motion, selects: Bool) {
  claim same_texts(@texts, old @texts)

  @texts.pane(@focus).move(motion, selects)
  @follow_caret()
}

pub fn App.select_all(edit self) {
  claim same_texts(@texts, old @texts)

  edit focused = @texts.pane(@focus)
  focused.select(Span { start: 0, end: focused.document.chars.size })
}

pub fn App.change(edit self, change: Edit) {
  @texts.pane(@focus).change(change)
  if @focus != :reply {
    @report = findings.inspect(@texts)
    @current = 0
    @follow_caret()
  }
}

// Makes the finding at the caret the current one, if there is one.
fn App.follow_caret(edit self) {
  caret = @texts.pane(@focus).document.caret
  at_caret = @report.findings.find_where(finding => {
    finding.place.field == @focus and finding.place.span.start <= caret <= finding.place.span.end
  })

  if at_caret is some(found) { @current = found }
}

pub fn App.current_finding(self) -> Finding? { @report.findings.get(@current) }

// Selects the text of the current finding. If that's selected already, this first goes `steps`
// further in the list.
pub fn App.visit_finding(edit self, steps: Int) {
  claim same_texts(@texts, old @texts)

  finding = @current_finding() else {
    @notice = "There are no findings."
    return
  }

  if @texts.pane(finding.place.field).document.selection() == finding.place.span {
    @current = (@current + steps).floor_mod(@report.findings.size)
  }

  place = @report.findings[@current].place
  @focus = place.field
  @texts.pane(place.field).select(place.span)
}

// Returns the explanation that's on offer for the reply.
pub fn App.explanation(self) -> Text? { explanation.explain(@texts, try @current_finding()) }

// Whether `after` is `before` with something put in at `at`, and nothing taken out.
spec fn only_adds(before: [Char], after: [Char], at: Int) -> Bool {
  0 <= at <= before.size <= after.size
    and after[..at] == before[..at]
    and after[after.size - (before.size - at)..] == before[at..]
}

// Adds the explanation at the reply's caret, on lines of its own.
pub fn App.insert_explanation(edit self) {
  spec before = old @texts
  claim @texts.message == before.message and @texts.account == before.account
  claim only_adds(
    before.reply.document.chars, @texts.reply.document.chars, before.reply.document.caret,
  )

  text = @explanation() else {
    @notice = "There's nothing to explain."
    return
  }

  reply = @texts.reply.document
  starts_line = reply.chars.get(reply.caret - 1) is none | some('\n')
  lines = if starts_line { text } else { "\n{text}" }
  @texts.reply.add(lines.char_list())
  @focus = :reply
  @notice = "The explanation is in the reply."
}
