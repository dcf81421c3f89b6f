// The program's state and rules. This module knows nothing about keys or colors.
import ./check { Check }
import ./cleaning { Change, Proposal }
import ./document { Document, Span }
import ./encoded_names { EncodedName }
import ./explanation
import ./field { Field }
import ./findings { Finding, Report }
import ./pane { Edit, Motion }
import ./texts { Place, Texts, same_texts }

pub const nothing_to_tell =
  "There's nothing to explain: as she sent it, this didn't differ and wasn't odd."

// What can be open over the texts. The only two that are ever open together are the check and a
// refusal on top of it.
pub type Dialog =
  | help
  | cleaning(Proposal)         // A cleaning that's waiting for the agent's answer.
  | refusal(Text)              // Why there's nothing to clean.
  | check(Check)               // The verdicts that she's reading.
  | refusal_over_check(Check)  // She has asked to clean while reading those.

// What Ctrl-E would add to the reply, or why there's nothing to add.
pub type Explanation =
  | ready(Text)
  | no_finding
  | nothing_as_sent  // As the customer sent it, the name didn't differ and wasn't odd.

fn Explanation.of(take text: Text) -> Explanation {
  claim if (old text).is_empty() { result is :nothing_as_sent } else { result == :ready(old text) }

  if text.is_empty() { :nothing_as_sent } else { :ready(text) }
}

pub type App {
  pub readonly texts: Texts,
  pub readonly focus: Field = :message,
  pub readonly report: Report,
  pub readonly current: Size = 0,  // The position of the finding that the agent is looking at.
  pub readonly dialog: Dialog? = none,  // While one is open, no key reaches the texts.
  pub highlighted: Size = 0,  // The position of the change or the verdict that she's looking at.

  // Cleaning makes findings go away, so their explanation is kept until she turns to something
  // else.
  pub readonly cleaning_explanation: Explanation? = none,
  pub notice: Text = "",  // What the last key did, if that isn't plain to see.
}
  // The findings are true of the texts as they stand.
  claim findings.all_have_reasons(@texts, @report.findings)
  claim findings.lists_oddities(@texts, @report.findings, :message)
  claim findings.lists_oddities(@texts, @report.findings, :account)

  // A space beside a name in the message isn't odd.
  claim not @texts.message.holds_names

  // Nothing changes a text without keeping the way back.
  claim every method {
    every field: Field {
      @texts.pane(field).document.as_opened() == (old @texts).pane(field).document.as_opened()
    }
  }

  // Only an edit or a cleaning has any bearing on the message's positions.
  claim every method except [change, confirm_cleaning] {
    @texts.message.document.original == (old @texts).message.document.original
  }

pub fn App.new(take texts: Texts) -> App {
  require not texts.message.holds_names

  App { report: findings.inspect(texts), texts }
}

pub fn App.has_dialog(self) -> Bool { @dialog is not none }

pub fn App.proposal(self) -> read Proposal? {
  some(:cleaning(proposal)) = @dialog else return none
  proposal
}

// Returns the check, even if it's under a refusal.
pub fn App.check(self) -> read Check? {
  some(:check(open) | :refusal_over_check(open)) = @dialog else return none
  open
}

pub fn App.refusal(self) -> Text? {
  match @dialog {
    some(:refusal(reason)) => reason
    some(:refusal_over_check(_)) => "Close the check first."
    else => none
  }
}

pub fn App.open_help(edit self) {
  claim identical(self, App { ..old self, dialog: :help })

  @dialog = :help
}

// Closes all that's open, and leaves any cleaning or check unanswered.
pub fn App.close_dialogs(edit self) {
  claim identical(self, App { ..old self, dialog: none })

  @dialog = none
}

// Closes a refusal, which brings back the check if that's under it.
pub fn App.close_refusal(edit self) {
  claim identical(self, App { ..old self, dialog: @dialog }) and @refusal() is none
  claim identical(@check(), (old self).check())

  if @dialog is some(:refusal(_)) { @dialog = none }
  if @dialog is some(:refusal_over_check(open)) { @dialog = :check(open) }
}

pub fn App.fit(edit self, field: Field, columns: Size, height: Size) {
  claim same_texts(@texts, old @texts)

  @texts.pane(field).fit(columns, height)
}

pub fn App.set_focus(edit self, field: Field) {
  claim same_texts(@texts, old @texts)

  @focus = field
}

// Whether the current finding has the character at the caret, if any finding does.
spec fn App.follows_caret(self) -> Bool {
  caret = @texts.pane(@focus).document.caret
  not findings.is_listed(@report.findings, @focus, caret)
    or (@report.findings.get(@current) is some(finding)
      and finding.place.field == @focus
      and finding.place.span.start <= caret < finding.place.span.end)
}

pub fn App.move(edit self, motion: Motion, selects: Bool) {
  spec before = (old @texts).pane(old @focus).document
  claim same_texts(@texts, old @texts) and @focus == old @focus
  claim @follows_caret()
  claim if motion is :left {
    @texts.pane(@focus).document.caret == max(before.caret - 1, 0)
  }

  claim if motion is :right {
    @texts.pane(@focus).document.caret == min(before.caret + 1, before.chars.size)
  }

  @texts.pane(@focus).move(motion, selects)
  @follow_caret()
}

pub fn App.select_all(edit self) {
  claim same_texts(@texts, old @texts)

  edit focused = @texts.pane(@focus)
  focused.select(Span { start: 0, end: focused.document.chars.size })
}

// Returns the selection, or the whole of the focused text if nothing is selected.
pub fn App.text_to_copy(self) -> Text {
  focused = @texts.pane(@focus).document
  span = focused.selection()
  if span.is_empty() {
    focused.text()
  } else {
    Text.from_chars(focused.chars[span.start..span.end])
  }
}

// Whether `after` is `before` with just `chars` in place of its selection.
spec fn has_put(before: Document, after: Document, chars: [Char]) -> Bool {
  span = before.selection()
  after.chars == before.chars[..span.start] + chars + before.chars[span.end..]
}

pub fn App.change(edit self, change: Edit) {
  spec edited = (old @texts).pane(old @focus).document

  // What's typed or pasted goes in as it came, and no other box is touched.
  claim if change is :type_char(char) { has_put(edited, @texts.pane(@focus).document, [char]) }
  claim if change is :insert(chars) | :clean(chars, _) {
    has_put(edited, @texts.pane(@focus).document, chars)
  }

  claim @focus == old @focus and every other: Field {
    other == @focus or @texts.pane(other).document.chars == (old @texts).pane(other).document.chars
  }

  // A text that she has changed by hand is counted as it stands, and any other as it was.
  claim if change is :type_char(_) | :insert(_) | :backspace | :delete {
    document.is_recounted(edited, @texts.pane(@focus).document)
  }

  claim if change is :clean(_, shifts) {
    document.is_shifted(edited, @texts.pane(@focus).document, shifts)
  }

  claim @focus is :message
    or @texts.message.document.original == (old @texts).message.document.original

  // One undo takes back a paste or a deletion, and brings back the positions.
  claim if change is :undo {
    after = @texts.pane(@focus).document
    after.chars == edited.undone() and after.original == edited.undone_original()
  }

  claim if change is :insert(_) | :clean(_, _) | :backspace | :delete {
    after = @texts.pane(@focus).document
    after.chars == edited.chars
      or (after.undone() == edited.chars and after.undone_original() == edited.original)
  }

  // The explanation of a cleaning is withdrawn just when the message or the account changes.
  claim if @focus is :reply or same_texts(@texts, old @texts) {
    @cleaning_explanation == old @cleaning_explanation
  } else {
    @cleaning_explanation is none
  }

  before = copy @texts.pane(@focus).snapshot
  @texts.pane(@focus).change(change)
  if @focus is :reply { return }

  @report = findings.inspect(@texts)
  if @texts.pane(@focus).document.chars != before.chars {
    (@current, @cleaning_explanation) = (0, none)
    @follow_caret()
  }
}

// Makes the finding under the caret the current one, or else one that ends there.
fn App.follow_caret(edit self) {
  caret = @texts.pane(@focus).document.caret
  under = @report.findings.find_where(finding => {
    finding.place.field == @focus and finding.place.span.start <= caret < finding.place.span.end
  })

  before = @report.findings.find_where(
    finding => finding.place.field == @focus and finding.place.span.end == caret
  )
  if (under else before) is some(found) { (@current, @cleaning_explanation) = (found, none) }
}

pub fn App.current_finding(self) -> Finding? { @report.findings.get(@current) }

// Selects the text of the current finding. If that's selected already, this first goes `steps`
// further in the list.
pub fn App.visit_finding(edit self, steps: Int) {
  claim same_texts(@texts, old @texts)

  finding = @current_finding() else {
    @notice = "There are no findings."
    return
  }

  if @texts.pane(finding.place.field).document.selection() == finding.place.span {
    @current = (@current + steps).floor_mod(@report.findings.size)
  }

  place = @report.findings[@current].place
  (@focus, @cleaning_explanation) = (place.field, none)
  @texts.pane(place.field).select(place.span)
}

// Returns the explanation that's on offer for the reply.
pub fn App.explanation(self) -> Explanation {
  claim if @cleaning_explanation is none and @current_finding() is some(finding) {
    result == Explanation.of(explanation.explain(@texts, finding))
  }

  if @cleaning_explanation is some(kept) { return kept }
  finding = @current_finding() else return :no_finding
  Explanation.of(explanation.explain(@texts, finding))
}

// Whether `after` is `before` with just `added` at its caret, after a line feed at most, and one
// undo takes that out.
spec fn has_added(before: Document, after: Document, added: [Char]) -> Bool {
  (head, tail) = (before.chars[..before.caret], before.chars[before.caret..])
  (after.chars == head + added + tail or after.chars == head + ['\n'] + added + tail)
    and (after.chars == before.chars or after.undone() == before.chars)
}

// Adds the text at the reply's caret, on lines of its own.
fn App.add_to_reply(edit self, text: Str) {
  claim has_added((old @texts).reply.document, @texts.reply.document, text.char_list())

  reply = @texts.reply.document
  starts_line = reply.chars.get(reply.caret - 1) is none | some('\n')
  lines = if starts_line { text } else { "\n{text}" }
  @texts.reply.add(lines.char_list())
  @focus = :reply
}

// Adds the explanation that's on offer at the reply's caret, as one undo step.
pub fn App.insert_explanation(edit self) {
  spec before = old @texts
  claim @texts.message == before.message and @texts.account == before.account
  claim if (old self).explanation() is :ready(text) {
    has_added(before.reply.document, @texts.reply.document, text.char_list())
  } else {
    @texts.reply == before.reply
  }

  match @explanation() {
    :ready(text) => {
      @add_to_reply(text)
      @notice = "The explanation is in the reply."
    }
    :no_finding => @notice = "There's nothing to explain."
    :nothing_as_sent => @notice = nothing_to_tell
  }
}

// Returns the encoded name at the caret. One in the reply doesn't count.
pub fn App.encoded_name(self) -> EncodedName? {
  if @focus is :reply { none } else { @texts.pane(@focus).encoded_name() }
}

// Adds a paragraph on what that name stands for at the reply's caret, as one undo step.
pub fn App.insert_decoding(edit self) {
  spec before = old @texts
  claim @texts.message == before.message and @texts.account == before.account
  claim @cleaning_explanation == old @cleaning_explanation and @current == old @current
  claim if old @focus != :reply
      and before.pane(old @focus).encoded_name() is some(name)
      and name.decoded is some(decoded) {
    place = Place { field: old @focus, span: name.span }
    added = explanation.decoding(before, place, decoded.value).char_list()
    has_added(before.reply.document, @texts.reply.document, added)
  } else {
    @texts.reply == before.reply and not @notice.is_empty()
  }

  name = @encoded_name() else {
    @notice = "Put the caret in an xn-- name in the message or on the account first."
    return
  }

  decoded = name.decoded else {
    @notice = "This name can't be decoded, so nothing was added."
    return
  }

  place = Place { field: @focus, span: name.span }
  @add_to_reply(explanation.decoding(@texts, place, decoded.value))
  @notice = "The decoded name is in the reply."
}

// Offers to clean the selection. With nothing selected, this selects the current finding.
pub fn App.propose_cleaning(edit self) {
  spec selected = (old @texts).pane(old @focus).document.selection()
  claim same_texts(@texts, old @texts)

  // She presses Enter next without looking, so there has to be a dialog to take it.
  claim @dialog is some(:cleaning(_) | :refusal(_) | :refusal_over_check(_))

  // What's offered is for what's selected on the screen, and her own selection is never altered.
  claim if @proposal() is some(offer) {
    offer.selection == Place { field: @focus, span: @texts.pane(@focus).document.selection() }
  }

  claim if not selected.is_empty() {
    @focus == old @focus and @texts.pane(@focus).document.selection() == selected
  }

  // Otherwise that Enter would add the check's paragraphs.
  if @check() is some(open) {
    @dialog = :refusal_over_check(open)
    return
  }

  if @texts.pane(@focus).document.selection().is_empty() {
    finding = @current_finding() else {
      @dialog = :refusal("Select the text to clean first.")
      return
    }

    @focus = finding.place.field
    @texts.pane(@focus).select(finding.place.span)
  }

  selection = Place { field: @focus, span: @texts.pane(@focus).document.selection() }
  proposal = cleaning.propose(@texts, @report, selection)
  if proposal.changes.is_empty() {
    @dialog = :refusal("Nothing in the selection can be cleaned automatically.")
  } else {
    (@dialog, @highlighted) = (:cleaning(proposal), 0)
  }
}

// Flips the tick of the highlighted change, or of the check's highlighted row.
pub fn App.toggle_tick(edit self) {
  claim identical(self, App { ..old self, dialog: @dialog })
  claim match old @dialog {
    some(:cleaning(before)) =>
      @dialog is some(:cleaning(after)) and cleaning.is_toggled(before, after, @highlighted)
    some(:check(_)) => @dialog is some(:check(_))
    else => identical(@dialog, old @dialog)
  }

  match edit @dialog {
    some(:cleaning(proposal)) => proposal.toggle(@highlighted)
    some(:check(open)) => open.toggle(@highlighted)
    else => {}
  }
}

pub fn App.tick_all(edit self, is_ticked: Bool) {
  claim identical(self, App { ..old self, dialog: @dialog })
  claim match old @dialog {
    some(:cleaning(before)) => @dialog is some(:cleaning(after))
      and cleaning.same_offer(before, after)
      and every change in after.changes { change.is_chosen == is_ticked }
    some(:check(_)) => @dialog is some(:check(_))
    else => identical(@dialog, old @dialog)
  }

  match edit @dialog {
    some(:cleaning(proposal)) => proposal.choose_all(is_ticked)
    some(:check(open)) => open.tick_all(is_ticked)
    else => {}
  }
}

// Returns the explanations of the findings that the chosen changes touch, if they touch any.
fn App.explain_chosen(self, proposal: Proposal) -> Explanation? {
  chosen = proposal.chosen()
  touched = @report.findings.filter(finding => {
    span = finding.place.span
    first = chosen.get(chosen.partition_point(change => change.span.end <= span.start))
    finding.place.field == proposal.selection.field
      and first is some(change)
      and change.span.start < span.end
  })

  if touched.is_empty() { return none }

  // A name whose twin was the same as sent is explained by itself, as another finding may do.
  var paragraphs = Set<(Place, Text)>()
  for finding in touched {
    paragraphs.add((finding.place, explanation.explain(@texts, finding)))
  }

  Explanation.of(
    paragraphs.keys().map(each => each.1).filter(text => not text.is_empty()).join("\n")
  )
}

// Whether the proposal's selection is all that differs, and holds what its chosen changes give.
spec fn is_carried_out(proposal: Proposal, before: Texts, after: Texts) -> Bool {
  Place { field, span } = proposal.selection
  chars = before.pane(field).document.chars
  span.end <= chars.size
    and after.pane(field).document.chars
      == chars[..span.start]
        + cleaning.changed(chars, proposal.changes, span.start, span.end)
        + chars[span.end..]
    and every other: Field {
      other == field or after.pane(other).document.chars == before.pane(other).document.chars
    }
}

// Whether each character that the changes leave has the line and column that it had.
spec fn keeps_positions(changes: [Change], before: Document, after: Document) -> Bool {
  after.as_sent() == before.as_sent() and every at in 0..=before.chars.size {
    to = cleaning.moved(changes, at)
    if cleaning.is_kept(changes, at) {
      after.chars.get(to) == before.chars.get(at) and after.origin(to) == before.origin(at)
    }
  }
}

// Makes the changes that the agent has chosen, as one undo step.
pub fn App.confirm_cleaning(edit self) {
  claim if old @dialog is some(:cleaning(asked)) and asked.changes.any(change => change.is_chosen) {
    is_carried_out(asked, old @texts, @texts)
  } else {
    same_texts(@texts, old @texts)
  }

  claim if old @dialog is some(:cleaning(asked))
      and asked.selection.field is :message
      and asked.changes.any(change => change.is_chosen) {
    keeps_positions(asked.changes, (old @texts).message.document, @texts.message.document)
  } else {
    @texts.message.document.original == (old @texts).message.document.original
  }

  claim every field: Field {
    cleaning.adds_no_hidden(
      (old @texts).pane(field).document.chars,
      @texts.pane(field).document.chars,
    )
  }

  claim every field: Field {
    (before, after) = ((old @texts).pane(field).document, @texts.pane(field).document)
    after.chars == before.chars
      or (after.undone() == before.chars and after.undone_original() == before.original)
  }

  proposal = copy @proposal() else return
  @dialog = none
  count = proposal.changes.count(change => change.is_chosen)
  if count == 0 {
    @notice = "Nothing was ticked, so nothing has changed."
    return
  }

  explained = @explain_chosen(proposal)
  @focus = proposal.selection.field
  @texts.pane(@focus).select(proposal.selection.span)
  chars = proposal.apply(@texts.pane(@focus).document.chars)

  // Only the message has a copy, the customer's, that its positions have to agree with.
  if @focus is :message {
    spec before = @texts.message.document
    spec span = proposal.selection.span
    proof cleaning.kept_characters_are_moved(before.chars, proposal.changes, span.start, span.end)
    @change(:clean(chars, proposal.shifts()))
    prove keeps_positions(proposal.changes, before, @texts.message.document)
  } else {
    @change(:insert(chars))
  }

  @cleaning_explanation = explained
  @notice = "Made {count.with_noun("change", "changes")}. Ctrl-Z undoes that."
}

pub fn App.open_check(edit self) {
  claim identical(self, App { ..old self, dialog: :check(Check.new(old @texts)), highlighted: 0 })

  (@dialog, @highlighted) = (:check(Check.new(@texts)), 0)
}

// Adds a paragraph for each ticked row at the reply's caret, as one undo step.
pub fn App.answer_check(edit self) {
  spec before = old @texts
  claim @texts.message == before.message and @texts.account == before.account
  claim @cleaning_explanation == old @cleaning_explanation
    and @current == old @current
    and @check() is none
  claim if (old self).check() is some(open) and open.paragraphs().size > 0 {
    added = open.paragraphs().join("\n").char_list()
    has_added(before.reply.document, @texts.reply.document, added)
  } else {
    @texts.reply == before.reply
  }

  paragraphs = (@check() else return).paragraphs()
  @dialog = none
  if paragraphs.is_empty() {
    @notice = "Nothing was ticked, so nothing has changed."
    return
  }

  @add_to_reply(paragraphs.join("\n"))
  @notice = "Added {paragraphs.size.with_noun("paragraph", "paragraphs")} to the reply."
}
