// The program's state and rules. This module knows nothing about keys or colors.
import ./document { Span }
import ./field { Field }
import ./pane { Edit, Motion }
import ./texts { Texts, same_texts }

pub type App { pub readonly texts: Texts, pub readonly focus: Field = :message }

pub fn App.new(take texts: Texts) -> App { App { texts } }

pub fn App.fit(edit self, field: Field, columns: Size, height: Size) {
  claim same_texts(@texts, old @texts)

  @texts.pane(field).fit(columns, height)
}

pub fn App.set_focus(edit self, field: Field) {
  claim same_texts(@texts, old @texts)

  @focus = field
}

pub fn App.move(edit self, motion: Motion, selects: Bool) {
  claim same_texts(@texts, old @texts)

  @texts.pane(@focus).move(motion, selects)
}

pub fn App.select_all(edit self) {
  claim same_texts(@texts, old @texts)

  edit focused = @texts.pane(@focus)
  focused.select(Span { start: 0, end: focused.document.chars.size })
}

pub fn App.change(edit self, change: Edit) { @texts.pane(@focus).change(change) }
