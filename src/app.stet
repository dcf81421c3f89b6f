// The program's state and rules. This module knows nothing about keys or colors.
import ./document { Span }
import ./field { Field }
import ./pane { Edit, Motion, Pane }

pub type App { message: Pane, account: Pane, reply: Pane, pub readonly focus: Field = :message }

pub fn App.new(message: Str = "", account: Str = "", reply: Str = "") -> App {
  App { message: Pane.new(message), account: Pane.new(account), reply: Pane.new(reply) }
}

pub fn App.pane(self, field: Field) -> read Pane {
  match field {
    :message => @message
    :account => @account
    :reply => @reply
  }
}

fn App.pane_to_edit(self, field: Field) -> edit Pane {
  match field {
    :message => @message
    :account => @account
    :reply => @reply
  }
}

// Whether the message, the account and the reply read exactly the same in both.
spec fn same_texts(a: App, b: App) -> Bool {
  a.message.document.chars == b.message.document.chars
    and a.account.document.chars == b.account.document.chars
    and a.reply.document.chars == b.reply.document.chars
}

pub fn App.fit(edit self, field: Field, columns: Size, height: Size) {
  claim same_texts(self, old self)

  @pane_to_edit(field).fit(columns, height)
}

pub fn App.set_focus(edit self, field: Field) {
  claim same_texts(self, old self)

  @focus = field
}

pub fn App.move(edit self, motion: Motion, selects: Bool) {
  claim same_texts(self, old self)

  @pane_to_edit(@focus).move(motion, selects)
}

pub fn App.select_all(edit self) {
  claim same_texts(self, old self)

  edit focused = @pane_to_edit(@focus)
  focused.select(Span { start: 0, end: focused.document.chars.size })
}

pub fn App.change(edit self, change: Edit) { @pane_to_edit(@focus).change(change) }
