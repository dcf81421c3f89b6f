// The three texts together, and places in them.
import ./document { Span }
import ./field { Field }
import ./lines { Position }
import ./oddities { Oddity }
import ./padding
import ./pane { Pane }

pub data Texts { message: Pane, account: Pane, reply: Pane }

pub data Place { field: Field, span: Span }

pub fn Texts.new(message: Str = "", account: Str = "", reply: Str = "") -> Texts {
  Texts {
    message: Pane.new(message),
    account: Pane.new(account, holds_names: true),
    reply: Pane.new(reply),
  }
}

pub fn Texts.pane(self, field: Field) -> edit Pane {
  match field {
    :message => @message
    :account => @account
    :reply => @reply
  }
}

pub fn Texts.chars(self, place: Place) -> [Char] {
  @pane(place.field).document.chars[place.span.start..place.span.end]
}

pub fn Texts.oddities(self, place: Place) -> [Oddity?] {
  @pane(place.field).snapshot.oddities[place.span.start..place.span.end]
}

pub fn Texts.has_oddity(self, place: Place) -> Bool {
  @oddities(place).any(oddity => oddity is not none)
}

// Returns a name without the spaces at its ends.
pub fn Texts.unpadded(self, place: Place) -> Place {
  (core, start) = (padding.core(@chars(place)), place.span.start)
  Place { ..place, span: Span { start: start + core.start, end: start + core.end } }
}

// Returns a name on the account with the spaces at its ends, and any other place as it is.
pub fn Texts.padded(self, place: Place) -> Place {
  claim result == place
    or (result.field is :account
      and result.span.end <= @account.document.chars.size
      and @unpadded(result) == place)
  claim result.field == place.field
    and result.span.start <= place.span.start
    and place.span.end <= result.span.end

  if place.field != :account { return place }

  span = padding.line_around(@account.document.chars, place.span) else return place
  line = Place { ..place, span }
  if @unpadded(line) == place { line } else { place }
}

// Returns the position of the character that's `offset` into the place.
pub fn Texts.position(self, place: Place, offset: Size = 0) -> Position {
  spec document = @pane(place.field).document
  spec origin = document.origin(place.span.start + offset)
  claim result.line == lines.line_of(document.as_sent(), origin)
  claim result.column == lines.column_of(document.as_sent(), origin)

  @pane(place.field).position(place.span.start + offset)
}

// Whether the message, the account and the reply read exactly the same in both.
pub spec fn same_texts(a: Texts, b: Texts) -> Bool {
  a.message.document.chars == b.message.document.chars
    and a.account.document.chars == b.account.document.chars
    and a.reply.document.chars == b.reply.document.chars
}
