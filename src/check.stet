// The verdict on every name on the account, and which of its rows the agent has ticked.
import ./answer
import ./document { Span }
import ./padding
import ./quotes { Quote }
import ./snapshot { Snapshot }
import ./spellings { Message, Spelling }
import ./texts { Texts }

// One spelling of a name, where it first occurs, and how often. A name that isn't in the message
// has one row, with no spelling.
pub data Row { name: Span, spelling: Spelling?, count: Size }

// Whether a row that says "same" is about the very characters that the account has.
spec fn is_sound(sent: [Char], account: [Char], row: Row) -> Bool {
  spelling = row.spelling else return true
  row.name.end <= account.size
    and spellings.is_truly_same(sent, account[row.name.start..row.name.end], spelling)
}

// The App is copied at each key, so the large parts are shared.
pub type Check {
  // What was judged, which the rows' spans refer to.
  pub readonly message: Frozen<Snapshot>,
  pub readonly account: Frozen<Snapshot>,
  pub readonly rows: Frozen<List<Row>>,
  pub readonly ticks: List<Bool>,
}
  claim @ticks.size == @rows.value.size
  claim every row in @rows.value { is_sound(@message.chars, @account.chars, row) }

  // Ticking alters nothing else.
  claim every method {
    identical(@message, old @message) and identical(@account, old @account) and @rows == old @rows
  }

// Returns a row for each different spelling of a name, but for those that are another name.
fn rows_of(message: Message, account: [Char], name: Span, on_file: Set<List<Char>>) -> List<Row> {
  claim every row in result { is_sound(message.chars, account, row) }

  var rows = List<Row>(), places = Map<List<Char>, Size>()
  for spelling in message.find(account[name.start..name.end]) {
    written = message.chars[spelling.span.start..spelling.span.end]
    if places.get(written) is some(known) {
      rows[known].count += 1
    } else if spelling.verdict is :same or not on_file.has(written) {
      places[written] = rows.size
      rows.push(Row { name, spelling, count: 1 })
    }
  }

  if rows.is_empty() { [Row { name, spelling: none, count: 0 }] } else { rows }
}

pub fn Check.new(texts: Texts) -> Check {
  // The message is judged and counted as she sent it, and the account as it stands.
  claim result.message.chars == texts.message.document.as_sent()
  claim result.account == texts.account.snapshot

  (sent, account) = (texts.message.as_sent(), texts.account.snapshot.chars)
  var names = List<Span>(), on_file = Set<List<Char>>()
  for name in padding.names(account) {
    if on_file.add(account[name.start..name.end]) { names.push(name) }
  }

  // No spelling has a space at an end, so none is taken for a name that has one.
  message = Message.new(sent.chars)
  rows = names.flat_map(name => rows_of(message, account, name, on_file))
  ticks = rows.map(row => row.spelling?.verdict is some(:alike | :close))
  Check { message: sent, account: texts.account.snapshot, rows: Frozen.of(rows), ticks }
}

pub fn Check.quote_name(self, name: Span) -> Quote {
  Quote { field: :account, text: @account, span: name }
}

pub fn Check.quote_spelling(self, spelling: Spelling) -> Quote {
  Quote { field: :message, text: @message, span: spelling.span }
}

// A row with no spelling can't be ticked.
pub fn Check.toggle(edit self, at: Size) {
  claim every each, row in @rows.value {
    (@ticks[each] != (old @ticks)[each]) == (each == at and row.spelling is not none)
  }

  if @rows.value.get(at)?.spelling is not none { @ticks[at] = not @ticks[at] }
}

pub fn Check.tick_all(edit self, is_ticked: Bool) {
  claim every at, row in @rows.value { @ticks[at] == (is_ticked and row.spelling is not none) }

  @ticks = @rows.value.map(row => is_ticked and row.spelling is not none)
}

// The name and the spelling of each ticked row before `end`.
spec fn Check.ticked(self, end: Int) -> [(Span, Spelling)] {
  row = @rows.value.get(end - 1) else return []
  if @ticks.get(end - 1) == true and row.spelling is some(spelling) {
    @ticked(end - 1) + [(row.name, spelling)]
  } else {
    @ticked(end - 1)
  }
}

// Returns a paragraph for each ticked row, in order.
pub fn Check.paragraphs(self) -> List<Text> {
  claim result.size == @ticked(@ticks.size).size
  claim every at, (name, spelling) in @ticked(@ticks.size) {
    result[at]
      == answer.paragraph(@message, Quote { field: :account, text: @account, span: name }, spelling)
  }

  var found = List<Text>()
  for at, row in @rows.value {
    invariant found.size == @ticked(at).size
    invariant every done, (name, spelling) in @ticked(at) {
      found[done] == answer.paragraph(
        @message,
        Quote { field: :account, text: @account, span: name },
        spelling,
      )
    }

    if @ticks[at] and row.spelling is some(spelling) {
      found.push(answer.paragraph(@message, @quote_name(row.name), spelling))
    }
  }

  found
}
