// The verdict on every name on the account, and which of its rows the agent has ticked.
import ./answer
import ./document { Span }
import ./padding
import ./spellings { Message, Spelling }
import ./texts { Place, Texts }

// One spelling of a name, where it first occurs, and how often. A name that isn't in the message
// has one row, with no spelling.
pub data Row { name: Span, spelling: Spelling?, count: Size }

// The App is copied at each key, so the large parts are shared.
pub type Check {
  pub readonly texts: Frozen<Texts>,  // What was judged, which the rows' spans refer to.
  pub readonly rows: Frozen<List<Row>>,
  pub readonly ticks: List<Bool>,
}

// Returns a row for each different spelling of a name, but for those that are another name.
fn rows_of(texts: Texts, message: Message, name: Span, on_file: Set<List<Char>>) -> List<Row> {
  (sent, account) = (texts.message.document.chars, texts.account.document.chars)
  var rows = List<Row>(), places = Map<List<Char>, Size>()
  for spelling in message.find(account[name.start..name.end]) {
    written = sent[spelling.span.start..spelling.span.end]
    if places.get(written) is some(known) {
      rows[known].count += 1
    } else if spelling.verdict is :same or not on_file.has(written) {
      places[written] = rows.size
      rows.push(Row { name, spelling, count: 1 })
    }
  }

  if rows.is_empty() { [Row { name, spelling: none, count: 0 }] } else { rows }
}

pub fn Check.new(current: Texts) -> Check {
  texts = current.as_sent()
  account = texts.account.document.chars
  var names = List<Span>(), on_file = Set<List<Char>>()
  for name in padding.names(account) {
    if on_file.add(account[name.start..name.end]) { names.push(name) }
  }

  // No spelling has a space at an end, so none is taken for a name that has one.
  message = Message.new(texts.message.document.chars)
  rows = names.flat_map(name => rows_of(texts, message, name, on_file))
  ticks = rows.map(row => row.spelling?.verdict is some(:alike | :close))
  Check { rows: Frozen.of(rows), ticks, texts: Frozen.of(texts) }
}

// A row with no spelling can't be ticked.
pub fn Check.toggle(edit self, at: Size) {
  if @rows.value.get(at)?.spelling is not none { @ticks[at] = not @ticks[at] }
}

pub fn Check.tick_all(edit self, is_ticked: Bool) {
  @ticks = @rows.value.map(row => is_ticked and row.spelling is not none)
}

// Returns a paragraph for each ticked row, in order.
pub fn Check.paragraphs(self) -> List<Text> {
  var found = List<Text>()
  for at, row in @rows.value {
    if @ticks[at] and row.spelling is some(spelling) {
      found.push(
        answer.paragraph(@texts.value, Place { field: :account, span: row.name }, spelling)
      )
    }
  }

  found
}
