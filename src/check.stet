// The verdict on every name on the account, and which of its rows the agent has ticked.
import ./answer
import ./document { Span }
import ./padding
import ./quotes { Quote }
import ./spellings { Message, Spelling }
import ./texts { Texts }

// One spelling of a name, where it first occurs, and how often. A name that isn't in the message
// has one row, with no spelling.
pub data Row { name: Span, spelling: Spelling?, count: Size }

// Whether a row that says "same" is about the very characters that the account has.
spec fn is_sound(texts: Texts, row: Row) -> Bool {
  (sent, account) = (texts.message.document.chars, texts.account.document.chars)
  spelling = row.spelling else return true
  row.name.end <= account.size
    and spellings.is_truly_same(sent, account[row.name.start..row.name.end], spelling)
}

// The App is copied at each key, so the large parts are shared.
pub type Check {
  pub readonly texts: Frozen<Texts>,  // What was judged, which the rows' spans refer to.
  pub readonly rows: Frozen<List<Row>>,
  pub readonly ticks: List<Bool>,
}
  claim @ticks.size == @rows.value.size
  claim every row in @rows.value { is_sound(@texts.value, row) }

  // Ticking alters nothing else.
  claim every method { identical(@texts, old @texts) and @rows == old @rows }

// Returns a row for each different spelling of a name, but for those that are another name.
fn rows_of(texts: Texts, message: Message, name: Span, on_file: Set<List<Char>>) -> List<Row> {
  claim if message.chars == texts.message.document.chars {
    every row in result { is_sound(texts, row) }
  }

  (sent, account) = (texts.message.document.chars, texts.account.document.chars)
  var rows = List<Row>(), places = Map<List<Char>, Size>()
  for spelling in message.find(account[name.start..name.end]) {
    written = sent[spelling.span.start..spelling.span.end]
    if places.get(written) is some(known) {
      rows[known].count += 1
    } else if spelling.verdict is :same or not on_file.has(written) {
      places[written] = rows.size
      rows.push(Row { name, spelling, count: 1 })
    }
  }

  if rows.is_empty() { [Row { name, spelling: none, count: 0 }] } else { rows }
}

pub fn Check.new(current: Texts) -> Check {
  // The message is judged and counted as she sent it, and the account as it stands.
  claim result.texts.value.message.document.chars == current.message.document.as_sent()
  claim result.texts.value.message.document.original is none
  claim result.texts.value.account == current.account

  texts = current.as_sent()
  account = texts.account.document.chars
  var names = List<Span>(), on_file = Set<List<Char>>()
  for name in padding.names(account) {
    if on_file.add(account[name.start..name.end]) { names.push(name) }
  }

  // No spelling has a space at an end, so none is taken for a name that has one.
  message = Message.new(texts.message.document.chars)
  rows = names.flat_map(name => rows_of(texts, message, name, on_file))
  ticks = rows.map(row => row.spelling?.verdict is some(:alike | :close))
  Check { rows: Frozen.of(rows), ticks, texts: Frozen.of(texts) }
}

// A row with no spelling can't be ticked.
pub fn Check.toggle(edit self, at: Size) {
  claim every each, row in @rows.value {
    (@ticks[each] != (old @ticks)[each]) == (each == at and row.spelling is not none)
  }

  if @rows.value.get(at)?.spelling is not none { @ticks[at] = not @ticks[at] }
}

pub fn Check.tick_all(edit self, is_ticked: Bool) {
  claim every at, row in @rows.value { @ticks[at] == (is_ticked and row.spelling is not none) }

  @ticks = @rows.value.map(row => is_ticked and row.spelling is not none)
}

// The name and the spelling of each ticked row before `end`.
spec fn Check.ticked(self, end: Int) -> [(Span, Spelling)] {
  row = @rows.value.get(end - 1) else return []
  if @ticks.get(end - 1) == true and row.spelling is some(spelling) {
    @ticked(end - 1) + [(row.name, spelling)]
  } else {
    @ticked(end - 1)
  }
}

// Returns a paragraph for each ticked row, in order.
pub fn Check.paragraphs(self) -> List<Text> {
  claim result.size == @ticked(@ticks.size).size
  claim every at, (name, spelling) in @ticked(@ticks.size) {
    result[at] == answer.paragraph(@texts.value, Quote { field: :account, span: name }, spelling)
  }

  var found = List<Text>()
  for at, row in @rows.value {
    invariant found.size == @ticked(at).size
    invariant every done, (name, spelling) in @ticked(at) {
      found[done] == answer.paragraph(@texts.value, Quote { field: :account, span: name }, spelling)
    }

    if @ticks[at] and row.spelling is some(spelling) {
      found.push(
        answer.paragraph(@texts.value, Quote { field: :account, span: row.name }, spelling)
      )
    }
  }

  found
}
