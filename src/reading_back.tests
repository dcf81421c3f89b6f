// Reads the reply's words back, so that tests can check them against what was sent.
import ./field { Field }

// What an explanation says of one character. `position` is its line and column, if those are given.
pub data Citation { number: Int, position: (Int, Int)?, code: Int }

// One of the names that an explanation quotes, and all that it goes on to say about that name.
pub data Quoted {
  name: List<Char>,
  field: Field,
  position: (Int, Int)?,
  cited: List<Citation> = [],
}

fn read_code(text: Str) -> Int? { Int(try text.parse_digits(16)) }

fn read_position(text: Str) -> (Int, Int)? {
  (line, some(rest)) = (try text.strip_prefix(" (line ")).cut_text(", column ") else return none
  (try line.to_int(), try rest.cut(')').0.to_int())
}

// Reads `ab[U+200B]" in your message (line 1, column 2)`, which follows an opening quote.
fn read_quotation(text: Str) -> Quoted? {
  (written, some(rest)) = text.cut('"') else return none
  var name = List<Char>()
  for at, part in written.split_text("[U+").list() {
    if at == 0 {
      name.append(part.char_list())
    } else {
      (digits, some(tail)) = part.cut(']') else return none
      name.push(try Char.of(u32(try read_code(digits))))
      name.append(tail.char_list())
    }
  }

  if rest.strip_prefix(" on your account") is some(tail) {
    return Quoted { name, field: :account, position: read_position(tail) }
  }

  Quoted {
    name,
    field: :message,
    position: read_position(try rest.strip_prefix(" in your message")),
  }
}

// Reads each "character N (line L, column C) is U+X" in a sentence.
fn read_citations(sentence: Str) -> List<Citation> {
  sentence.split_text("haracter ").filter_map(part => {
    (head, some(tail)) = part.cut_text(" is U+") else return none
    digits = head.cut(' ').0
    number = try digits.to_int()
    Citation {
      number,
      position: read_position(head[digits.size..]),
      code: try read_code(tail.cut(',').0),
    }
  })
}

// Reads an explanation as the customer would, with nothing but its words to go on.
pub fn read_back(explanation: Str) -> List<Quoted> {
  rows = explanation.lines()
  var names = rows[0][1..].split_text(" looks like \"")
    .map(part => read_quotation(part) else panic("can't read {rows[0]}"))
  if names.size == 1 {
    for row in rows[1..] { names[0].cited.append(read_citations(row)) }
    return names
  }

  (first, second) = match (names[0].field, names[1].field) {
    (:message, :account) => ("- In your message, ", " On your account, ")
    (:account, :message) => ("- On your account, ", " In your message, ")
    else => ("- In the first, ", " In the second, ")
  }

  for row in rows[1..] {
    (own, some(other)) = row.cut_text(second) else panic("{row} doesn't have two sides")
    if not own.starts_with(first) { panic("{row} begins with the wrong side") }
    names[0].cited.append(read_citations(own))
    names[1].cited.append(read_citations(other))
  }

  names
}

// Whether the name is where it's said to be, and has each code at the position given for that.
pub fn Quoted.is_true(self, message: Str, account: Str) -> Bool {
  if not @cited.all(cited => @name.get(cited.number - 1).map(char => Int(char)) == cited.code) {
    return false
  }

  if @field is :account {
    return account.contains(Text.from_chars(@name))
      and @position is none
      and @cited.all(cited => cited.position is none)
  }

  (line, column) = @position else return false
  row = message.split('\n').list()[line - 1].char_list()
  row[column - 1..].first_items(@name.size) == @name
    and @cited.all(cited => cited.position == (line, column + cited.number - 1))
}

pub fn Quoted.numbers(self) -> List<Int> { @cited.map(cited => cited.number) }

// Returns the name without the characters that are cited.
pub fn Quoted.uncited(self) -> List<Char> {
  var rest = List<Char>()
  for at, char in @name {
    if not @numbers().has(at + 1) { rest.push(char) }
  }

  rest
}

// A name, and the numbers of the characters that should be cited as differing from another.
pub data Expected { text: Text = "x", differing: List<Int> = [] }

pub fn Expected.add(edit self, part: Str, differs: Bool) {
  for char in part.chars {
    @text.push_char(char)
    if differs { @differing.push(@text.char_count()) }
  }
}
