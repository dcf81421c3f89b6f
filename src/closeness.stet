// Decides whether a spelling is close to a name, by reading it a letter at a time.
import ./letters { Looks }
import ./words

// A shorter name is too easily matched by chance to be allowed a slip.
const min_letters_for_slip = 6

// A number is the place in the name of the letter that's dropped, or the first that's swapped.
pub type Slip = added | changed | dropped(Size) | swapped(Size)

// One way in which the letters that have been read may match the start of the name.
pub data Progress {
  taken: Size,  // How many of the name's letters they've used.
  may_slip: Bool,
  ahead: List<Char> = [],  // The shapes of those letters that are still to come, as for half an m.
  swapped: Size? = none,   // The first of two letters that are being taken in the other order.
}

// Where reading a letter leads, and the slip that it takes to get there.
pub data Step { to: Progress, slip: Slip? = none }

// `head` and `tail` count the signs at the name's ends, which a spelling may lack.
pub type Pattern { letters: List<Looks>, pub readonly head: Size, pub readonly tail: Size }

// `name` has no spaces at its ends.
pub fn Pattern.new(name: [Char]) -> Pattern {
  bases = letters.split(name).map(letter => name[letter.start])
  Pattern {
    letters: bases.map(letters.looks),
    head: bases.find_where(words.is_spelling) else 0,
    tail: bases.reversed().find_where(words.is_spelling) else 0,
  }
}

pub fn Pattern.starts(self) -> List<Progress> {
  may_slip = @letters.size >= min_letters_for_slip
  List.filled_by(@head + 1, taken => Progress { taken, may_slip })
}

// Whether nothing is left of the name but signs at its end, and then at most `dropped` letters.
pub fn Pattern.is_spelled(self, progress: Progress, dropped: Size) -> Bool {
  progress.ahead.is_empty()
    and progress.swapped is none
    and progress.taken + dropped + @tail >= @letters.size
}

pub fn Pattern.is_close(self, progress: Progress) -> Bool {
  @is_spelled(progress, dropped: Int(progress.may_slip))
}

// Adds each way in which the name goes on with these shapes, which are the rest of one letter.
fn Pattern.follow(self, step: Step, shapes: [Char], edit found: List<Step>) {
  from = step.to
  if from.ahead.starts_with(shapes) {
    found.push(Step { ..step, to: Progress { ..from, ahead: from.ahead[shapes.size..] } })
    return
  }

  if not shapes.starts_with(from.ahead) { return }

  (next, swapped): (Size, Size?) = match from.swapped {
    none => (from.taken, none)
    some(first) => if from.taken == first { (first + 1, first) } else { (first, none) }
  }

  rest = shapes[from.ahead.size..]
  for ahead in @letters.get(next) else return {
    @follow(
      Step { ..step, to: Progress { ..from, taken: from.taken + 1, ahead, swapped } },
      rest,
      edit found,
    )
  }

  if from.may_slip {
    slipped = Progress { taken: from.taken, may_slip: false }
    @follow(
      Step { to: Progress { ..slipped, taken: next + 1 }, slip: :dropped(next) },
      rest,
      edit found,
    )
    @follow(
      Step { to: Progress { ..slipped, swapped: next }, slip: :swapped(next) },
      rest,
      edit found,
    )
  }
}

// Returns each way of reading one more letter.
pub fn Pattern.steps(self, from: Progress, letter: Looks) -> List<Step> {
  var found = List<Step>()
  for shapes in letter { @follow(Step { to: copy from }, shapes, edit found) }
  if not from.may_slip { return found }

  slipped = Progress { ..from, may_slip: false }
  found.push(Step { to: slipped, slip: :added })
  if from.ahead.is_empty() and from.taken < @letters.size {
    found.push(Step { to: Progress { ..slipped, taken: from.taken + 1 }, slip: :changed })
  }

  found
}

// All the ways in which some letters may match, and the state that each kind of letter leads to.
data State { ways: List<Progress>, is_close: Bool, next: List<Size?> }

// Reads as a Pattern does, but works each step out only once, which a long message needs.
pub type Reader {
  pub readonly pattern: Pattern,
  kinds: List<Looks>,   // The letters that have a shape of the name's, after one for all the rest.
  kind_of: List<Size>,  // For each letter of the message's alphabet, which of those it is.
  states: List<State> = [],
  numbers: Map<List<Progress>, Size> = Map(),
}

// The state in which nothing can match any more, and the one before the first letter.
pub const lost = 0
pub const ready = 1

// `alphabet` has each different letter of the message.
pub fn Reader.new(take pattern: Pattern, alphabet: [Looks]) -> Reader {
  shapes = Set.of(pattern.letters.flat_map(looks => looks.join([])))
  var kinds: List<Looks> = [[]], kind_of = List<Size>()
  for letter in alphabet {
    is_used = letter.any(look => look.all(shape => shapes.has(shape)))
    kind_of.push(if is_used { kinds.size } else { 0 })
    if is_used { kinds.push(letter) }
  }

  starts = pattern.starts()
  var reader = Reader { pattern, kinds, kind_of }
  _ = reader.number([])
  _ = reader.number(starts)
  reader
}

fn Reader.number(edit self, ways: List<Progress>) -> Size {
  if @numbers.get(ways) is some(known) { return known }

  is_close = ways.any(way => @pattern.is_close(way))
  @states.push(State { ways, is_close, next: List.filled(@kinds.size, none) })
  @numbers[ways] = @states.size - 1
  @states.size - 1
}

fn Reader.learn(edit self, state: Size, kind: Size) -> Size {
  var ways = Set<Progress>()
  for way in @states[state].ways {
    for step in @pattern.steps(way, @kinds[kind]) { ways.add(step.to) }
  }

  next = @number(ways.keys())
  @states[state].next[kind] = next
  next
}

// Returns the state after one more letter, which is given by its place in the alphabet.
pub fn Reader.read(edit self, state: Size, letter: Size) -> Size {
  @states[state].next[@kind_of[letter]] else @learn(state, @kind_of[letter])
}

pub fn Reader.is_close(self, state: Size) -> Bool { @states[state].is_close }
