type Step = left(Bool) | right(Bool) | key(Char) | paste(Text) | backspace | delete | undo | redo

fn Document.follow(edit self, step: Step) {
  match step {
    :left(selects) => @step_left(selects)
    :right(selects) => @step_right(selects)
    :key(char) => @type_char(char)
    :paste(text) => @replace_selection(text.char_list())
    :backspace => @delete_backward()
    :delete => @delete_forward()
    :undo => @undo()
    :redo => @redo()
  }
}

fn after(text: Str, steps: [Step]) -> Text {
  var document = Document.new(text)
  for step in steps { document.follow(step) }
  document.text()
}

test "an invisible character or an accent can be deleted by itself" {
  expect after("a\u{200b}b", [:right(false), :delete]) == "ab"
  expect after("e\u{301}", [:right(false), :right(false), :backspace]) == "e"
}

test "typing replaces the selection" {
  expect after("abc", [:right(false), :right(true), :key('x')]) == "axc"
}

test "deleting past either end does nothing" {
  expect after("a", [:backspace, :right(false), :delete]) == "a"
}

test "undo takes back a typed word at a time" {
  expect after("", [:key('a'), :key(' '), :key('b'), :key('c'), :undo]) == "a "
}

test "any edits can be undone, and then redone" (text: Text, steps: List<Step>) {
  var document = Document.new(text)
  for step in steps { document.follow(step) }

  edited = document.text()
  count = document.undos.size
  for _ in 0..count { document.undo() }
  expect document.text() == text
  for _ in 0..count { document.redo() }
  expect document.text() == edited
}
