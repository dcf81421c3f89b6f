// What the editing keys do. They're the same in every field.
import extra/tui { Event, Key }
import ./app { App }
import ./pane { Edit, Motion }

table motion(key: Key, has_ctrl: Bool) -> Motion? {
  :left      | false => :left
  :left      | true  => :word_left
  :right     | false => :right
  :right     | true  => :word_right
  :up        | _     => :up
  :down      | _     => :down
  :page_up   | _     => :page_up
  :page_down | _     => :page_down
  :home      | false => :row_start
  :home      | true  => :text_start
  :end       | false => :row_end
  :end       | true  => :text_end
  _          | _     => none
}

// A terminal sends each line feed of a paste as a carriage return. Everything else is kept.
fn pasted(text: Str) -> List<Char> {
  var chars = text.char_list()
  for at in 0..chars.size {
    if chars[at] == '\r' and chars.get(at + 1) != '\n' { chars[at] = '\n' }
  }

  chars
}

fn edit_for(event: Event) -> Edit? {
  match event {
    :paste(text) => :insert(pasted(text))
    :key(:char(char), :plain) => :type_char(char)
    :key(:enter, :plain) | :key(:char('j'), :ctrl) => :type_char('\n')
    :key(:backspace, _) | :key(:char('h'), :ctrl) => :backspace
    :key(:delete, _) => :delete
    :key(:char('z'), :ctrl) => :undo
    :key(:char('y'), :ctrl) => :redo
    else => none
  }
}

// Returns false if the event isn't an editing key.
pub fn handle(edit app: App, event: Event) -> Bool {
  if edit_for(event) is some(change) {
    app.change(change)
    return true
  }

  :key(key, mods) = event else return false
  if motion(key, mods.has_ctrl) is some(wanted) {
    app.move(wanted, mods.has_shift)
  } else if key is :char('a') and mods is :ctrl {
    app.select_all()
  } else {
    return false
  }

  true
}
