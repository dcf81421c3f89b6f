// Types into the built program, PROGRAM, on a terminal of its own, and checks what it draws.
// It goes through the whole job on a message of about a megabyte.
import exec
import io
import net
import settings
import tasks
import extra/tui

// Plays the program's output on `screen`, which is a terminal emulator, until that shows `text`.
fn wait_for(terminal: net.Conn, edit screen: tui.Pane, text: Str) {
  while not screen.frame(0).text().contains(text) {
    output = tasks.limit_waits(60s, () => terminal.next()) catch _ { none }
    _ = screen.push(output else panic("it didn't show {text}, but {screen.frame(0).text()}"))
  }
}

fn main() {
  program = settings.program("PROGRAM") else panic("PROGRAM isn't set")
  options = exec.Start {
    input: :terminal,
    output: :terminal,
    rows: 24,
    columns: 80,
    input_permit: exec.any_input(),
  }

  filler =
    "Спасибо, the order arrived on time and nothing was missing from the box.\n".repeat(13_000)
  message = "{filler}My domain is p\u{430}ypal\u{200b}.com"
  io.save("message.txt", message)

  :started(child) = exec.start("{program} message.txt", options) else panic("it didn't start")
  terminal = Exec.stream(child, :input) else panic("it has no terminal")
  var screen = tui.Pane.new(80, 24, 0)
  wait_for(terminal, edit screen, "Has odd characters")
  terminal.add("\tpaypal.com".bytes)
  wait_for(terminal, edit screen, "Looks like paypal.com")
  terminal.add("\x0e\x0b".bytes)  // Ctrl-N and Ctrl-K
  wait_for(terminal, edit screen, "remove U+200B")
  terminal.add("\r".bytes)
  wait_for(terminal, edit screen, "My domain is paypal.com")
  terminal.add("\x05\x1b[200~Kind\u{a0}regards\x1b[201~".bytes)  // Ctrl-E and a paste
  wait_for(terminal, edit screen, "Kind‹NBSP›regards")
  terminal.add("\x11".bytes)

  // Read to the end, since it can't end while the terminal's buffer is full.
  var printed = List<u8>()
  while tasks.limit_waits(60s, () => terminal.next()) is some(output) { printed.extend(output) }
  if not printed.contains("character 2 (line 13001, column 15) is U+0430") {
    panic("it printed {printed.utf8_lossy()}")
  }

  if not exec.wait_for_end(child) is :exited(0) { panic("it didn't end cleanly") }
}
