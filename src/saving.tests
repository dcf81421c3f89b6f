// These tests run windows of the real main beside each other, on one simulated disk.
import extra/tui
import server/scenarios { HostProcess, read_file, remove_file, start_command, write_file }
import ./main

const to_reply = "\x1b[Z"
const save = "\x13"
const quit = "\x11"

fn start_window() -> HostProcess {
  window = start_command("--reply reply.txt", has_terminal: true)
  press(window, to_reply)
  window
}

fn press(window: HostProcess, keys: Str) {
  window.type_text(keys)
  scenarios.wait(1s)
}

fn status_line(window: HostProcess) -> Text {
  var pane = tui.Pane.new(80, 24, 0)
  _ = pane.push(window.terminal_output().bytes)
  pane.frame(0).text().lines()[21]
}

// Returns the line that the window printed once it had left its screen, if it printed one.
fn printed(window: HostProcess) -> Text? {
  after_screen = try window.terminal_output().split_text("\x1b[?1049l").list().last()
  after_screen.lines().first_where(line => not line.starts_with("inspect: ")).map(line => "{line}")
}

// Ends the window with Ctrl-Q, and returns its exit code and what it printed.
fn close(window: HostProcess) -> (Int?, Text?) {
  press(window, quit)
  (window.exit_code(), printed(window))
}

test "a saved reply whose file has gone is written again" with scenarios {
  scenarios.run(main.main, autostart: false, () => {
    window = start_window()
    press(window, "mine{save}")
    remove_file("reply.txt")
    expect close(window) == (0, none) and read_file("reply.txt") == "mine"
  })
}

test "a file that's been given other text is left alone, and the reply is printed" with scenarios {
  scenarios.run(main.main, autostart: false, () => {
    window = start_window()
    press(window, "mine{save}")
    write_file("reply.txt", "other")
    if each(true, false) {
      press(window, save)
      expect status_line(window).starts_with("Not saved: something else has changed")
    }

    expect close(window) == (1, "mine") and read_file("reply.txt") == "other"
  })
}

test "that's so after a signal too" with scenarios {
  scenarios.run(main.main, autostart: false, () => {
    window = start_window()
    press(window, "mine{save}")
    write_file("reply.txt", "other")
    window.signal(:term)
    expect window.wait_for_exit(1s) is not none
    expect printed(window) == "mine" and read_file("reply.txt") == "other"
  })
}

test "a file that's been given the reply again counts as saved" with scenarios {
  scenarios.run(main.main, autostart: false, () => {
    window = start_window()
    press(window, "mine{save}")
    write_file("reply.txt", "other")
    press(window, save)
    write_file("reply.txt", "mine")
    expect close(window) == (0, none) and read_file("reply.txt") == "mine"
  })
}

test "the second of two windows to quit leaves the first one's reply" with scenarios {
  scenarios.run(main.main, autostart: false, () => {
    (first, second) = (start_window(), start_window())
    is_typed_in = each(true, false)
    press(first, "AAA")
    if is_typed_in { press(second, "BBB") }
    expect close(first) == (0, none)
    expect close(second) == if is_typed_in { (1, "BBB") } else { (0, none) }
    expect read_file("reply.txt") == "AAA"
  })
}
