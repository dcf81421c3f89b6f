// These tests run the real main in one window or in several, on one simulated disk.
import sim
import unix
import extra/tui
import server/scenarios { HostProcess, read_file, remove_file, start_command, write_file }
import ./keyboard { backspace, quit, save, select_all, shift_tab }
import ./main

fn start_window() -> HostProcess {
  window = start_command("--reply reply.txt", has_terminal: true)
  press(window, shift_tab)
  window
}

fn press(window: HostProcess, keys: Str) {
  window.type_text(keys)
  scenarios.wait(1s)
}

fn status_line(window: HostProcess) -> Text {
  var pane = tui.Pane.new(80, 24, 0)
  _ = pane.push(window.terminal_output().bytes)
  pane.frame(0).text().lines()[21]
}

// Returns the line that the window printed once it had left its screen, if it printed one.
fn printed(window: HostProcess) -> Text? {
  after_screen = try window.terminal_output().split_text("\x1b[?1049l").list().last()
  after_screen.lines().first_where(line => not line.starts_with("inspect: ")).map(line => "{line}")
}

// Ends the window with Ctrl-Q, and returns its exit code and what it printed.
fn close(window: HostProcess) -> (Int?, Text?) {
  press(window, quit)
  (window.exit_code(), printed(window))
}

test "a draft is carried on exactly as it was" with scenarios {
  scenarios.run(main.main, autostart: false, () => {
    write_file("reply.txt", "\u{feff}Dear\u{a0}Ann,\r\n")
    window = start_window()
    press(window, "Hello")
    expect close(window) == (0, none)
    expect read_file("reply.txt") == "\u{feff}Dear\u{a0}Ann,\r\nHello"
  })
}

test "a draft that's been deleted is saved as empty" with scenarios {
  scenarios.run(main.main, autostart: false, () => {
    write_file("reply.txt", "Hello")
    window = start_window()
    press(window, select_all + backspace)
    expect close(window) == (0, none) and read_file("reply.txt") == ""
  })
}

test "Ctrl-S saves, and what's typed later is saved at the end" with scenarios {
  scenarios.run(main.main, autostart: false, () => {
    window = start_window()
    press(window, "one{save}")
    expect status_line(window) == "Saved the reply." and read_file("reply.txt") == "one"
    press(window, " two")
    expect close(window) == (0, none) and read_file("reply.txt") == "one two"
  })
}

test "the reply is saved after a signal" with scenarios {
  scenarios.run(main.main, autostart: false, () => {
    window = start_window()
    press(window, "Hello")
    window.signal(each(unix.SignalKind.term, :hup))
    expect window.wait_for_exit(1s) is not none and read_file("reply.txt") == "Hello"
  })
}

test "the reply is saved when the input ends" with scenarios {
  scenarios.run(main.main, autostart: false, () => {
    window = start_window()
    press(window, "Hello")
    window.close_input()
    expect window.wait_for_exit(1s) == 130 and read_file("reply.txt") == "Hello"
  })
}

test "a reply that can't be saved is printed" with scenarios {
  scenarios.run(main.main, autostart: false, () => {
    window = start_window()
    scenarios.set_disk_fault(:full)
    press(window, "Hello{save}")
    expect status_line(window).starts_with("Not saved")
    expect close(window) == (1, "Hello")
    expect window.terminal_output().contains("can't save the reply")
  })
}

test "a saved reply whose file has gone is written again" with scenarios {
  scenarios.run(main.main, autostart: false, () => {
    window = start_window()
    press(window, "mine{save}")
    remove_file("reply.txt")
    expect close(window) == (0, none) and read_file("reply.txt") == "mine"
  })
}

test "a file that's been given other text is left alone, and the reply is printed" with scenarios {
  scenarios.run(main.main, autostart: false, () => {
    window = start_window()
    press(window, "mine{save}")
    write_file("reply.txt", "other")
    if each(true, false) {
      press(window, save)
      expect status_line(window).starts_with("Not saved: something else has changed")
    }

    expect close(window) == (1, "mine") and read_file("reply.txt") == "other"
  })
}

test "that's so after a signal too" with scenarios {
  scenarios.run(main.main, autostart: false, () => {
    window = start_window()
    press(window, "mine{save}")
    write_file("reply.txt", "other")
    window.signal(:term)
    expect window.wait_for_exit(1s) is not none
    expect printed(window) == "mine" and read_file("reply.txt") == "other"
  })
}

test "a file that's been given the reply again counts as saved" with scenarios {
  scenarios.run(main.main, autostart: false, () => {
    window = start_window()
    press(window, "mine{save}")
    write_file("reply.txt", "other")
    press(window, save)
    write_file("reply.txt", "mine")
    expect close(window) == (0, none) and read_file("reply.txt") == "mine"
  })
}

test "the second of two windows to quit leaves the first one's reply" with scenarios {
  scenarios.run(main.main, autostart: false, () => {
    (first, second) = (start_window(), start_window())
    is_typed_in = each(true, false)
    press(first, "AAA")
    if is_typed_in { press(second, "BBB") }
    expect close(first) == (0, none)
    expect close(second) == if is_typed_in { (1, "BBB") } else { (0, none) }
    expect read_file("reply.txt") == "AAA"
  })
}

// What's known of a window: its reply, and what it opened or last saved.
data Agent { reply: Text, seen: Text, has_had_text: Bool }

// Saves by README.md's rule, and returns whether the reply is then in the file.
fn Agent.save(edit self, edit file: Text?) -> Bool {
  if file is some(held) and held != @reply and held != @seen { return false }

  (file, @seen) = (@reply, @reply)
  @has_had_text = @has_had_text or not @reply.is_empty()
  true
}

type Side = Int where 0 <= it < 2
type Contents = missing | empty | draft | other

// The last two are another program's doing.
type Step = type_in(Side) | erase(Side) | save_in(Side) | set_file(Contents) | copy_to_file(Side)
type Steps = List<Step> where it.size <= 6

fn set_file(contents: Contents) -> Text? {
  if contents is :missing {
    if read_file("reply.txt") is not none { remove_file("reply.txt") }
  } else {
    write_file("reply.txt", if contents is :empty { "" } else { contents.name })
  }

  read_file("reply.txt")
}

test "whatever happens to the file, each reply ends in it or printed, and no other text is lost" (
  at_first: Contents,
  steps: Steps,
  is_stopped: [Bool; 2],
) with scenarios {
  set_time_limit(120s)
  scenarios.run(main.main, autostart: false, () => {
    var file = set_file(at_first)
    opened = file else ""
    windows = [start_window(), start_window()]
    var agents =
      List.filled(2, Agent { reply: opened, seen: opened, has_had_text: not opened.is_empty() })
    for step in steps {
      match step {
        :type_in(side) => {
          press(windows[side], "{side}")
          agents[side].reply.add("{side}")
        }
        :erase(side) => {
          press(windows[side], "{select_all}{backspace}")
          agents[side].reply.clear()
        }
        :save_in(side) => {
          press(windows[side], save)
          expect status_line(windows[side]).starts_with("Saved") == agents[side].save(edit file)
        }
        :set_file(contents) => file = set_file(contents)
        :copy_to_file(side) => {
          write_file("reply.txt", agents[side].reply)
          file = copy agents[side].reply
        }
      }

      expect read_file("reply.txt") == file
    }

    for side, window in windows {
      edit agent = agents[side]
      is_kept = (agent.reply.is_empty() and not agent.has_had_text) or agent.save(edit file)
      if is_stopped[side] {
        window.signal(:term)
        expect window.wait_for_exit(1s) == 143
      } else {
        expect close(window).0 == if is_kept { 0 } else { 1 }
      }

      expect printed(window) == if is_kept { none } else { agent.reply }
      expect read_file("reply.txt") == file
    }
  })
}

// Ending takes fewer file operations than this.
const last_operation = 40

test "of two windows that end at the same instant, one saves and the other prints" with scenarios {
  scenarios.run(main.main, autostart: false, () => {
    _ = set_file(each(Contents.missing, :empty))
    (first, second) = (start_window(), start_window())
    press(first, "AAA")
    press(second, "BBB")

    // The first is held up before each of its file operations in turn, while the second quits.
    operation = each(1..=last_operation)
    (_, meanwhile) =
      sim.pause_at_file_operation(operation, 1m, () => close(first), _ => close(second))
    if operation == last_operation { expect meanwhile is none }
    if meanwhile is none { _ = close(second) }

    expect [first, second].map(window => window.wait_for_exit(1m)).count(code => code == 0) == 1
    kept = [read_file("reply.txt"), printed(first) else printed(second)]
    expect kept == ["AAA", "BBB"] or kept == ["BBB", "AAA"]
  })
}
