// These tests run the real main on a fake terminal. Time is simulated, so waiting takes no time.
import sockets { FakeSignals }
import system { FakeDisk, FakeEnv, FakeLog, FakeStdin, FakeStdout }
import unix { FakeTerminal }
import ./keyboard {
  clean, ctrl_c, enter, explain, next, paste, quit, save, select_all, shift_left, shift_tab,
}

with Env = FakeEnv.new(),
  Fs, Disk, FileInfo, FileControl = FakeDisk.new(),
  Log = FakeLog.new(),
  Signals = FakeSignals.new(),
  Stdin = FakeStdin { input: [], stays_open: true },
  Stdout, Console = FakeStdout.new(),
  Terminal = FakeTerminal.new()

// Runs the program with these arguments, and types the keys a second later.
fn run_with(arguments: Str, keys: Str) -> u8 {
  run_as_written()  // If the keys were lost, the program would rightly keep running.
  Env.arguments = arguments.words().map(word => "{word}")
  Stdin.after(1s, keys)
  main()
}

fn was_logged(words: Str) -> Bool { Log.lines.any(line => line.contains(words)) }

test "Ctrl-Q quits, puts the terminal back and prints the reply" {
  expect run_with("", "{shift_tab}Hello{quit}") == 0 and Terminal.mode is :normal
  expect Stdout.out.ends_with("Hello\n")
}

test "a message is cleaned and explained, and only the reply's file is written" {
  message = "\u{feff}sh\u{43e}p.com"
  io.save("message.txt", message)
  expect run_with("message.txt -a shop.com -r reply.txt", "{clean}{enter}{explain}{quit}") == 0
  expect read_exactly("message.txt") == message
  expect read_exactly("reply.txt").contains("character 1 (line 1, column 1) is U+FEFF")
}

test "Ctrl-K and Enter leave a reply that has nothing to clean" {
  io.save("message.txt", "Hello")
  io.save("reply.txt", "Dear Ann, thanks.")
  expect run_with("message.txt -r reply.txt", "{shift_tab}{select_all}{clean}x{enter}{quit}") == 0
  expect read_exactly("reply.txt") == "Dear Ann, thanks."
}

test "the terminal is put back after a signal, and the program ends by that signal" {
  signal = each(unix.SignalKind.term, :hup)
  Signals.after(2s, signal)
  _ = run_with("-r reply.txt", "{shift_tab}Hello")
  expect Terminal.mode is :normal and Signals.exit_signal == signal
}

// Saving is tested in saving.tests, but a terminal there can't be made to fail.
test "the reply is saved even if the terminal can't be put back" {
  Terminal.set_input_mode.answer_next(:done(:normal))
  Terminal.set_input_mode.answer_next(:failed(:other))
  _ = run_with("-r reply.txt", "{shift_tab}Hello{quit}")
  expect read_exactly("reply.txt") == "Hello"
}

test "a pasted escape sequence never reaches the terminal" {
  expect run_with("", "{shift_tab}{paste("\x1b]0;owned\x07\u{202e}")}{quit}") == 0
  expect Stdout.out.ends_with("[U+001B]]0;owned[U+0007][U+202E]\n")
  expect not Stdout.out.contains("\x1b]0;owned")
}

test "nor does one in the message, on the account or in the explanation" {
  io.save("message.txt", "sh\x1b]0;owned\x07op \u{9b}31m \u{202e}sh\u{43e}p")
  expect run_with(
    "message.txt -a shop\x1b]0;owned\x07",
    "{next}{explain}{next}{explain}{clean}{enter}{quit}",
  ) == 0
  expect Stdout.out.contains("U+001B")
  expect ["\x1b]0;owned", "\x07", "\u{9b}", "\u{202e}"].all(bad => not Stdout.out.contains(bad))
}

test "it refuses a message that's missing, isn't UTF-8 or would be overwritten" {
  io.save("bad.txt", [0x61, 0xff])
  io.save("good.txt", "hello")
  expect run_with("gone.txt", "") == 1 and was_logged("no such file")
  expect run_with("bad.txt", "") == 1 and was_logged("UTF-8")
  expect run_with("good.txt -r good.txt", "") == 1 and was_logged("would overwrite")
}

test "it refuses a name on the account that isn't UTF-8" {
  name = system.decode_file_name(concat(["caf", [0xe9], ".com"]))
  expect run_with("-a {name}", quit) == 1 and was_logged("UTF-8")
}

test "it refuses a device as the reply's file" {
  expect run_with("-r /dev/null", "{shift_tab}Hello{quit}") == 1 and was_logged("ordinary file")
}

test "Ctrl-C copies the selection or else the whole text, exactly" {
  expect run_with("", "a\u{200b}b{ctrl_c}{shift_left}{ctrl_c}{quit}") == 0
  expect Stdout.out.contains(tui.copy_to_clipboard("a\u{200b}b"))
  expect Stdout.out.contains(tui.copy_to_clipboard("b"))
}

test "Ctrl-C and Ctrl-S say what they did, or why they did nothing" {
  (keys, notice) = each(
    (ctrl_c, "There's nothing to copy here. Ctrl-Q quits."),
    ("a\u{200b}b{ctrl_c}", "Sent 3 characters to the terminal's clipboard."),
    (save, "There's no --reply file, so the reply will be printed when you quit."),
  )
  Stdin.after(2s, quit)
  expect run_with("", keys) == 0 and Stdout.out.contains(notice)
}

test "the end of the input isn't a success" {
  Stdin.stays_open = false
  expect main() == 130
}

test "it says so if there's no terminal" {
  Terminal.attached = false
  expect main() == 1 and was_logged("can't use the terminal")
}
