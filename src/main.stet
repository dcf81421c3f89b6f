// inspect [MESSAGE] [--account NAME]... [--reply FILE]
//
// An editor for support replies, which exposes hidden marks and lookalike letters.
import cli
import io
import screen_io { ScreenIo }
import system
import terminal
import extra/term_ui as ui
import extra/tui
import ./app { App }
import ./hidden
import ./texts { Texts }
import ./view

// Shows why two names that look the same don't match, and helps to write the reply.
data Options {
  message: cli.File?,   // the customer's message, which is never changed
  account: List<Text>,  // a name that's on the customer's account
  reply: cli.File?,     // keep the reply in FILE, instead of printing it at the end
}

Options is cli.Cli {
  message as "MESSAGE", account as "-a --account NAME", reply as "-r --reply FILE"
}

// How long the program has to finish after a signal such as SIGTERM.
const time_to_stop = 5s

// How long a save waits for another window's, so that one that's stuck can't keep the reply back.
const time_for_turn = 5s

type Failure { message: LogLine }

type State {
  app: App,
  saved: Text,         // What was opened or last saved, which the file may no longer hold.
  has_had_text: Bool,  // Whether anything but an empty reply has been opened or saved.
}

// This doesn't drop a byte order mark or mend bad bytes, since either may be the very fault.
fn read_exactly(path: Path) -> Text {
  io.read(path).into_text() else fail io.error(path, :not_utf8)
}

// Reading a pipe or a device may never end, and saving to one wouldn't keep the reply.
fn read_draft(path: Path) -> Text {
  if io.stat(path) is some(stat) and stat.kind != :file {
    fail Failure {
      message: "--reply has to name an ordinary file. Without it, the reply is printed",
    }
  }

  read_exactly(path) catch io.Error { reason: :missing, .. } { "" }
}

fn load(options: Options) -> State {
  if options.message is some(source)
      and options.reply is some(draft)
      and io.is_same_file(source.path(), draft.path()) {
    fail Failure { message: "the reply would overwrite the message, so give it another file" }
  }

  message = if options.message is some(file) { read_exactly(file.path()) } else { "" }
  saved = if options.reply is some(file) { read_draft(file.path()) } else { "" }
  account = system.raw_name_bytes(options.account.join("\n")).into_text()
    else fail Failure { message: "a name on the account isn't UTF-8" }

  var texts = Texts.new(message, account, saved)
  texts.reply.move(:text_end, selects: false)
  State { app: App.new(texts), has_had_text: not saved.is_empty(), saved }
}

// Returns what to write over `held`, which is none if the file is missing.
fn replacement(held: [u8]?, saved: Str, reply: Str) -> List<u8> {
  claim succeeds == (held is none or held == saved.bytes or held == reply.bytes)
  claim if succeeds { result == reply.bytes }

  if held is some(text) and text != saved.bytes and text != reply.bytes {
    fail Failure { message: "something else has changed its file, so that's left alone" }
  }

  copy reply.bytes
}

fn save_reply(edit state: State, path: Path) {
  // `saved` changes only once the file has the very same text.
  claim never uses files except [io.update]
  claim if succeeds {
    state.saved == (old state).app.texts.reply.document.text()
      and any io.update(to, _, _, _) returned _ { to == path }
      and any replacement(_, _, _) returned bytes { bytes == state.saved }
  }

  claim if fails { state.saved == old state.saved }

  reply = state.app.texts.reply.document.text()
  io.update(
    path,
    wait: time_for_turn,
    held => replacement(held, state.saved, reply),
  ) catch io.Error(e) {
    fail Failure { message: "{e}" }
  }

  state.has_had_text = state.has_had_text or not reply.is_empty()
  state.saved = reply
}

// The terminal doesn't say whether it took the text, so the notice doesn't promise that.
fn copy_out(edit app: App) {
  text = app.text_to_copy()
  if text.is_empty() {
    app.notice = "There's nothing to copy here. Ctrl-Q quits."
  } else {
    ScreenIo.write(tui.copy_to_clipboard(text))
    app.notice =
      "Sent {text.char_count().with_noun("character", "characters")} to the terminal's clipboard."
  }
}

// The keys that reach outside the program.
fn outside_commands(edit state: State, reply_file: Path?) {
  if ui.is_pressed(:char('c'), mods: :ctrl) { copy_out(edit state.app) }
  if ui.is_pressed(:char('s'), mods: :ctrl) {
    path = reply_file else {
      state.app.notice = "There's no --reply file, so the reply will be printed when you quit."
      return
    }

    state.app.notice = "Saved the reply."
    save_reply(edit state, path) catch e { state.app.notice = "Not saved: {e.message}" }
  }
}

// Takes over the terminal, runs the view until it ends, and then puts the terminal back.
fn run_on_screen(edit state: State, reply_file: Path?) -> ui.Ending {
  options = ui.Options { uses_mouse: false }
  (ending, received) = terminal.full_screen(time_to_stop, screen => with ScreenIo = screen.io() {
    ui.run(edit state, options, (edit draft, edit provider) => with ui.View = edit provider {
      view.show(edit draft.app)
      outside_commands(edit draft, reply_file)
    })
  }) catch e {
    fail Failure { message: "can't use the terminal: {e}" }
  }

  // If a signal stopped the program, it exits by that signal once main has returned.
  if received is some(signal) { Signals.exit_with_signal(signal) }
  ending
}

// A reply may have a customer's control characters in it, which mustn't reach the terminal.
fn print_reply(reply: Str) {
  claim Console.print called
  claim before Console.print(line) {
    every char in line.chars { char is '\n' | '\t' or not char.is_unsafe_to_print() }
  }

  var safe = ""
  for char in reply.trim_suffix("\n").chars {
    is_safe = char is '\n' | '\t' or not char.is_unsafe_to_print()
    if is_safe { safe.push_char(char) } else { safe.add("[{hidden.code(char)}]") }
  }

  Console.print(safe)
}

// A file that can't be read isn't known to hold anything.
fn is_in_file(reply: Str, path: Path) -> Bool {
  claim if result {
    any io.read(from, _) returned held { from == path and held == reply.bytes }
  }

  (io.stat(path)?.kind == :file and io.read(path) == reply.bytes) catch _ { false }
}

// Saves the reply unless its file still has it, or prints it if it has no file or can't be saved.
fn keep_reply(edit state: State, reply_file: Path?) {
  spec written = (old state).app.texts.reply.document.text()
  claim (written.is_empty() and not old state.has_had_text)
    or any is_in_file(text, _) returned true { text == written }
    or (save_reply returned _ and state.saved == written)
    or any print_reply(text) returned _ { text == written }

  reply = state.app.texts.reply.document.text()
  if reply.is_empty() and not state.has_had_text { return }

  path = reply_file else return print_reply(reply)

  // Only reading is needed then, so a draft in a folder that can't be written to is no failure.
  if reply == state.saved and is_in_file(reply, path) { return }

  save_reply(edit state, path) catch e {
    print_reply(reply)
    fail Failure { message: "can't save the reply, so it's printed above: {e.message}" }
  }
}

fn run(options: Options) -> ui.Ending {
  // However the editing ends, the reply is kept.
  claim after run_on_screen(_, _) returned _ { keep_reply called }
  claim after run_on_screen(_, _) failed _ { keep_reply called }

  var state = load(options) catch io.Error(e) { fail Failure { message: "{e}" } }
  ending = run_on_screen(edit state, options.reply?.path()) catch failure {
    keep_reply(edit state, options.reply?.path())
    fail failure
  }

  keep_reply(edit state, options.reply?.path())
  ending
}

fn main() -> u8 {
  options = cli.read<Options>("inspect") catch e { return cli.report(e) }
  ending = run(options) catch failure { return io.report(1, "inspect: {failure.message}") }
  match ending {
    :quit => 0
    :interrupted => 130  // The input ended before she quit.
  }
}
