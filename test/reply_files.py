#!/usr/bin/env python3
"""Checks that whatever --reply names, the program either keeps the reply there or says why not."""
import os
import pathlib
import pty
import select
import signal
import termios

program = os.environ["PROGRAM"]


def run(reply_file, once_open=lambda: None):
    """Types a reply and quits, if the editor opens. Returns the exit code and the output."""
    child, terminal = pty.fork()
    if child == 0:
        termios.tcsetwinsize(0, (24, 80))
        os.execv(program, [program, "--reply", reply_file])

    seen, has_typed = b"", False
    while select.select([terminal], [], [], 20)[0]:
        try:
            output = os.read(terminal, 65536)
        except OSError:  # Linux says this way that the program has ended.
            output = b""
        if not output:
            os.close(terminal)
            return os.waitstatus_to_exitcode(os.waitpid(child, 0)[1]), seen
        seen += output
        if b"Message" in seen and not has_typed:
            once_open()
            os.write(terminal, b"\x1b[ZHello\x11")  # Shift-Tab, a word and Ctrl-Q
            has_typed = True

    os.kill(child, signal.SIGKILL)
    raise AssertionError(f"it hung with --reply {reply_file}")


os.mkfifo("pipe")
os.mkdir("folder")
os.symlink("pipe", "link-to-pipe")
for name in ["pipe", "link-to-pipe", "folder", "/dev/stdout", "/dev/tty", "/dev/null"]:
    code, output = run(name)
    assert code == 1 and b"ordinary file" in output and b"Message" not in output, (name, output)

pathlib.Path("draft.txt").write_text("")
os.symlink("target.txt", "link")
for name in ["new.txt", "draft.txt", "link"]:
    assert run(name)[0] == 0 and pathlib.Path(name).read_text() == "Hello", name

# Whatever takes the file's place while the editor is open is left alone.
for name, make in {
    "new-pipe": os.mkfifo,
    "new-folder": os.mkdir,
    "not-utf8": lambda name: pathlib.Path(name).write_bytes(b"\xff"),
}.items():
    code, output = run(name, lambda: make(name))
    assert code == 1 and b"Hello\r\ninspect: can't save" in output, (name, output)

assert pathlib.Path("new-pipe").is_fifo() and pathlib.Path("not-utf8").read_bytes() == b"\xff"
