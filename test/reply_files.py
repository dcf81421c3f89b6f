#!/usr/bin/env python3
"""Checks that whatever --reply names, the program either keeps the reply there or says why not."""
import os
import pathlib

from terminal import QUIT, SHIFT_TAB, Terminal


def run(reply_file, once_open=lambda: None):
    """Types a reply and quits, if the editor opens. Returns the exit code and the output."""
    terminal = Terminal("--reply", reply_file, patience=20)
    if terminal.shows(b"Message"):
        once_open()
        terminal.press(SHIFT_TAB + b"Hello" + QUIT)

    return terminal.wait_for_exit(), terminal.output


os.mkfifo("pipe")
os.mkdir("folder")
os.symlink("pipe", "link-to-pipe")
for name in ["pipe", "link-to-pipe", "folder", "/dev/stdout", "/dev/tty", "/dev/null"]:
    code, output = run(name)
    assert code == 1 and b"ordinary file" in output and b"Message" not in output, (name, output)

pathlib.Path("draft.txt").write_text("")
os.symlink("target.txt", "link")
for name in ["new.txt", "draft.txt", "link"]:
    assert run(name)[0] == 0 and pathlib.Path(name).read_text() == "Hello", name

# Whatever takes the file's place while the editor is open is left alone.
for name, make in {
    "new-pipe": os.mkfifo,
    "new-folder": os.mkdir,
    "not-utf8": lambda name: pathlib.Path(name).write_bytes(b"\xff"),
}.items():
    code, output = run(name, lambda: make(name))
    assert code == 1 and b"Hello\r\ninspect: can't save" in output, (name, output)

assert pathlib.Path("new-pipe").is_fifo() and pathlib.Path("not-utf8").read_bytes() == b"\xff"
