#!/usr/bin/env python3
"""Times Ctrl-R in the built program, on messages of a megabyte with twenty names on file."""
import itertools
import os
import pathlib
import pty
import signal
import termios
import time

signal.alarm(120)
names = [f"shop{letter}.example.com" for letter in "abcdefghijklmnopqrst"]

# Each of these is a different spelling, and is close to every name.
cased = itertools.product(*({char, char.upper()} for char in "shopz.example.com"))
messages = {
    "prose": "Спасибо, the order arrived on time and nothing was missing from the box.\n" * 13_000,
    "names": " ".join(names * 2_800),
    "spellings": " ".join(["".join(chars) for chars in cased] * 2),
    "Japanese": "私の名前は山口太郎です。" * 28_000,
}


def wait_for(terminal, text):
    seen = b""
    while text not in seen:
        seen += os.read(terminal, 65536)


for title, message in messages.items():
    pathlib.Path("big.txt").write_text(message + "\nIt's Shopa.example.com", "utf-8")
    assert os.path.getsize("big.txt") >= 1_000_000, f"{title} is too short"

    program = os.environ["PROGRAM"]
    child, terminal = pty.fork()
    if child == 0:
        termios.tcsetwinsize(0, (24, 80))
        os.execv(program, [program, "big.txt"] + [f"--account={name}" for name in names])

    wait_for(terminal, b"quit")
    start = time.monotonic()
    os.write(terminal, b"\x12")  # Ctrl-R
    wait_for(terminal, b"close,")
    seconds = time.monotonic() - start
    os.close(terminal)
    os.waitpid(child, 0)
    assert seconds < 3, f"the check took {seconds:.1f} s on {title}"
