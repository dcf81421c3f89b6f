#!/usr/bin/env python3
"""Times Ctrl-R in the built program, on messages of a megabyte with twenty names on file."""
import itertools
import os
import pathlib
import signal
import time

from terminal import CHECK, Terminal

signal.alarm(120)
names = [f"shop{letter}.example.com" for letter in "abcdefghijklmnopqrst"]

# Each of these is a different spelling, and is close to every name.
cased = itertools.product(*({char, char.upper()} for char in "shopz.example.com"))
messages = {
    "prose": "Спасибо, the order arrived on time and nothing was missing from the box.\n" * 13_000,
    "names": " ".join(names * 2_800),
    "spellings": " ".join(["".join(chars) for chars in cased] * 2),
    "Japanese": "私の名前は山口太郎です。" * 28_000,
}

for title, message in messages.items():
    pathlib.Path("big.txt").write_text(message + "\nIt's Shopa.example.com", "utf-8")
    assert os.path.getsize("big.txt") >= 1_000_000, f"{title} is too short"

    terminal = Terminal("big.txt", *(f"--account={name}" for name in names))
    terminal.wait_for(b"quit")
    start = time.monotonic()
    terminal.press(CHECK)
    terminal.wait_for(b"close,")
    seconds = time.monotonic() - start
    terminal.close()
    assert seconds < 3, f"the check took {seconds:.1f} s on {title}"
