#!/usr/bin/env python3
"""Closes the terminal under the built program, and checks that the reply reached its file."""
import pathlib
import signal

from terminal import EXPLAIN, Terminal

signal.alarm(60)
message = "It's sh\u043ep.com"
pathlib.Path("message.txt").write_text(message, "utf-8")

terminal = Terminal("message.txt", "--account", "shop.com", "--reply", "reply.txt")
terminal.wait_for(b"Message")
terminal.press(EXPLAIN)
terminal.wait_for(b"explanation")
terminal.close()

assert "character 3 (line 1, column 8) is U+043E" in pathlib.Path("reply.txt").read_text("utf-8")
assert pathlib.Path("message.txt").read_text("utf-8") == message
