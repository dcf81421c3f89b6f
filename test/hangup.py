#!/usr/bin/env python3
"""Closes the terminal under the built program, and checks that the reply reached its file."""
import os
import pathlib
import pty
import signal
import termios

signal.alarm(60)
message = "It's sh\u043ep.com"
pathlib.Path("message.txt").write_text(message, "utf-8")

program = os.environ["PROGRAM"]
child, terminal = pty.fork()
if child == 0:
    termios.tcsetwinsize(0, (24, 80))
    os.execv(program, [program, "message.txt", "--account", "shop.com", "--reply", "reply.txt"])


def wait_for(text):
    seen = b""
    while text not in seen:
        seen += os.read(terminal, 65536)


wait_for(b"Message")
os.write(terminal, b"\x05")  # Ctrl-E
wait_for(b"explanation")
os.close(terminal)
os.waitpid(child, 0)

assert "character 3 (line 1, column 8) is U+043E" in pathlib.Path("reply.txt").read_text("utf-8")
assert pathlib.Path("message.txt").read_text("utf-8") == message
