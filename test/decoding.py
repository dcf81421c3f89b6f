#!/usr/bin/env python3
"""Checks Ctrl-D in the built program against Python's Punycode, and on a name of a megabyte."""
import pathlib
import random
import re
import signal
import time

from terminal import DECODE, DOWN, QUIT, RIGHT, TAB, Terminal

signal.alarm(120)


def run(message, keys):
    """Returns the reply after these keys, and how many seconds they took."""
    pathlib.Path("message.txt").write_text(message, "utf-8")
    reply = pathlib.Path("reply.txt")
    reply.write_text("")
    terminal = Terminal("message.txt", "--reply", "reply.txt", columns=160)
    terminal.wait_for(b"quit")
    start = time.monotonic()
    terminal.press(keys + QUIT)
    assert terminal.wait_for_exit() == 0, "it didn't end cleanly"
    return reply.read_bytes().decode(), time.monotonic() - start


def meaning(punycode):
    """Python takes surrogates and a hyphen that comes first, so the answer has to encode back."""
    try:
        text = punycode.encode().decode("punycode")
        text.encode("utf-8")
    except UnicodeError:
        return None

    is_valid = text.encode("punycode").decode() == punycode
    return text if is_valid and not text.isascii() and len(punycode) <= 59 else None


def random_char():
    limit = random.choice([0x100, 0x500, 0x2100, 0x10000, 0x110000])
    return random.choice([random.choice("abz09-"), chr(random.randrange(0x80, limit))])


random.seed(3492)
parts = []
for _ in range(200):
    text = "".join(random_char() for _ in range(random.randint(1, 25)))
    parts.append(text.encode("punycode").decode())
    parts.append("".join(random.choices("abcdkxyz0189-", k=random.randint(1, 12))))

# Ctrl-D goes to the reply if it adds anything, and Tab comes back.
keys = b"".join(DECODE + (TAB if meaning(part) else b"") + DOWN for part in parts)
reply, _ = run("".join(f"xn--{part}\n" for part in parts), keys)
paragraphs = re.findall(r'^"(.+)" in your message \(line (\d+), column 1\) stands for "(.+)":\n((?:- .+\n)+)', reply, re.M)
expected = [(line, part, meaning(part)) for line, part in enumerate(parts, 1) if meaning(part)]
assert 150 < len(paragraphs) == len(expected) < 350, f"{len(paragraphs)} of {len(expected)} were decoded"

for (name, given_line, quoted, items), (line, part, text) in zip(paragraphs, expected):
    assert (name, int(given_line)) == (f"xn--{part}", line)
    assert re.sub(r"\[U\+(\w+)\]", lambda code: chr(int(code[1], 16)), quoted) == text, name
    cited = [(str(number), f"{ord(char):04X}") for number, char in enumerate(text, 1) if not char.isascii()]
    assert re.findall(r"^- Character (\d+) of that is U\+(\w+), ", items, re.M) == cited, name

huge = "xn--mnchen-3ya." * 67_000
reply, seconds = run(huge, DECODE)
assert reply.count("\n") == 67_001
assert reply.endswith(f"- Character {8 * 67_000 - 6} of that is U+00FC, Latin small letter ü.\n")
assert seconds < 10, f"decoding a megabyte took {seconds:.1f} s"

# A move within the name mustn't decode it again.
_, seconds = run(huge, RIGHT * 1000)
assert seconds < 2, f"1,000 moves in a name of a megabyte took {seconds:.1f} s"
