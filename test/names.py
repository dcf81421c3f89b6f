#!/usr/bin/env python3
"""Checks the codes and names in the bundled tables against Python's copy of Unicode."""
import pathlib
import re
import unicodedata

source = pathlib.Path(__file__).resolve().parent.parent / "src"
lookalikes = re.findall(r"^([0-9A-F]+) . (.+)$", (source / "lookalikes.txt").read_text("utf-8"), re.M)
hidden = re.findall(r"'\\u\{(\w+)\}' +=> \(\"\w+\", \"(.+)\"\)", (source / "hidden.stet").read_text("utf-8"))
assert len(lookalikes) > 100 and len(hidden) > 30, "the tables weren't found"

for code, name in lookalikes + hidden:
    char = chr(int(code, 16))
    # lookup also knows the aliases, which are all the names that control characters have.
    assert unicodedata.lookup(name) == char, f"U+{code} isn't {name}"
