#!/usr/bin/env python3
"""Plays README.md's examples on the built server, with a connection for each terminal."""
import re
from collections import defaultdict
from pathlib import Path

from relay import TOKEN, Client, serving

README = (Path(__file__).resolve().parent.parent / "README.md").read_text(encoding="utf-8")
PLACEHOLDER = re.compile(r"<[\w-]+>")


def expect_line(line, shown, secrets):
    """Checks that the line is as shown, and notes the secret that each placeholder stands for."""
    pattern = "([0-9a-f]{32})".join(map(re.escape, PLACEHOLDER.split(shown)))
    match = re.fullmatch(pattern, line)
    assert match, f"README.md shows {shown!r}, but the server sent {line!r}"
    secrets.update(zip(PLACEHOLDER.findall(shown), match.groups()))


def check_examples():
    blocks = re.findall(r"^    # (.+)\n((?:    .+\n)+)", README, re.MULTILINE)
    assert blocks
    terminals, secrets = defaultdict(Client), {"<token>": TOKEN}
    for party, block in blocks:
        for shown in map(str.strip, block.splitlines()):
            if shown.startswith("> "):
                typed = PLACEHOLDER.sub(lambda name: secrets[name[0]], shown[2:])
                terminals[party].socket.sendall(f"{typed}\n".encode())
            else:
                expect_line(terminals[party].read(), shown, secrets)


with serving():
    check_examples()
