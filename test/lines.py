#!/usr/bin/env python3
"""A dealt card's line makes that card again, apart from its foot."""
import re

from program import figures, make


def without_feet(files):
    return {name: re.sub(r"(?m)^.*>Card \d+ · .*\n", "", page) for name, page in files.items()}


for steps in range(1, 7):
    dealt_key, dealt = make("-n", 30, "--seed", 11, "--steps", steps, "--lines")
    lines = re.findall(r"(?m)^  Figure: (.*)", dealt_key)
    key, files = make(*figures(lines), "--steps", steps, "--lines")
    assert dealt_key == f"Seed 11\n\n{key}", f"the key differs with --steps {steps}"
    assert without_feet(files) == without_feet(dealt), f"a card differs with --steps {steps}"
