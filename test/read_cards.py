#!/usr/bin/env python3
"""Deals a deck for each number of steps, and holds its key to what its cards show."""
from pathlib import Path

from cards import check_card
from program import key_of
from taste import check_dealt, views


def check_decks():
    keys = ""
    for max_steps in range(1, 7):
        folder = Path(f"steps-{max_steps}")
        key = key_of("-n", 60, "--seed", max_steps, "--steps", max_steps, "-o", folder)
        entries, seen = [], set()
        for number, path in enumerate(sorted(folder.glob("*-front.svg")), 1):
            print(path)
            footer = f"Card {number} · seed {max_steps} · steps {max_steps} · shape both"
            pie, shaded, entry = check_card(path, footer, max_steps)
            check_dealt(pie, shaded)
            assert (pie.sides, tuple(pie.cuts)) not in seen, "an earlier card has these cuts"
            seen.update((pie.sides, view) for view in views(pie))
            entries.append(f"Card {number}: {entry}\n")
        assert len(entries) == 60 and key == f"Seed {max_steps}\n\n" + "".join(entries)
        keys += key

    # A check shows nothing unless some card needs it.
    for phrase in [
        "Count them", "similar", "half of the pie", "a strip", "strips, each", "triangles, each",
        "From the whole", "Start with", "Take away", "Add ", "  6. ",
    ]:
        assert phrase in keys, f"no card says {phrase!r}"


check_decks()
