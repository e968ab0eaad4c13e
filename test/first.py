#!/usr/bin/env python3
"""--first changes the numbers in the key, the file names and the feet, and no puzzle."""
import re

from program import figures, make


def renumbered(made, first, digits, foot_ending):
    """What a run should make with --first, given what it made without."""
    def shifted(number):
        return str(int(number) + first - 1)

    def new_name(name):
        return re.sub(r"\d+", lambda m: shifted(m[0]).zfill(digits), name)

    def new_page(page):
        return re.sub(r">(Card|Map) (\d+)( · .*)<", lambda m: f">{m[1]} {shifted(m[2])}{m[3]}{foot_ending}<", page)

    key, files = made
    new_key = re.sub(r"(?m)^(Card|Map) (\d+):", lambda m: f"{m[1]} {shifted(m[2])}:", key)
    return new_key, {new_name(name): new_page(page) for name, page in files.items()}


def check_dealt():
    for shape in ["square", "hexagon", "both"]:
        options = ["-n", 12, "--seed", 7, "--shape", shape, "--lines"]
        plain = make(*options)
        for first, digits in [(2, 2), (88, 2), (89, 3), (989, 4), (9999, 5)]:
            expected = renumbered(plain, first, digits, f" · first {first}")
            assert make(*options, "--first", first) == expected, (shape, first)


def check_long_file():
    options = figures(["square A-C B-D", "hexagon A-D B-E C-F"] + ["square A-C B-CD1/2 shade 4"] * 998)
    key, files = make(*options)
    cards = {f"card-{number:04}-{side}.svg" for number in range(3, 1001) for side in ["front", "back"]}
    assert set(files) == {"map-0001.svg", "map-0002.svg"} | cards
    assert make(*options, "--first", 9999) == renumbered((key, files), 9999, 5, "")


check_dealt()
check_long_file()
