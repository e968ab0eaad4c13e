#!/usr/bin/env python3
"""Reads the saved cards as a teacher with a ruler would, using nothing but the SVG files."""
import itertools
import math
import os
import re
import subprocess
import xml.etree.ElementTree as xml
from fractions import Fraction
from pathlib import Path

BLUR = 0.03  # Coordinates are written to two places.


def named(root, name):
    return [node for node in root.iter() if name in node.get("class", "").split()]


def shapes(root, name):
    return [
        [tuple(map(float, pair.split(","))) for pair in node.get("points").split()]
        for node in named(root, name)
    ]


def edges(ring):
    return list(zip(ring, ring[1:] + ring[:1]))


def area(ring):
    return abs(sum(a[0] * b[1] - a[1] * b[0] for a, b in edges(ring))) / 2


def is_on(point, a, b):
    off_line = 2 * area([a, b, point]) / math.dist(a, b)
    return off_line < BLUR and max(math.dist(a, point), math.dist(b, point)) < math.dist(a, b) + BLUR


def covers_share(picture, rings, share):
    return abs(sum(map(area, rings)) / area(shapes(picture, "rim")[0]) - share) < 0.001


def check_front(front, answer):
    [rim] = shapes(front, "rim")
    dots = [(float(node.get("cx")), float(node.get("cy"))) for node in named(front, "mark")]
    cuts = shapes(front, "cut")
    assert all(end in dots for cut in cuts for end in cut), "a cut ends off the dots"
    assert all(corner in dots for corner in rim), "a corner has no dot"

    # Each length between two neighboring dots, with the number of ticks across it.
    ticks = [((a[0] + b[0]) / 2, (a[1] + b[1]) / 2) for a, b in shapes(front, "tick")]
    lengths = []
    for start, end in edges(rim):
        row = sorted((dot for dot in dots if is_on(dot, start, end)), key=lambda d: math.dist(start, d))
        for a, b in zip(row, row[1:]):
            assert abs(math.dist(a, b) * (len(row) - 1) - math.dist(start, end)) < 4 * BLUR
            lengths.append((math.dist(a, b), sum(is_on(tick, a, b) for tick in ticks)))
    for (first, first_ticks), (second, second_ticks) in itertools.combinations(lengths, 2):
        assert first_ticks > 0 and (abs(first - second) < BLUR) == (first_ticks == second_ticks)

    shaded = shapes(front, "shaded")
    for a, b in (edge for region in shaded for edge in edges(region)):
        assert any(is_on(a, *line) and is_on(b, *line) for line in cuts + edges(rim))
    assert covers_share(front, shaded, answer), "the answer isn't what's shaded"


def sides_of(written_sum):
    """The values on the left and the right of a sum, with none for the word "height"."""
    words = [
        "Fraction({})".format(",".join(part.text for part in named(term, "term")))
        if term.get("class") == "fraction"
        else {"×": "*", "−": "-", "height": "None"}.get(term.text, term.text)
        for term in written_sum
    ]
    return [eval(side, {"Fraction": Fraction}) for side in " ".join(words).split("=")]


def check_step(step):
    for written_sum in named(step, "sum"):
        left, right = sides_of(written_sum)
        assert left is None or left == right, "a sum is wrong"

    if tiles := shapes(step, "tile"):
        sides = [sorted(math.dist(a, b) for a, b in edges(tile)) for tile in tiles]
        assert all(len(each) == 3 and math.dist(each, sides[0]) < 2 * BLUR for each in sides)
        assert covers_share(step, tiles, 1)
        assert str(len(tiles)) in " ".join(node.text for node in named(step, "words")).split()

    rim = shapes(step, "rim")[0]
    wholes = {"base": math.dist(rim[0], rim[1]), "height": math.dist(rim[0], rim[len(rim) // 2 + 1])}
    for kind, whole in wholes.items():
        labels = [Fraction(named(label, "bold")[0].text) for label in named(step, kind + "-label")]
        for line, label in zip(shapes(step, kind), labels, strict=True):
            assert abs(math.dist(*line) - label * whole) < BLUR, "a label is wrong"

    if sums := named(step, "sum"):
        left, total = sides_of(sums[-1])
        kept = shapes(step, "shaded") + shapes(step, "held")
        assert left is None or covers_share(step, kept, total), "a picture doesn't match its sum"


def check_room(steps):
    """Each step's writing stays below its own rule and above the next, or the note at the foot."""
    tops = [shapes(step, "frame")[0][0][1] for step in steps]
    for step, top in zip(steps, tops):
        bottom = min((other for other in tops if other > top), default=950)
        for node in named(step, "words") + named(step, "term"):
            assert top + float(node.get("font-size")) < float(node.get("y")) < bottom, "it overflows"


def check_card(front_path, max_steps):
    back = xml.parse(str(front_path).replace("front", "back")).getroot()
    top, bottom = (int(node.text) for node in named(named(back, "answer")[0], "term"))
    assert math.gcd(top, bottom) == 1 and 0 < top < bottom <= 12
    answer = Fraction(top, bottom)
    check_front(xml.parse(front_path).getroot(), answer)

    steps = named(back, "step")
    assert 1 <= len(steps) <= max_steps
    check_room(steps)
    for step in steps:
        check_step(step)
    if sums := named(steps[-1], "sum"):
        assert sides_of(sums[-1])[1] == answer, "the explanation ends somewhere else"
    else:
        assert answer == Fraction(1, 2) and named(steps[-1], "center")
    return f"{top}/{bottom}"


for max_steps in range(1, 7):
    folder = Path(f"steps-{max_steps}")
    options = ["-n", "60", "--seed", str(max_steps), "--steps", str(max_steps), "-o", folder]
    key = subprocess.check_output([os.environ["PROGRAM"], *options], text=True)
    answers = []
    for path in sorted(folder.glob("*-front.svg")):
        print(path)
        answers.append(check_card(path, max_steps))
    assert len(answers) == 60 and answers == re.findall(r"^Card \d+: (\S+)", key, re.MULTILINE)
