#!/usr/bin/env python3
"""Reads the saved cards as a teacher with a ruler would, using nothing but the SVG files."""
import math
import os
import re
import subprocess
import xml.etree.ElementTree as xml
from fractions import Fraction
from pathlib import Path

from exact import Pie, area, edges
from pictures import BLUR, Picture, named, shapes


def covers_share(picture, rings, share):
    return abs(sum(map(area, rings)) / area(shapes(picture, "rim")[0]) - share) < 0.001


def sides_of(written_sum):
    """The values on the left and the right of a sum, with none for the word "height"."""
    words = [
        "Fraction({})".format(",".join(part.text for part in named(term, "term")))
        if term.get("class") == "fraction"
        else {"×": "*", "−": "-", "height": "None"}.get(term.text, term.text)
        for term in written_sum
    ]
    return [eval(side, {"Fraction": Fraction}) for side in " ".join(words).split("=")]


def check_step(step):
    for written_sum in named(step, "sum"):
        left, right = sides_of(written_sum)
        assert left is None or left == right, "a sum is wrong"

    if tiles := shapes(step, "tile"):
        sides = [sorted(math.dist(a, b) for a, b in edges(tile)) for tile in tiles]
        assert all(len(each) == 3 and math.dist(each, sides[0]) < 2 * BLUR for each in sides)
        assert covers_share(step, tiles, 1)
        assert str(len(tiles)) in " ".join(node.text for node in named(step, "words")).split()

    rim = shapes(step, "rim")[0]
    wholes = {"base": math.dist(rim[0], rim[1]), "height": math.dist(rim[0], rim[len(rim) // 2 + 1])}
    for kind, whole in wholes.items():
        labels = [Fraction(named(label, "bold")[0].text) for label in named(step, kind + "-label")]
        for line, label in zip(shapes(step, kind), labels, strict=True):
            assert abs(math.dist(*line) - label * whole) < BLUR, "a label is wrong"

    if sums := named(step, "sum"):
        left, total = sides_of(sums[-1])
        kept = shapes(step, "shaded") + shapes(step, "held")
        assert left is None or covers_share(step, kept, total), "a picture doesn't match its sum"


def check_room(steps):
    """Each step's writing stays below its own rule and above the next, or the note at the foot."""
    tops = [shapes(step, "frame")[0][0][1] for step in steps]
    for step, top in zip(steps, tops):
        bottom = min((other for other in tops if other > top), default=950)
        for node in named(step, "words") + named(step, "term"):
            assert top + float(node.get("font-size")) < float(node.get("y")) < bottom, "it overflows"


def check_card(front_path, max_steps):
    back = xml.parse(str(front_path).replace("front", "back")).getroot()
    top, bottom = (int(node.text) for node in named(named(back, "answer")[0], "term"))
    assert math.gcd(top, bottom) == 1 and 0 < top < bottom <= 12
    answer = Fraction(top, bottom)

    front = Picture(xml.parse(front_path).getroot())
    pie = Pie(front.sides, front.cuts)
    shaded = front.regions(pie, "shaded")
    assert pie.share(shaded) == answer, "the answer isn't what's shaded"

    heading, *pictures = map(Picture, named(back, "small"))
    for picture in [heading, *pictures]:
        assert picture.givens == front.givens, "the back shows another figure"
    assert heading.regions(pie, "shaded") == shaded, "the back shades other regions"

    steps = named(back, "step")
    assert [named(step, "small") for step in steps] == [[picture.node] for picture in pictures]
    assert 1 <= len(steps) <= max_steps
    check_room(steps)
    for step in steps:
        check_step(step)
    if sums := named(steps[-1], "sum"):
        assert sides_of(sums[-1])[1] == answer, "the explanation ends somewhere else"
    else:
        assert answer == Fraction(1, 2) and named(steps[-1], "center")
    return f"{top}/{bottom}"


for max_steps in range(1, 7):
    folder = Path(f"steps-{max_steps}")
    options = ["-n", "60", "--seed", str(max_steps), "--steps", str(max_steps), "-o", folder]
    key = subprocess.check_output([os.environ["PROGRAM"], *options], text=True)
    answers = []
    for path in sorted(folder.glob("*-front.svg")):
        print(path)
        answers.append(check_card(path, max_steps))
    assert len(answers) == 60 and answers == re.findall(r"^Card \d+: (\S+)", key, re.MULTILINE)
