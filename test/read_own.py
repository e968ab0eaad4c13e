#!/usr/bin/env python3
"""Writes figures at random, and holds their refusals, maps and cards to a model of the lines."""
import math
import random
import re
import sys
import xml.etree.ElementTree as xml
from fractions import Fraction
from pathlib import Path

from cards import check_card, texts
from exact import Pie, edges, is_inside, mix
from ink import check_ink
from pictures import NAMES, Picture, named, shapes
from program import figures, key_of, run
from taste import check_figure
from written import line_of, mistake_in, numbered, random_pie

# The thinnest regions and the most regions that a search found, with places in twelfths of a side.
EXTREMES = [
    [(24, 60), (3, 64), (12, 28), (6, 24), (6, 64), (12, 56), (12, 36), (3, 60)],
    [(0, 45), (54, 64), (12, 42), (20, 60), (28, 42), (0, 48), (28, 39), (24, 39)],
    [(33, 63), (27, 69), (12, 48), (15, 57), (3, 45), (0, 36), (24, 60), (9, 39)],
]


def refusals(lines, exit_code, *options):
    """The reason for each refused line, by its index."""
    ran = run(*figures(lines), "-o", "refused", *options)
    assert (ran.returncode, ran.stdout) == (exit_code, "") and not Path("refused").exists()
    found = [re.fullmatch(r"shaded: line (\d+): (.+)", line) for line in ran.stderr.splitlines()]
    return {int(each[1]) - 1: each[2] for each in found}


def ink_of(node, parent):
    """The corners of the box around a number's digits, counterclockwise on the page."""
    x, y, size = (float(node.get(name)) for name in ["x", "y", "font-size"])
    half = 0.278 * size * len(node.text)
    box = [(x - half, y), (x + half, y), (x + half, y - 0.72 * size), (x - half, y - 0.72 * size)]
    degrees, *center = map(float, parent.get("transform", "rotate(0 0 0)")[7:-1].split())
    assert abs(degrees) <= 90, "a number is upside down"
    turn, pivot = complex(math.cos(math.radians(degrees)), math.sin(math.radians(degrees))), complex(*center)
    return [(spot.real, spot.imag) for spot in (pivot + (complex(*corner) - pivot) * turn for corner in box)]


def check_map(path, pie):
    root = xml.parse(path).getroot()
    picture = Picture(root)
    assert (picture.sides, picture.cuts) == (pie.sides, pie.cuts), "the map shows another figure"
    check_figure(picture, pie)
    check_ink(root)
    numbers = [str(index + 1) for index in range(len(pie.regions))]
    assert texts(root)[:-1] == [f"Map of the {NAMES[pie.sides]}", *"ABCDEF"[:pie.sides], *numbers]
    for node, corner in zip(named(root, "corner"), picture.rim, strict=True):
        spot = (float(node.get("x")), float(node.get("y")) - 9)
        assert 15 < math.dist(spot, corner) < 25 and not is_inside(spot, picture.rim) and 30 < spot[0] < 710

    parents = {child: parent for parent in root.iter() for child in parent}
    dots = [[float(node.get(name)) for name in ["cx", "cy", "r"]] for node in named(root, "mark")]
    tick_points = [mix(*tick, part / 8) for tick in shapes(root, "tick") for part in range(9)]
    for node, index in zip(named(root, "region"), numbered(pie), strict=True):
        ink = ink_of(node, parents[node])
        assert float(node.get("font-size")) >= 12, "a number is too small"
        ring = [picture.spot(corner) for corner in pie.regions[index]]
        assert all(is_inside(corner, ring) for corner in ink), "a number is outside its region"
        outline = [mix(a, b, part / 8) for a, b in edges(ink) for part in range(8)]
        assert all(math.dist((x, y), point) > r for x, y, r in dots for point in outline), "a dot is hidden"
        assert not any(is_inside(point, ink) for point in tick_points), "a tick is hidden"


def check_maps(pies, rng):
    """Returns what the key says that each region of each pie needs."""
    key = key_of(*figures(line_of(pie, [], rng) for pie in pies), "-o", "maps", "--steps", 1)
    assert key.endswith("\n\n")
    paths, needs = sorted(Path("maps").iterdir()), []
    for number, (pie, path, entry) in enumerate(zip(pies, paths, key.split("\n\n")[:-1], strict=True), 1):
        print(line_of(pie, []))
        assert path.name == f"map-{number:0{len(str(len(pies)))}}.svg"
        check_map(path, pie)
        heading, *rows = entry.split("\n")
        assert heading == f"Map {number}: the {NAMES[pie.sides]} has {len(pie.regions)} regions."
        shares = [f"  Region {at}: {pie.share([index])}" for at, index in enumerate(numbered(pie), 1)]
        assert [row.split(", ")[0] for row in rows] == shares
        needs.append([row.split(", ")[1] for row in rows])
    return needs


def check_cards(cards, rng):
    options = ["--steps", 6, "--lines"]
    printed = key_of(*figures(line_of(*card, rng) for card in cards), "-o", "cards", *options)
    key, codes = "", {}
    for number, (card, path) in enumerate(zip(cards, sorted(Path("cards").glob("*-front.svg")), strict=True), 1):
        (pie, numbers), line = card, line_of(*card)
        print(line)
        footer = texts(xml.parse(path).getroot())[-1]
        assert footer.startswith(f"Card {number} · ") and len(footer) < 80
        assert codes.setdefault(footer.split(" · ", 1)[1], line) == line, "different cards have the same foot"
        drawn, shaded, entry = check_card(path, footer, 6)
        assert (drawn.sides, drawn.cuts) == (pie.sides, pie.cuts), "the card has other cuts"
        assert shaded == {numbered(pie)[each - 1] for each in numbers}, "the card has other shading"
        key += f"Card {number}: " + entry.replace("\n", f"\n  Figure: {line}\n", 1) + "\n"
    assert printed == key

    # The standard lines make the same files as the ones that were written.
    assert key_of(*figures(line_of(*card) for card in cards), "-o", "again", *options) == key
    assert all(path.read_bytes() == Path("again", path.name).read_bytes() for path in Path("cards").iterdir())
    return key


def main(seed=1, count=120):
    rng = random.Random(seed)
    grown = [random_pie(rng) for _ in range(count)]
    pies = [pie for pie, _ in grown]
    pies += [Pie(6, sorted((Fraction(a, 12), Fraction(b, 12)) for a, b in cuts)) for cuts in EXTREMES]

    wrong = [pie for _, tried in grown for pie in tried]
    reasons = refusals([line_of(pie, [], rng) for pie in wrong + pies], 2)
    assert list(reasons) == list(range(len(wrong))) and len(set(map(mistake_in, wrong))) == 4
    assert all(mistake_in(pie) in reasons[index] for index, pie in enumerate(wrong))

    # A region alone is refused by one step just as its map says.
    needs = [need for row in check_maps(pies, rng) for need in row]
    alone = [(pie, [at + 1]) for pie in pies for at in range(len(pie.regions))]
    assert refusals([line_of(*card, rng) for card in alone], 1, "--steps", "1") == {
        index: need if need == "no explanation" else f"needs {need}"
        for index, need in enumerate(needs) if need != "1 step"
    }

    cards = rng.sample(alone, count)
    for pie in pies * 4:
        size = len(pie.regions)
        cards.append((pie, rng.sample(range(1, size + 1), rng.randint(1, size - 1))))
    unexplained = refusals([line_of(*card, rng) for card in cards], 1, "--steps", "99")
    assert set(unexplained.values()) == {"no explanation"}
    key = check_cards([card for index, card in enumerate(cards) if index not in unexplained], rng)

    # A check shows nothing unless some card needs it.
    for phrase in ["are shaded.\n\n", "are shaded.\n     ", "similar", "a strip", "half of the pie", "  6. "]:
        assert phrase in key, f"no card says {phrase!r}"


main(*map(int, sys.argv[1:]))
