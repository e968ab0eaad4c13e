"""Reads a saved card as a teacher with a ruler would, using nothing but its SVG files."""
import itertools
import math
import xml.etree.ElementTree as xml
from fractions import Fraction

from clutter import FOOT, check_labels, check_pictures_fit
from exact import Pie, area, edges, is_inside, middle, turn
from ink import check_ink
from pictures import BLUR, NAMES, Picture, named, shapes, sums_of, words_of
from pieces import check_pieces
from taste import check_figure


def covers_share(picture, rings, share):
    return abs(sum(map(area, rings)) / area(shapes(picture, "rim")[0]) - share) < 0.001


def sides_of(written_sum):
    """The values on the left and the right of a sum, with none for the word "height"."""
    words = [
        "Fraction({})".format(",".join(part.text for part in named(term, "term")))
        if term.get("class") == "fraction"
        else {"×": "*", "−": "-", "height": "None"}.get(term.text, term.text)
        for term in written_sum
    ]
    return [eval(side, {"Fraction": Fraction}) for side in " ".join(words).split("=")]


def check_step(step):
    for written_sum in named(step, "sum"):
        left, right = sides_of(written_sum)
        assert left is None or left == right, "a sum is wrong"

    rim = shapes(step, "rim")[0]
    wholes = {"base": math.dist(rim[0], rim[1]), "height": math.dist(rim[0], rim[len(rim) // 2 + 1])}
    for kind, whole in wholes.items():
        labels = [Fraction(named(label, "bold")[0].text) for label in named(step, kind + "-label")]
        for line, label in zip(shapes(step, kind), labels, strict=True):
            assert abs(math.dist(*line) - label * whole) < BLUR, "a label is wrong"

    if sums := named(step, "sum"):
        left, total = sides_of(sums[-1])
        kept = shapes(step, "shaded") + shapes(step, "held")
        assert left is None or covers_share(step, kept, total), "a picture doesn't match its sum"


def is_beyond(shape, other):
    """Whether a shape on the page is wholly outside one of the other's edges."""
    inward = math.copysign(1, turn(*other[:3]))
    return any(
        all(inward * turn(a, b, point) < BLUR * math.dist(a, b) for point in shape)
        for a, b in edges(other)
    )


def region_of(tile, regions):
    [index] = [index for index, ring in enumerate(regions) if is_inside(middle(tile), ring)]
    for a, b in edges(regions[index]):
        assert all(turn(a, b, point) < 2 * BLUR * math.dist(a, b) for point in tile), "a tile is cut"
    return index


def read_tiles(picture, pie):
    """Each of the identical triangles that fill the pie, with the region that it's in."""
    tiles = shapes(picture.node, "tile")
    sides = [sorted(math.dist(a, b) for a, b in edges(tile)) for tile in tiles]
    assert all(len(each) == 3 and math.dist(each, sides[0]) < 2 * BLUR for each in sides)
    assert covers_share(picture.node, tiles, 1)
    for a, b in itertools.combinations(tiles, 2):
        assert is_beyond(a, b) or is_beyond(b, a), "two tiles overlap"
    regions = [[picture.spot(corner) for corner in ring] for ring in pie.regions]
    return [(tile, region_of(tile, regions)) for tile in tiles]


def check_counting(steps, pictures, pie, shaded):
    dividing, counting = pictures
    assert dividing.regions(pie, "held") == shaded == counting.regions(pie, "shaded")
    divided, tiles = read_tiles(dividing, pie), read_tiles(counting, pie)
    for (first, _), (second, _) in zip(divided, tiles, strict=True):
        for a, b in zip(first, second):
            assert math.dist(dividing.from_center(a), counting.from_center(b)) < BLUR

    counted = [tile for tile, region in tiles if region in shaded]
    numbers = named(counting.node, "count")
    assert [node.text for node in numbers] == [str(n + 1) for n in range(len(counted))]
    spots = [
        (float(node.get("x")), float(node.get("y")) - float(node.get("font-size")) / 3)
        for node in numbers
    ]
    for tile in counted:
        assert sum(is_inside(spot, tile) for spot in spots) == 1, "a shaded tile isn't counted once"

    part, whole = len(counted), len(tiles)
    assert whole <= 54
    assert [words_of(step) for step in steps] == [
        f"Divide the {NAMES[pie.sides]} into {whole} identical triangles.",
        f"Count them: {part} of the {whole} {'is' if part == 1 else 'are'} shaded.",
    ]
    lowered = [f"{part}/{whole} = {pie.share(shaded)}"] if math.gcd(part, whole) > 1 else []
    assert [sums_of(step) for step in steps] == [[], lowered]


def check_room(steps):
    """Each step's writing stays below its own rule and above the next, or the note at the foot."""
    tops = [shapes(step, "frame")[0][0][1] for step in steps]
    for step, top in zip(steps, tops):
        bottom = min((other for other in tops if other > top), default=FOOT)
        for node in named(step, "words") + named(step, "term"):
            assert top + float(node.get("font-size")) < float(node.get("y")) < bottom, "it overflows"


def texts(card):
    return [node.text for node in card.findall(".//{*}text")]


def check_writing(front, back, footer):
    """The front names the pie and gives nothing away, and the foot of each side pairs the two."""
    assert texts(front.node) == [
        "What fraction is shaded?",
        f"The pie is a {'square' if front.sides == 4 else 'regular hexagon'}.",
        "Every cut runs straight from one dot to another.",
        "Lengths with the same number of ticks are equal.",
        footer,
    ]
    assert texts(back)[-1] == footer


def check_card(front_path, footer, max_steps):
    """Returns the pie and the shaded regions that the front shows, and the card's entry in the key."""
    back = xml.parse(str(front_path).replace("front", "back")).getroot()
    top, bottom = (int(node.text) for node in named(named(back, "answer")[0], "term"))
    assert math.gcd(top, bottom) == 1 and 0 < top < bottom
    answer = Fraction(top, bottom)

    front = Picture(xml.parse(front_path).getroot())
    check_writing(front, back, footer)
    check_ink(front.node)
    check_ink(back)
    pie = Pie(front.sides, front.cuts)
    shaded = front.regions(pie, "shaded")
    assert pie.share(shaded) == answer, "the answer isn't what's shaded"
    check_figure(front, pie)

    heading, *pictures = map(Picture, named(back, "small"))
    for picture in [heading, *pictures]:
        assert picture.givens == front.givens, "the back shows another figure"
    assert heading.regions(pie, "shaded") == shaded, "the back shades other regions"

    steps = named(back, "step")
    assert [named(step, "small") for step in steps] == [[picture.node] for picture in pictures]
    assert 1 <= len(steps) <= max_steps
    check_room(steps)
    check_pictures_fit(steps)
    check_labels(steps)
    for step in steps:
        check_step(step)
    if named(back, "tile"):
        check_counting(steps, pictures, pie, shaded)
    else:
        check_pieces(back, steps, pictures, pie, shaded)
    if sums := named(steps[-1], "sum"):
        assert sides_of(sums[-1])[1] == answer, "the explanation ends somewhere else"
    elif not named(back, "tile"):
        assert answer == Fraction(1, 2) and named(steps[-1], "center")
    return pie, shaded, entry_for(answer, pie, steps)


def entry_for(answer, pie, steps):
    """What the answer key has to say of this card."""
    entry = f"{answer} of the {NAMES[pie.sides]} is shaded.\n"
    for number, step in enumerate(steps, 1):
        assert [node.text for node in named(step, "badge-number")] == [str(number)]
        entry += f"  {number}. {words_of(step)}\n"
        entry += "".join(f"     {written}\n" for written in sums_of(step))
    return entry
