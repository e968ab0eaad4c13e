"""Follows an explanation by easy pieces, and holds its words and sums to what its pictures show."""
import math
from fractions import Fraction

from exact import area, edges, middle, turn
from pictures import BLUR, NAMES, named, shapes, sums_of, words_of


def unit_triangle(pie):
    return area([*pie.outline[:2], pie.outline[pie.sides // 2]]) / area(pie.outline)


def measure_triangle(pie, triangle):
    start, end, tip = triangle
    side, base = pie.length_on_rim(start, end)
    return side, base, pie.height(side, tip)


def is_height_marked(pie, side, tip):
    """Whether the tip is at the center or on the rim, or on a cut that's level with the side."""
    return (
        tip == middle(pie.outline)
        or any(turn(*edge, tip) == 0 for edge in edges(pie.outline))
        or any({pie.height(side, end) for end in line} == {pie.height(side, tip)} for line in pie.lines)
    )


def check_marked(picture, bases, tips):
    """The labeled lines are on these bases and from these tips. check_step reads their labels."""
    drawn = [end for line in shapes(picture.node, "base") for end in line]
    drawn += [tip for tip, _ in shapes(picture.node, "height")]
    for spot, point in zip(drawn, [end for base in bases for end in base] + tips, strict=True):
        assert math.dist(spot, picture.spot(point)) < BLUR, "a label is on something else"


def check_bow_tie(step, picture, pie):
    """Returns the base and the height of each of its triangles."""
    first, twin = picture.rings(pie, "compared")
    side, base, height = measure_triangle(pie, first)
    twin_side, twin_base, twin_height = measure_triangle(pie, twin)
    assert first[2] == twin[2] and abs(side - twin_side) == pie.sides // 2
    assert all(pie.has_line(a, b) and turn(a, first[2], b) == 0 for a, b in zip(first[:2], twin[:2]))
    check_marked(picture, [first[:2], twin[:2]], [first[2], twin[2]])
    ratio = base / twin_base
    assert words_of(step) == (
        "These two triangles are similar. "
        f"Their bases are {ratio.numerator} to {ratio.denominator}, so their heights are too."
    )
    assert sums_of(step) == [f"height = {height}"]
    return {(base, height), (twin_base, twin_height)}


def describe(pie, piece, found_heights):
    """A piece's noun, its measures in words, and the product that gives its share."""
    if len(piece) == 3:
        side, base, height = measure_triangle(pie, piece)
        assert is_height_marked(pie, side, piece[2]) or (base, height) in found_heights
        return "triangle", f"base {base} and height {height}", f"{base} × {height}"
    a, b, c, d = piece
    (side, base), (top_side, top) = pie.length_on_rim(a, b), pie.length_on_rim(c, d)
    assert abs(side - top_side) == pie.sides // 2
    return "strip", f"ends {base} and {top}", f"( {base} + {top} )"


def told(picture, pie, pieces, found_heights):
    """The words for the pieces of one step, and the sums that give their share."""
    first, count, share = pieces[0], len(pieces), pie.share(pie.regions_in(pieces))
    if named(picture.node, "center"):
        assert count == 1 and share == Fraction(1, 2)
        assert any(turn(*edge, middle(pie.outline)) == 0 for edge in edges(first))
        return "half of the pie, on one side of a cut through the center", []

    kinds = {describe(pie, piece, found_heights) for piece in pieces}
    assert len(kinds) == 1, "the pieces of one step have different measures"
    [(noun, measures, product)] = kinds
    if noun == "triangle":
        check_marked(picture, [first[:2]], [first[2]])
    else:
        check_marked(picture, [first[:2], first[2:]], [])
    written = f"{unit_triangle(pie)} × {product} = {share}"
    if count == 1:
        return f"a {noun} with {measures}", [written]
    return f"{count} {noun}s, each with {measures}", [f"{count} × {written}"]


def check_pieces(back, steps, pictures, pie, shaded):
    held, found_heights = None, set()
    for step, picture in zip(steps, pictures):
        if named(step, "compared"):
            found = check_bow_tie(step, picture, pie)
            assert not found <= found_heights, "a height is found twice"
            found_heights |= found
            continue

        is_first, is_removal = held is None, bool(named(step, "removed"))
        if is_first:
            held = set(range(len(pie.regions))) if is_removal else set()
        pieces = picture.rings(pie, "removed" if is_removal else "shaded")
        outlined = picture.rings(pie, "removed-edge" if is_removal else "added-edge")
        assert pieces == outlined, "the pieces that are filled in aren't those that are outlined"
        moved = pie.regions_in(pieces)
        assert moved <= held if is_removal else not moved & held
        assert picture.regions(pie, "held") == held - moved, "it doesn't follow the last picture"

        what, sums = told(picture, pie, pieces, found_heights)
        if is_removal:
            opening, sign = "From the whole, take away" if is_first else "Take away", "−"
        else:
            opening, sign = "Start with" if is_first else "Add", "+"
        if held:
            sums.append(f"{pie.share(held)} {sign} {pie.share(moved)} = {pie.share(held ^ moved)}")
        assert words_of(step) == f"{opening} {what}.", "the words don't match the picture"
        assert sums_of(step) == sums, "the sums don't match the picture"
        held ^= moved

    assert held == shaded, "the pictures end with other regions"
    reminder = " ".join(node.text for node in named(back, "quiet"))
    assert f"base 1 and height 1 is {unit_triangle(pie)} of the {NAMES[pie.sides]}." in reminder
