"""A plain model of a cut pie, in exact fractions. It shares nothing with the program.

A point is measured from the left end of the bottom side, in lengths of the two sides that meet there.
"""
from fractions import Fraction

OUTLINES = {
    4: [(0, 0), (1, 0), (1, 1), (0, 1)],
    6: [(0, 0), (1, 0), (2, 1), (2, 2), (1, 2), (0, 1)],
}


def edges(ring):
    return list(zip(ring, ring[1:] + ring[:1]))


def turn(a, b, c):
    """Twice the area of the triangle, which is negative if it runs clockwise."""
    return (b[0] - a[0]) * (c[1] - a[1]) - (b[1] - a[1]) * (c[0] - a[0])


def area(ring):
    return abs(sum(turn(ring[0], a, b) for a, b in edges(ring))) / 2


def mix(a, b, part):
    return (a[0] + (b[0] - a[0]) * part, a[1] + (b[1] - a[1]) * part)


def middle(ring):
    return (sum(x for x, _ in ring) / len(ring), sum(y for _, y in ring) / len(ring))


def is_inside(point, ring):
    turns = [turn(a, b, point) for a, b in edges(ring)]
    return min(turns) > 0 or max(turns) < 0


def left_part(ring, start, end):
    part = []
    for a, b in edges(ring):
        before, after = turn(start, end, a), turn(start, end, b)
        if before >= 0:
            part.append(a)
        if before * after < 0:
            part.append(mix(a, b, before / (before - after)))
    return part


class Pie:
    """A place on the rim is a number of sides, such as 3/2 for the middle of the second one."""

    def __init__(self, sides, cuts):
        self.sides, self.cuts = sides, cuts
        self.outline = [(Fraction(x), Fraction(y)) for x, y in OUTLINES[sides]]
        self.lines = [(self.point_at(a), self.point_at(b)) for a, b in cuts]
        self.regions = [self.outline]
        for a, b in self.lines:
            parts = (left_part(ring, *line) for ring in self.regions for line in [(a, b), (b, a)])
            self.regions = [part for part in parts if len(part) >= 3]
        self.corners = {corner for ring in self.regions for corner in ring}
        self.middles = [middle(ring) for ring in self.regions]

    def point_at(self, place):
        return mix(*edges(self.outline)[int(place) % self.sides], place % 1)

    def share(self, regions):
        return sum(area(self.regions[index]) for index in regions) / area(self.outline)

    def regions_in(self, rings):
        """The regions that these shapes are made of, each of them whole and used just once."""
        found = set()
        for ring in rings:
            inside = {index for index, point in enumerate(self.middles) if is_inside(point, ring)}
            assert inside and not inside & found, "two shapes overlap"
            assert area(ring) / area(self.outline) == self.share(inside), "a shape splits a region"
            assert all(self.has_line(*edge) for edge in edges(ring)), "an edge isn't along a cut"
            found |= inside
        return found

    def has_line(self, a, b):
        lines = self.lines + edges(self.outline)
        return any(turn(*line, a) == turn(*line, b) == 0 for line in lines)

    def length_on_rim(self, a, b):
        """The side that both points are on, and the fraction of it that's between them."""
        [side] = [
            side for side, line in enumerate(edges(self.outline))
            if turn(*line, a) == turn(*line, b) == 0
        ]
        center = middle(self.outline)
        return side, abs(turn(a, b, center) / turn(*edges(self.outline)[side], center))

    def height(self, side, point):
        """How far a point is from a side, as a fraction of the way across."""
        line = edges(self.outline)[side]
        return turn(*line, point) / max(turn(*line, corner) for corner in self.outline)
