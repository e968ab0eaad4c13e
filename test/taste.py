"""The rules in NOTES.md about which figures and shadings make a card."""
import math

from exact import area, edges, middle, turn


def motions(pie):
    """Each way to turn or flip the pie, as the direction and start that it gives the rim."""
    return [(direction, start) for direction in (1, -1) for start in range(pie.sides)]


def moved_cuts(pie, direction, start):
    ends = ([(start + direction * end) % pie.sides for end in cut] for cut in pie.cuts)
    return tuple(sorted(tuple(sorted(pair)) for pair in ends))


def moved_point(pie, direction, start, point):
    origin, ahead, behind = (pie.point_at(start + step) for step in (0, direction, -direction))
    x, y = point
    return tuple(o + x * (a - o) + y * (b - o) for o, a, b in zip(origin, ahead, behind))


def views(pie):
    return [moved_cuts(pie, *motion) for motion in motions(pie)]


def check_figure(picture, pie):
    assert 1 <= len(set(pie.cuts)) == len(pie.cuts) <= 8
    ends = [end for cut in pie.cuts for end in cut]
    for side in range(pie.sides):
        needed = math.lcm(*(end.denominator for end in ends if int(end) == side))
        assert sum(int(mark) == side for mark in picture.marks) == needed <= 4, "needless marks"

    side_length = math.dist(*picture.rim[:2])
    for region in pie.regions:
        assert 150 * area(region) >= area(pie.outline), "a region is a speck"
        for a, b in edges(region):
            assert math.dist(picture.spot(a), picture.spot(b)) > 0.0999 * side_length


def check_dealt(pie, shaded):
    assert len(pie.cuts) >= 2 and 4 <= len(pie.regions) <= 21 and pie.share(shaded).denominator <= 12
    common = math.lcm(*(pie.share([index]).denominator for index in range(len(pie.regions))))
    assert 2 * pie.share(shaded).denominator <= common, "the answer is no surprise"

    shaded_edges = {edge for index in shaded for edge in edges(pie.regions[index])}
    border = [(a, b) for a, b in shaded_edges if (b, a) not in shaded_edges]
    for line in pie.lines:
        assert any(turn(*line, a) == turn(*line, b) == 0 for a, b in border), "a cut is idle"

    middles = {middle(pie.regions[index]) for index in shaded}
    for motion in motions(pie):
        if moved_cuts(pie, *motion) == tuple(pie.cuts):
            assert {moved_point(pie, *motion, point) for point in middles} == middles, "it's lopsided"
