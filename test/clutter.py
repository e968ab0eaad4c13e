"""Checks that nothing on the back of a card is drawn over something else that has to be read."""
import itertools
import math

from exact import mix
from pictures import named, shapes

FOOT = 950  # The steps end here, above the note at the foot.


def box_around(points, margin=0.0):
    xs, ys = zip(*points)
    return (min(xs) - margin, min(ys) - margin, max(xs) + margin, max(ys) + margin)


def text_box(node):
    """About where Helvetica puts its ink."""
    x, y, size = (float(node.get(name)) for name in ["x", "y", "font-size"])
    half = size * sum(0.28 if letter in " /.,:fijlt" else 0.56 for letter in node.text) / 2
    return (x - half, y - 0.75 * size, x + half, y + (0.2 * size if len(node.text) > 5 else 0))


def overlap(a, b):
    return a[0] < b[2] and b[0] < a[2] and a[1] < b[3] and b[1] < a[3]


def drawn_boxes(picture):
    """A box around each line, shape and piece of writing in a picture, whatever it's for."""
    for node in picture.iter():
        if node.get("points"):
            [points] = shapes(node, node.get("class"))
            yield box_around(points)
        elif node.get("font-size"):
            yield text_box(node)


def check_pictures_fit(steps):
    """Each step's picture stays in its own panel, and off its number, its words and its sums."""
    rules = [shapes(step, "frame")[0] for step in steps]
    for step, ((left, top), (right, _)) in zip(steps, rules):
        bottom = min((y for (_, y), _ in rules if y > top), default=FOOT)
        writing = [text_box(node) for name in ["badge-number", "words", "term"] for node in named(step, name)]
        for box in drawn_boxes(named(step, "small")[0]):
            assert left < box[0] and top < box[1] and box[2] < right and box[3] < bottom, "a picture spills"
            assert not any(overlap(box, other) for other in writing), "a picture runs into the writing"


def distance_to(point, a, b):
    """From a point to the nearest part of a level line."""
    return math.hypot(max(a[0] - point[0], 0, point[0] - b[0]), point[1] - a[1])


def covered_by(label):
    """A level line, and how far the label reaches from it. Only a height's has a patch that shows."""
    [(start, end)] = shapes(label, "patch")
    if label.get("class") == "height-label":
        return start, end, float(label[0].get("stroke-width")) / 2
    return start, end, 0.375 * float(named(label, "bold")[0].get("font-size"))


def check_labels(steps):
    """No label is over a dot, a tick or another label."""
    for step in steps:
        labels = [covered_by(label) for label in named(step, "base-label") + named(step, "height-label")]
        dots = [[float(node.get(name)) for name in ["cx", "cy", "r"]] for node in named(step, "mark")]
        tick_points = [mix(*tick, part / 8) for tick in shapes(step, "tick") for part in range(9)]
        for start, end, reach in labels:
            assert all(distance_to((x, y), start, end) > reach + r for x, y, r in dots), "a dot is hidden"
            assert all(distance_to(point, start, end) > reach for point in tick_points), "a tick is hidden"
        for (a, b, first), (c, d, second) in itertools.permutations(labels, 2):
            assert min(distance_to(a, c, d), distance_to(b, c, d)) > first + second, "two labels collide"
