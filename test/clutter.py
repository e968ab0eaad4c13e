"""Checks that nothing on the back of a card is drawn over something else that has to be read."""
from pictures import named, shapes

FOOT = 950  # The steps end here, above the note at the foot.


def box_around(points, margin=0.0):
    xs, ys = zip(*points)
    return (min(xs) - margin, min(ys) - margin, max(xs) + margin, max(ys) + margin)


def text_box(node):
    """About where Helvetica puts its ink."""
    x, y, size = (float(node.get(name)) for name in ["x", "y", "font-size"])
    half = size * sum(0.28 if letter in " /.,:fijlt" else 0.56 for letter in node.text) / 2
    return (x - half, y - 0.75 * size, x + half, y + (0.2 * size if len(node.text) > 5 else 0))


def overlap(a, b):
    return a[0] < b[2] and b[0] < a[2] and a[1] < b[3] and b[1] < a[3]


def drawn_boxes(picture):
    """A box around each line, shape and piece of writing in a picture, whatever it's for."""
    for node in picture.iter():
        if node.get("points"):
            [points] = shapes(node, node.get("class"))
            yield box_around(points)
        elif node.get("font-size"):
            yield text_box(node)


def check_pictures_fit(steps):
    """Each step's picture stays in its own panel, and off its number, its words and its sums."""
    rules = [shapes(step, "frame")[0] for step in steps]
    for step, ((left, top), (right, _)) in zip(steps, rules):
        bottom = min((y for (_, y), _ in rules if y > top), default=FOOT)
        writing = [text_box(node) for name in ["badge-number", "words", "term"] for node in named(step, name)]
        for box in drawn_boxes(named(step, "small")[0]):
            assert left < box[0] and top < box[1] and box[2] < right and box[3] < bottom, "a picture spills"
            assert not any(overlap(box, other) for other in writing), "a picture runs into the writing"
