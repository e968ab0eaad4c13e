"""Checks that what a card draws would show: it has ink, and no shading is painted over a line."""
import re

from pictures import named

SHADES = ["shaded", "held", "removed", "compared"]
FILLED = SHADES + ["mark", "center"]
STROKED = ["rim", "cut", "tick", "tile", "base", "height", "bar", "added-edge", "removed-edge"]
BLANK = [None, "none", "white", "#fff", "#ffffff", "transparent"]


def read_style(card):
    """The properties that the style sheet gives each selector."""
    style = {}
    for selectors, body in re.findall(r"(.+)\{(.*)\}", card.find("{*}style").text):
        for selector in selectors.split(","):
            style.setdefault(selector.strip(), {}).update(re.findall(r"([\w-]+): ([^;]*[^; ])", body))
    return style


def check_ink(card):
    style = read_style(card)
    patterns = [f"url(#{node.get('id')})" for node in card.findall("{*}pattern")]
    for name in FILLED + STROKED:
        if named(card, name):
            ink = style.get(f".{name}", {}).get("fill" if name in FILLED else "stroke")
            assert ink not in BLANK and (ink in patterns or "url" not in ink), f"{name} has no ink"

    # The rim and the tiles would be solid black without this.
    assert style["polygon"]["fill"] == "none"
    for picture in named(card, "large") + named(card, "small"):
        classes = [node.get("class") for node in picture]
        first_line = min(index for index, name in enumerate(classes) if name in STROKED)
        assert not set(classes[first_line:]) & set(SHADES), "the shading hides a line"
