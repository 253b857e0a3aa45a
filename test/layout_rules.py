"""The rules for where things are on a page."""
import cmath
import itertools
import math
import re

from paint import PAPER, Box, Picture, shapes_of
from reader import of_class, spread, tag_of

# Printers leave this much of the paper blank, in millimeters.
PRINTABLE = Box(10, 10, 200, 287)

NAMES = [row + column for row in "123" for column in "abc"]

# Roughly the widths of Helvetica's letters, as parts of the font's size.
WIDTHS = {**dict.fromkeys(" .,:fijltI", 0.28), "r": 0.34, **dict.fromkeys("mwMW", 0.85)}


def box_of_text(text):
    size, x, y = (float(text.get(name)) for name in ["font-size", "x", "y"])
    width = size * sum(WIDTHS.get(char, 0.72 if char.isupper() else 0.56) for char in text.text)
    if text.get("font-weight") == "bold" and not text.text.isdigit():
        width *= 1.1
    left = x - width * {"start": 0, "middle": 0.5, "end": 1}[text.get("text-anchor")]
    return Box(left, y - 0.72 * size, left + width, y if text.text.isdigit() else y + 0.21 * size)


def space_between(a, b):
    return math.hypot(max(a.left - b.right, b.left - a.right, 0),
                      max(a.top - b.bottom, b.top - a.bottom, 0))


def joined(boxes):
    lefts, tops, rights, bottoms = zip(*boxes)
    return Box(min(lefts), min(tops), max(rights), max(bottoms))


def on_page(box, group):
    x, y = map(float, re.fullmatch(r"translate\((\S+) (\S+)\)", group.get("transform")).groups())
    return Box(box.left + x, box.top + y, box.right + x, box.bottom + y)


def ink_box(elements):
    return joined(box for element in elements for shape in shapes_of(element)
                  for box in shape.boxes())


def check_true_size(page):
    """Every other rule measures in the page's units, so one has to be a millimeter on paper."""
    size = [page.get(name) for name in ["width", "height", "viewBox", "transform", "style"]]
    assert size == ["210mm", "297mm", "0 0 210 297", None, None], "it isn't A4 in millimeters"

    # Any other style could resize or repaint things behind the back of these checks.
    styles = ["".join(each.text.split()) for each in page.iter() if tag_of(each) == "style"]
    assert styles == ["@page{size:A4;margin:0}"], "a browser wouldn't print it at its true size"


def check_layout(page, sheet_name, count):
    check_true_size(page)
    paper, *content = [element for element in page if tag_of(element) not in ["title", "style"]]
    assert tag_of(paper) == "rect" and paper.get("fill") == "#fff", "the paper isn't white"
    groups = [element for element in content if tag_of(element) == "g"]
    texts = [element for element in content if tag_of(element) == "text"]
    assert len(groups) + len(texts) == len(content), "something else is on the page"
    assert any(text.text == sheet_name for text in texts), "the sheet's name is missing"

    # Each block is a line of text, or a figure with its rings and numbers.
    blocks, figures = [(text.text, box_of_text(text)) for text in texts], []
    for name, group in zip(NAMES[:count], groups, strict=True):
        assert set(group.attrib) == {"id", "transform"}, "a figure has a style that isn't read"
        *numbers, label, caption = [element for element in group if tag_of(element) == "text"]
        assert label.text == name and group.get("id") == f"figure-{name}", "a name is wrong"
        ink = ink_box(element for element in group if tag_of(element) != "text")
        blocks.append((f"figure {name}", on_page(joined([ink, *map(box_of_text, numbers)]), group)))
        blocks += [(text.text, on_page(box_of_text(text), group)) for text in [label, caption]]
        figures.append(on_page(ink_box(of_class(group, "figure")), group))

    for name, box in blocks:
        assert joined([box, PRINTABLE]) == PRINTABLE, f"{name!r} is too near the paper's edge"
    for (one, a), (other, b) in itertools.combinations(blocks, 2):
        assert space_between(a, b) > 0.5, f"{one!r} runs into {other!r}"
    for (i, a), (j, b) in itertools.combinations(enumerate(figures), 2):
        assert space_between(a, b) >= 6, "two figures are so close that they could seem joined"
        assert a.right < b.left if i // 3 == j // 3 else a.bottom < b.top, "the order is wrong"


def check_numbers(group):
    """The count beside a ring has to be on bare paper, and clear of the other counts."""
    *numbers, _label, _caption = [box_of_text(each) for each in group if tag_of(each) == "text"]
    picture = Picture(group)
    for box in numbers:
        colors = {picture.color_at(point) for point in points_of_digit(box)}
        assert colors == {PAPER}, "a count touches other ink"
    for a, b in itertools.combinations(numbers, 2):
        assert space_between(a, b) > 0.5, "two counts read as one number"


def points_of_digit(box):
    """A digit doesn't fill the corners of its box, so they're rounded off."""
    core = Box(box.left + 0.4, box.top + 0.4, box.right - 0.4, box.bottom - 0.4)
    return [complex(x, y) + cmath.rect(0.4, math.tau * i / 32) for i in range(32)
            for x in spread(lambda t: core.left + t * (core.right - core.left), 1)
            for y in spread(lambda t: core.top + t * (core.bottom - core.top), 1.5)]
