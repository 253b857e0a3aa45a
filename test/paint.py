"""Works out which color a reader sees at a point, once a figure's elements are painted in order.

It refuses any element or attribute that it can't paint, so that none can hide ink unnoticed.
Text isn't painted. layout_rules.py keeps it off the ink.
"""
import collections
import itertools
import math

from reader import center_of, pieces, tag_of

PAPER = "#fff"
KNOWN = {"class", "d", "cx", "cy", "r", "fill", "stroke", "stroke-width", "stroke-linecap"}


class Band:
    """The ink along a list of points."""

    def __init__(self, points, width, has_round_ends, color):
        self.points, self.reach, self.color = points, width / 2, color
        self.has_round_ends = has_round_ends

    def covers(self, point, nearby):
        """`nearby` has the indexes of the band's points that could be near enough."""
        distance, place = min(self.nearest(point, i) for i in nearby)
        is_past_an_end = not 0 < place < len(self.points) - 1
        return distance <= self.reach and (self.has_round_ends or not is_past_an_end)

    def nearest(self, point, i):
        start, end = self.points[i], self.points[i + 1]
        part = min(max(((point - start) / (end - start)).real, 0), 1)
        return abs(start + (end - start) * part - point), i + part

    def boxes(self):
        return [box_around(pair, self.reach) for pair in zip(self.points, self.points[1:])]


class Disc:
    """A circle that's filled, apart from a hole in its middle."""

    def __init__(self, center, hole, radius, color):
        self.center, self.hole, self.radius, self.color = center, hole, radius, color

    def covers(self, point, _nearby):
        return self.hole <= abs(point - self.center) <= self.radius

    def boxes(self):
        return [box_around([self.center], self.radius)]


class Triangle:
    def __init__(self, corners, color):
        self.corners, self.color = corners, color

    def covers(self, point, _nearby):
        a, b, c = self.corners
        return len({((point - p) / (q - p)).imag > 0 for p, q in [(a, b), (b, c), (c, a)]}) == 1

    def boxes(self):
        return [box_around(self.corners, 0)]


Box = collections.namedtuple("Box", "left top right bottom")


def box_around(points, margin):
    xs, ys = [point.real for point in points], [point.imag for point in points]
    return Box(min(xs) - margin, min(ys) - margin, max(xs) + margin, max(ys) + margin)


def shapes_of(element):
    assert set(element.attrib) <= KNOWN, f"can't paint {set(element.attrib) - KNOWN}"
    fill, color = element.get("fill", "#000"), element.get("stroke")
    width = float(element.get("stroke-width", 1))
    if tag_of(element) == "circle":
        center, radius = center_of(element), float(element.get("r"))
        if fill != "none":
            yield Disc(center, 0, radius, fill)
        if color:
            yield Disc(center, radius - width / 2, radius + width / 2, color)
        return
    assert tag_of(element) == "path", f"can't paint a {tag_of(element)}"
    for part in element.get("d").split("M")[1:]:
        start, *rest = pieces("M" + part)
        if fill != "none":
            assert [piece.command for piece in rest] == ["L"] * 3, "only triangles can be filled"
            yield Triangle([piece.points[0] for piece in rest], fill)
        if color:
            points = start.points + [point for piece in rest for point in piece.points[1:]]
            yield Band(points, width, element.get("stroke-linecap") != "butt", color)


class Picture:
    def __init__(self, group):
        self.shapes = [
            shape for element in group if tag_of(element) != "text" for shape in shapes_of(element)]

        # For each square millimeter, the shapes that reach it, and which of their boxes do.
        self.squares = collections.defaultdict(lambda: collections.defaultdict(list))
        for shape in self.shapes:
            for i, box in enumerate(shape.boxes()):
                columns = range(math.floor(box.left), math.floor(box.right) + 1)
                rows = range(math.floor(box.top), math.floor(box.bottom) + 1)
                for square in itertools.product(columns, rows):
                    self.squares[square][shape].append(i)

    def color_at(self, point):
        here = self.squares.get((math.floor(point.real), math.floor(point.imag)), {})
        on_top = (shape for shape in reversed(here) if shape.covers(point, here[shape]))
        return next((shape.color for shape in on_top), PAPER)
