"""The rules that tie a page to the teacher's file, which is read here apart from the program."""
import cmath
import math
from fractions import Fraction

from compare import pieces_missing
from paint import Picture
from reader import spread

# The file rounds to 0.01 mm, and an arc that's given by rounded ends can be a little farther out.
ROUNDING = 0.03


def places_in(text):
    """Returns, for each place, the number after its `alike`, or the shapes of its `figure`.

    A shape is ("side", start, end) or ("circle", center, point on it), with y upward.
    """
    places = []
    for name, *words in filter(None, (line.split("#")[0].split() for line in text.splitlines())):
        if name in ["figure", "alike"]:
            places.append(int(words[0]) if words else [])
            origin = None
            continue
        exact = [[Fraction(part) for part in word.split(",")] for word in words if "," in word]
        origin = origin or exact[0]
        points = [complex(x - origin[0], y - origin[1]) for x, y in exact]
        if name == "circle":
            places[-1].append(("circle", *points))
            continue
        if name == "regular":
            (center, corner), sides = points, int(words[0])
            points = [center + (corner - center) * cmath.rect(1, math.tau * i / sides)
                      for i in range(sides)]
        if name != "line" and points[0] != points[-1]:
            points.append(points[0])
        places[-1] += [("side", a, b) for a, b in zip(points, points[1:])]
    return places


def on_the_page(shapes):
    extremes = [point for kind, a, b in shapes for point in
                ([a, b] if kind == "side" else [a + abs(b - a) * way for way in [1, 1j, -1, -1j]])]
    xs, ys = [point.real for point in extremes], [point.imag for point in extremes]
    center = complex(min(xs) + max(xs), min(ys) + max(ys)) / 2
    scale = 54 / max(max(xs) - min(xs), max(ys) - min(ys))
    return [(kind, *(((point - center) * scale).conjugate() for point in points))
            for kind, *points in shapes]


def points_along(kind, a, b):
    if kind == "side":
        return spread(lambda t: a + (b - a) * t, abs(b - a))
    return spread(lambda t: a + (b - a) * cmath.rect(1, math.tau * t), math.tau * abs(b - a))


def distance_to(point, kind, a, b):
    if kind == "circle":
        return abs(abs(point - a) - abs(b - a))
    return abs(a + (b - a) * min(max(((point - a) / (b - a)).real, 0), 1) - point)


def check_ink(figure, shapes):
    shapes = on_the_page(shapes)
    for line in figure.lines:
        for point in line:
            assert any(distance_to(point, *shape) < ROUNDING for shape in shapes), "ink was added"
    chords = [(a, b) for line in figure.lines for a, b in zip(line, line[1:])]
    for shape in shapes:
        for point in points_along(*shape)[::4]:
            assert any(abs(point - a) < 1 and distance_to(point, "side", a, b) < ROUNDING
                       for a, b in chords), "some of her ink is missing"


def check_look_alike(figure, group, strokes, original, original_group):
    assert len(figure.odd) == 2 * strokes, "it has the wrong number of odd junctions"
    lengths = (pieces_missing(figure, Picture(original_group))
               + pieces_missing(original, Picture(group)))
    assert 1 <= len(lengths) <= 3, f"it differs by {len(lengths)} pieces"
    reach = max(max(abs(point.real), abs(point.imag)) for line in figure.lines for point in line)
    assert reach < 27 + ROUNDING, "it leaves its square"
