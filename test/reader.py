"""Reads the saved SVG pages. It shares no code with the program that it checks."""
import cmath
import collections
import math
import re

STEP = 0.25  # Curves become lists of points, which are at most this many millimeters apart.


# What one command of a path draws, and the directions in which it starts and ends. Points and
# directions are complex numbers. Only an arc has a radius.
Piece = collections.namedtuple(
    "Piece", "command points first_heading last_heading radius", defaults=[None])


def pieces(path):
    for command, text in re.findall(r"([A-Za-z])([^A-Za-z]*)", path):
        numbers = [float(word) for word in text.split()]
        if command == "M":
            start = complex(*numbers)
            piece = Piece("M", [start], None, None)
        elif command in "LZ":
            piece = straight(at, complex(*numbers) if command == "L" else start)
        elif command == "A":
            radius, other_radius, _tilt, is_large, is_clockwise, x, y = numbers
            assert radius == other_radius and not is_large, "an arc can't be read"
            piece = arc(at, complex(x, y), radius, is_clockwise)
        else:
            assert command == "C", f"the path command {command} can't be read"
            piece = bezier(at, *map(complex, numbers[::2], numbers[1::2]))
        yield piece
        at = piece.points[-1]


def straight(start, end):
    along = end - start
    return Piece("L", spread(lambda t: start + along * t, abs(along)), along, along)


def arc(start, end, radius, is_clockwise):
    half, turn = (end - start) / 2, 1j if is_clockwise else -1j
    center = start + half + turn * half / abs(half) * math.sqrt(radius**2 - abs(half) ** 2)
    sweep = cmath.phase((end - center) / (start - center))
    points = spread(
        lambda t: center + (start - center) * cmath.exp(1j * sweep * t), abs(sweep) * radius)
    return Piece("A", points, turn * (start - center), turn * (end - center), radius)


def bezier(a, b, c, d):
    def place(t):
        return a * (1 - t) ** 3 + 3 * b * t * (1 - t) ** 2 + 3 * c * t**2 * (1 - t) + d * t**3

    top_speed = 3 * max(abs(b - a), abs(c - b), abs(d - c))
    return Piece("C", spread(place, max(top_speed, 16 * STEP)), b - a, d - c)


def spread(curve, length):
    gaps = max(1, math.ceil(length / STEP))
    return [curve(i / gaps) for i in range(gaps + 1)]


def gap(point, points):
    return min(abs(point - other) for other in points)


def angle_between(one, other):
    return abs(cmath.phase(one / other))


def tag_of(element):
    return element.tag.removeprefix("{http://www.w3.org/2000/svg}")


def of_class(group, name):
    return [element for element in group if element.get("class") == name]


def center_of(circle):
    return complex(float(circle.get("cx")), float(circle.get("cy")))


class Figure:
    """The lines on the puzzle page, and the points where they end."""

    def __init__(self, group):
        [path] = of_class(group, "figure")
        self.lines, self.pieces, self.points = [], [], []
        for piece in pieces(path.get("d")):
            if piece.command == "M":
                self.lines.append(piece.points)
            else:
                self.lines[-1] += piece.points[1:]
                self.pieces.append(piece)
        self.leaving = [(piece.points[0], piece.first_heading) for piece in self.pieces]
        self.leaving += [(piece.points[-1], -piece.last_heading) for piece in self.pieces]
        self.ends = [(self.point(line[0]), self.point(line[-1])) for line in self.lines]
        self.counts = {p: sum(ends.count(p) for ends in self.ends) for p in self.points}
        self.odd = [point for point in self.points if self.counts[point] % 2]

    def point(self, place):
        if not self.points or gap(place, self.points) > 0.02:
            self.points.append(place)
        return min(self.points, key=lambda point: abs(point - place))

    def line_under(self, point):
        return min(range(len(self.lines)), key=lambda i: gap(point, self.lines[i]))


def groups(page):
    return [element for element in page if tag_of(element) == "g"]
