"""Reads the saved SVG pages. It shares no code with the program that it checks."""
import cmath
import math
import re
import xml.etree.ElementTree as xml

STEP = 0.25  # Curves become lists of points, which are at most this many millimeters apart.


def pieces(path):
    """Yields the command and the points of each piece of a path. A point is a complex number."""
    for command, text in re.findall(r"([MLAC])([^A-Z]*)", path):
        numbers = [float(word) for word in text.split()]
        end = complex(*numbers[-2:])
        if command == "L":
            yield command, spread(lambda t: at + (end - at) * t, abs(end - at))
        elif command == "A":
            radius, half, side = numbers[0], (end - at) / 2, 1 if numbers[4] else -1
            center = at + half + side * 1j * half / abs(half) * math.sqrt(radius**2 - abs(half) ** 2)
            sweep = cmath.phase((end - center) / (at - center))
            yield command, spread(
                lambda t: center + (at - center) * cmath.exp(1j * sweep * t), abs(sweep) * radius)
        else:
            yield command, [end]
        at = end


def spread(curve, length):
    gaps = max(1, math.ceil(length / STEP))
    return [curve(i / gaps) for i in range(gaps + 1)]


def gap(point, points):
    return min(abs(point - other) for other in points)


def of_class(group, name):
    return [element for element in group if element.get("class") == name]


def center_of(circle):
    return complex(float(circle.get("cx")), float(circle.get("cy")))


class Figure:
    """The lines on the puzzle page, and the points where they end."""

    def __init__(self, group):
        [path] = of_class(group, "figure")
        self.lines, self.points = [], []
        for command, points in pieces(path.get("d")):
            if command == "M":
                self.lines.append(points)
            else:
                self.lines[-1] += points[1:]
        self.ends = [(self.point(line[0]), self.point(line[-1])) for line in self.lines]
        self.counts = {p: sum(ends.count(p) for ends in self.ends) for p in self.points}
        self.odd = [point for point in self.points if self.counts[point] % 2]

    def point(self, place):
        if not self.points or gap(place, self.points) > 0.02:
            self.points.append(place)
        return min(self.points, key=lambda point: abs(point - place))

    def line_under(self, point):
        return min(range(len(self.lines)), key=lambda i: gap(point, self.lines[i]))


def groups(name):
    return [element for element in xml.parse(name).getroot() if element.tag.endswith("}g")]
