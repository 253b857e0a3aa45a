#!/usr/bin/env python3
"""Checks the rules on the saved SVG files alone, as a reader of the printed pages would.

It runs $PROGRAM on a few seeds of each level. An argument sets how many.
"""
import cmath
import itertools
import math
import os
import re
import subprocess
import sys
import xml.etree.ElementTree as xml

STEP = 0.25  # Curves become lists of points, which are at most this many millimeters apart.


def pieces(path):
    """Yields the command and the points of each piece of a path. A point is a complex number."""
    for command, text in re.findall(r"([MLAC])([^A-Z]*)", path):
        numbers = [float(word) for word in text.split()]
        end = complex(*numbers[-2:])
        if command == "L":
            yield command, spread(lambda t: at + (end - at) * t, abs(end - at))
        elif command == "A":
            radius, half, side = numbers[0], (end - at) / 2, 1 if numbers[4] else -1
            center = at + half + side * 1j * half / abs(half) * math.sqrt(radius**2 - abs(half) ** 2)
            sweep = cmath.phase((end - center) / (at - center))
            yield command, spread(
                lambda t: center + (at - center) * cmath.exp(1j * sweep * t), abs(sweep) * radius)
        else:
            yield command, [end]
        at = end


def spread(curve, length):
    gaps = max(1, math.ceil(length / STEP))
    return [curve(i / gaps) for i in range(gaps + 1)]


def gap(point, points):
    return min(abs(point - other) for other in points)


def of_class(group, name):
    return [element for element in group if element.get("class") == name]


def center_of(circle):
    return complex(float(circle.get("cx")), float(circle.get("cy")))


class Figure:
    """The lines on the puzzle page, and the points where they end."""

    def __init__(self, group):
        [path] = of_class(group, "figure")
        self.lines, self.points = [], []
        for command, points in pieces(path.get("d")):
            if command == "M":
                self.lines.append(points)
            else:
                self.lines[-1] += points[1:]
        self.ends = [(self.point(line[0]), self.point(line[-1])) for line in self.lines]
        self.counts = {p: sum(ends.count(p) for ends in self.ends) for p in self.points}
        self.odd = [point for point in self.points if self.counts[point] % 2]

    def point(self, place):
        if not self.points or gap(place, self.points) > 0.02:
            self.points.append(place)
        return min(self.points, key=lambda point: abs(point - place))

    def line_under(self, point):
        return min(range(len(self.lines)), key=lambda i: gap(point, self.lines[i]))


def check_figure(figure):
    reached = {figure.points[0]}
    for _ in figure.points:
        reached |= {end for ends in figure.ends if reached & set(ends) for end in ends}
    assert reached == set(figure.points), "it's in several parts"
    assert min(figure.counts.values()) >= 2, "it has a loose end"
    for a, b in itertools.combinations(figure.points, 2):
        assert abs(a - b) > 5.98, "two junctions are too close"  # The file rounds to 0.01.

    # Away from the points, lines never touch, so there's no junction that the program missed.
    middles = [[p for p in line[::2] if gap(p, figure.points) > 2.9] for line in figure.lines]
    for one, other in itertools.combinations(filter(None, middles), 2):
        assert all(gap(point, other) > 1.2 for point in one), "two lines touch between junctions"


def check_strokes(figure, group):
    strokes = of_class(group, "stroke")
    assert len(strokes) == max(1, len(figure.odd) // 2), "it doesn't use the fewest strokes"
    assert len({stroke.get("stroke") for stroke in strokes}) == len(strokes), "a color is shared"
    drawn = []
    marks = zip(of_class(group, "start"), of_class(group, "arrows"), strict=True)
    for stroke, (dot, arrows) in zip(strokes, marks, strict=True):
        steps, trail = [], []
        for command, points in pieces(stroke.get("d")):
            if command == "M":
                assert not steps and abs(points[0] - center_of(dot)) < 0.02, "it's not from its dot"
            elif command == "C":
                steps.append(None)  # A turn ends one line's run.
            else:
                index = figure.line_under(points[len(points) // 2])
                line = figure.lines[index]
                assert all(gap(point, line) < STEP for point in points), "a stroke leaves its line"
                first = min(range(len(line)), key=lambda i: abs(line[i] - points[0]))
                trail += [(a, b - a) for a, b in zip(points, points[1:])]
                if not steps or steps[-1] is None:
                    heading = line[min(first + 1, len(line) - 1)] - line[max(first - 1, 0)]
                    is_forward = ((points[1] - points[0]) / heading).real > 0
                    steps.append(figure.ends[index][:: 1 if is_forward else -1])
                    drawn.append(index)
                assert index == drawn[-1], "a stroke changes lines without a turn"
        steps = [step for step in steps if step]
        assert all(a[1] == b[0] for a, b in zip(steps, steps[1:])), "a stroke jumps"
        check_arrows(arrows, trail)
    assert sorted(drawn) == list(range(len(figure.lines))), "a line is missed or retraced"


def check_arrows(arrows, trail):
    corners = [points[-1] for _, points in pieces(arrows.get("d"))]
    assert corners, "a stroke has no arrow"
    for tip, left, right in zip(corners[::3], corners[1::3], corners[2::3]):
        base = (left + right) / 2
        place, heading = min(trail, key=lambda each: abs(each[0] - base))
        assert abs(place - base) < 0.5, "an arrow is off its stroke"
        assert abs(cmath.phase((tip - base) / heading)) < 0.5, "an arrow points the wrong way"


def check_marks(figure, group):
    rings = [figure.point(center_of(ring)) for ring in of_class(group, "odd")]
    assert len(rings) == len(figure.odd) and set(rings) == set(figure.odd), "the wrong rings"
    *numbers, _name, caption = [element for element in group if element.tag.endswith("text")]
    for ring, number in zip(rings, numbers, strict=True):
        assert int(number.text) == figure.counts[ring], "a count is wrong"
        place = complex(float(number.get("x")), float(number.get("y")) - 1.08)
        assert gap(place, rings) == abs(place - ring), "a count is nearer to another ring"
    stated = [int(word) for word in re.findall(r"\d+", caption.text)]
    assert stated == [len(of_class(group, "stroke")), len(figure.odd)], "the caption is wrong"
    return caption.text


def check_row(figures):
    strokes = [max(1, len(figure.odd) // 2) for figure in figures]
    assert len(set(strokes)) == 3 and 1 in strokes, "the row's stroke counts aren't as they should be"
    for a, b in itertools.combinations(figures, 2):
        differing = ink_missing(a, b) + ink_missing(b, a)
        assert differing <= 3 * 22, "they differ by more than three short pieces"


def ink_missing(one, other):
    inked = [point for line in other.lines for point in line]
    missing = [line for line in one.lines if gap(line[len(line) * 2 // 5], inked) > STEP]
    return sum(abs(a - b) for line in missing for a, b in zip(line, line[1:]))


def groups(name):
    return [element for element in xml.parse(name).getroot() if element.tag.endswith("}g")]


def check_sheet(level, seed):
    command = [os.environ["PROGRAM"], ".", "--level", level, "--seed", str(seed)]
    printed = subprocess.run(command, check=True, capture_output=True, text=True).stdout
    puzzles, key = (groups(f"{level}-{seed}-{page}.svg") for page in ["puzzles", "key"])
    assert len(puzzles) == 9 and [g.attrib for g in puzzles] == [g.attrib for g in key]
    figures = [Figure(group) for group in puzzles]
    for figure, group in zip(figures, key):
        name = group.get("id").removeprefix("figure-")
        try:
            check_figure(figure)
            check_strokes(figure, group)
            assert f"{name}  {check_marks(figure, group)}\n" in printed, "it printed another answer"
        except AssertionError as problem:
            sys.exit(f"{level} {seed}, figure {name}: {problem}")
    for first in [0, 3, 6]:
        check_row(figures[first : first + 3])


seed_count = int(sys.argv[1]) if len(sys.argv) > 1 else 3
for level in ["easy", "medium", "hard"]:
    for seed in [*range(seed_count), 2**64 - 1]:
        check_sheet(level, seed)
