"""Compares two figures by their ink."""
import itertools

from paint import PAPER
from reader import angle_between


def is_same(one, picture, other, other_picture):
    """Lays the two farthest corners of one figure on each pair of the other's, both ways up."""
    if not corners(one) or not corners(other):  # A lone circle is centered, and needn't be turned.
        return (is_inked(other_picture, itertools.chain(*one.lines))
                and is_inked(picture, itertools.chain(*other.lines)))
    a, b = max(itertools.combinations(corners(one), 2), key=lambda pair: abs(pair[0] - pair[1]))
    for c, d in itertools.permutations(corners(other), 2):
        if abs(abs(a - b) - abs(c - d)) < 0.7:
            for is_mirrored in [False, True]:
                if (is_inked(other_picture, moved(one, a, b, c, d, is_mirrored))
                        and is_inked(picture, moved(other, c, d, a, b, is_mirrored))):
                    return True
    return False


def corners(figure):
    """The junctions and corners that a reader sees, wherever else the lines are cut."""
    def is_smooth(point):
        headings = [heading for start, heading in figure.leaving if abs(start - point) < 0.02]
        return len(headings) == 2 and angle_between(headings[0], -headings[1]) < 0.05

    return [point for point in figure.points if not is_smooth(point)]


def moved(figure, a, b, c, d, is_mirrored):
    """Yields a figure's ink, once the line from a to b is centered along the one from c to d."""
    for point in itertools.chain(*figure.lines):
        held = (point - (a + b) / 2) / (b - a) * abs(b - a)
        yield (c + d) / 2 + (held.conjugate() if is_mirrored else held) * (d - c) / abs(d - c)


def is_inked(picture, points):
    return all(picture.color_at(point) != PAPER for point in points)


def pieces_missing(figure, other_picture):
    """Returns the length of each piece of a figure that the other lacks."""
    missing = [line for line in figure.lines if not is_inked(other_picture, line)]

    # A piece is several lines if another one ends in its middle.
    found = []
    for line in missing:
        joined = [piece for piece in found if any(runs_on(line, each) for each in piece)]
        found = [piece for piece in found if piece not in joined] + [sum(joined, [line])]
    return [sum(abs(a - b) for line in piece for a, b in zip(line, line[1:])) for piece in found]


def runs_on(one, other):
    return any(abs(a[0] - b[0]) < 0.02 and angle_between(a[1] - a[0], b[0] - b[1]) < 0.1
               for a in [one, one[::-1]] for b in [other, other[::-1]])
