"""The rules for the rows of a sheet."""
import itertools

from paint import PAPER, Picture
from reader import angle_between


def check_row(figures, groups):
    strokes = [max(1, len(figure.odd) // 2) for figure in figures]
    assert len(set(strokes)) == 3 and 1 in strokes, "the row's stroke counts aren't as they should be"
    pictured = [(figure, Picture(group)) for figure, group in zip(figures, groups)]
    for (a, picture_a), (b, picture_b) in itertools.combinations(pictured, 2):
        lengths = pieces_missing(a, picture_b) + pieces_missing(b, picture_a)
        assert 1 <= len(lengths) <= 3, f"two figures differ by {len(lengths)} pieces"
        assert max(lengths) < 22.02, "two figures differ by a long piece"


def is_inked(picture, points):
    return all(picture.color_at(point) != PAPER for point in points)


def pieces_missing(figure, other_picture):
    """Returns the length of each piece of a figure that the other lacks."""
    missing = [line for line in figure.lines if not is_inked(other_picture, line)]

    # A piece is several lines if another one ends in its middle.
    found = []
    for line in missing:
        joined = [piece for piece in found if any(runs_on(line, each) for each in piece)]
        found = [piece for piece in found if piece not in joined] + [sum(joined, [line])]
    return [sum(abs(a - b) for line in piece for a, b in zip(line, line[1:])) for piece in found]


def runs_on(one, other):
    return any(abs(a[0] - b[0]) < 0.02 and angle_between(a[1] - a[0], b[0] - b[1]) < 0.1
               for a in [one, one[::-1]] for b in [other, other[::-1]])
