"""The rules for the rows of a sheet."""
import itertools

from paint import PAPER, Picture
from reader import angle_between


def strokes_of(figure):
    return max(1, len(figure.odd) // 2)


def check_row(index, figures, groups):
    strokes = [strokes_of(figure) for figure in figures]
    assert len(set(strokes)) == 3 and 1 in strokes, "the row's stroke counts are wrong"
    assert len(figures[strokes.index(1)].odd) == (2 if index else 0), "the wrong one-stroke figure"
    pictured = [(figure, Picture(group)) for figure, group in zip(figures, groups)]
    for (a, picture_a), (b, picture_b) in itertools.combinations(pictured, 2):
        lengths = pieces_missing(a, picture_b) + pieces_missing(b, picture_a)
        assert 1 <= len(lengths) <= 3, f"two figures differ by {len(lengths)} pieces"
        assert max(lengths) < 22.02, "two figures differ by a long piece"
    if index == 1:
        hard_ones = [(figure, picture) for figure, picture in pictured if strokes_of(figure) > 1]
        assert any(is_symmetrical(*each) for each in hard_ones), "neatness is a clue"


def check_no_repeat(figures, groups):
    pictured = [(figure, Picture(group)) for figure, group in zip(figures, groups)]
    for (i, one), (j, other) in itertools.combinations(enumerate(pictured), 2):
        assert not is_same(*one, *other), f"figures {i + 1} and {j + 1} are the same"


def is_same(one, picture, other, other_picture):
    """Lays the two farthest corners of one figure on each pair of the other's, both ways up."""
    if not corners(one) or not corners(other):  # A lone circle is centered, and needn't be turned.
        return (is_inked(other_picture, itertools.chain(*one.lines))
                and is_inked(picture, itertools.chain(*other.lines)))
    a, b = max(itertools.combinations(corners(one), 2), key=lambda pair: abs(pair[0] - pair[1]))
    for c, d in itertools.permutations(corners(other), 2):
        if abs(abs(a - b) - abs(c - d)) < 0.7:
            for is_mirrored in [False, True]:
                if (is_inked(other_picture, moved(one, a, b, c, d, is_mirrored))
                        and is_inked(picture, moved(other, c, d, a, b, is_mirrored))):
                    return True
    return False


def corners(figure):
    """The junctions and corners that a reader sees, wherever else the lines are cut."""
    def is_smooth(point):
        headings = [heading for start, heading in figure.leaving if abs(start - point) < 0.02]
        return len(headings) == 2 and angle_between(headings[0], -headings[1]) < 0.05

    return [point for point in figure.points if not is_smooth(point)]


def moved(figure, a, b, c, d, is_mirrored):
    """Yields a figure's ink, once the line from a to b is centered along the one from c to d."""
    for point in itertools.chain(*figure.lines):
        held = (point - (a + b) / 2) / (b - a) * abs(b - a)
        yield (c + d) / 2 + (held.conjugate() if is_mirrored else held) * (d - c) / abs(d - c)


def check_orders(sheets):
    """A sheet here has the stroke counts of each row, from left to right."""
    for index, rows in enumerate(zip(*sheets)):
        places = {row.index(1) for row in rows}
        assert places == {0, 1, 2}, f"a child could guess row {index + 1}'s one-stroke figure"
    orders = {tuple(sorted(row).index(count) for count in row) for rows in sheets for row in rows}
    assert len(orders) == 6, "some orders of a row never come up"
    assert any(len({row.index(1) for row in rows}) > 1 for rows in sheets), "a sheet's rows match"


def is_symmetrical(figure, picture):
    """Says whether it's the same in a mirror, or after half a turn."""
    points = [point for line in figure.lines for point in line]
    return (is_inked(picture, (-point.conjugate() for point in points))
            or is_inked(picture, (-point for point in points)))


def is_inked(picture, points):
    return all(picture.color_at(point) != PAPER for point in points)


def pieces_missing(figure, other_picture):
    """Returns the length of each piece of a figure that the other lacks."""
    missing = [line for line in figure.lines if not is_inked(other_picture, line)]

    # A piece is several lines if another one ends in its middle.
    found = []
    for line in missing:
        joined = [piece for piece in found if any(runs_on(line, each) for each in piece)]
        found = [piece for piece in found if piece not in joined] + [sum(joined, [line])]
    return [sum(abs(a - b) for line in piece for a, b in zip(line, line[1:])) for piece in found]


def runs_on(one, other):
    return any(abs(a[0] - b[0]) < 0.02 and angle_between(a[1] - a[0], b[0] - b[1]) < 0.1
               for a in [one, one[::-1]] for b in [other, other[::-1]])
