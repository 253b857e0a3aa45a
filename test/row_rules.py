"""The rules for the rows of a sheet."""
import itertools

from compare import is_inked, pieces_missing
from paint import Picture


def strokes_of(figure):
    return max(1, len(figure.odd) // 2)


def check_row(index, figures, groups):
    strokes = [strokes_of(figure) for figure in figures]
    assert len(set(strokes)) == 3 and 1 in strokes, "the row's stroke counts are wrong"
    assert len(figures[strokes.index(1)].odd) == (2 if index else 0), "the wrong one-stroke figure"
    pictured = [(figure, Picture(group)) for figure, group in zip(figures, groups)]
    for (a, picture_a), (b, picture_b) in itertools.combinations(pictured, 2):
        lengths = pieces_missing(a, picture_b) + pieces_missing(b, picture_a)
        assert 1 <= len(lengths) <= 3, f"two figures differ by {len(lengths)} pieces"
        assert max(lengths) < 22.02, "two figures differ by a long piece"
    if index == 1:
        hard_ones = [(figure, picture) for figure, picture in pictured if strokes_of(figure) > 1]
        assert any(is_symmetrical(*each) for each in hard_ones), "neatness is a clue"


def check_orders(sheets):
    """A sheet here has the stroke counts of each row, from left to right."""
    for index, rows in enumerate(zip(*sheets)):
        places = {row.index(1) for row in rows}
        assert places == {0, 1, 2}, f"a child could guess row {index + 1}'s one-stroke figure"
    orders = {tuple(sorted(row).index(count) for count in row) for rows in sheets for row in rows}
    assert len(orders) == 6, "some orders of a row never come up"
    assert any(len({row.index(1) for row in rows}) > 1 for rows in sheets), "a sheet's rows match"


def is_symmetrical(figure, picture):
    """Says whether it's the same in a mirror, or after half a turn."""
    points = [point for line in figure.lines for point in line]
    return (is_inked(picture, (-point.conjugate() for point in points))
            or is_inked(picture, (-point for point in points)))
