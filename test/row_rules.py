"""The rules for the rows of a sheet."""
import itertools

from reader import STEP, gap


def check_row(figures):
    strokes = [max(1, len(figure.odd) // 2) for figure in figures]
    assert len(set(strokes)) == 3 and 1 in strokes, "the row's stroke counts aren't as they should be"
    for a, b in itertools.combinations(figures, 2):
        differing = ink_missing(a, b) + ink_missing(b, a)
        assert differing <= 3 * 22, "they differ by more than three short pieces"


def ink_missing(one, other):
    inked = [point for line in other.lines for point in line]
    missing = [line for line in one.lines if gap(line[len(line) * 2 // 5], inked) > STEP]
    return sum(abs(a - b) for line in missing for a, b in zip(line, line[1:]))
