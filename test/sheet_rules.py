"""The rules that every sheet keeps, wherever its figures came from."""
import contextlib
import itertools

from compare import is_same
from figure_rules import check_figure
from key_rules import check_marks, check_strokes
from layout_rules import check_layout, check_numbers
from paint import Picture
from paint_rules import check_key_paint, check_puzzle_paint
from reader import Figure, groups


@contextlib.contextmanager
def about(place):
    try:
        yield
    except Exception as problem:
        raise AssertionError(f"{place}: {problem}") from problem


def check_places(sheet_name, count, sheet):
    """Checks a sheet that should have this name and this many places, and returns its figures."""
    printed, pages = sheet
    for page in pages:
        check_layout(page, sheet_name, count)
    puzzles, key = map(groups, pages)
    assert [g.attrib for g in puzzles] == [g.attrib for g in key], "an answer is in another place"
    figures = [Figure(group) for group in puzzles]
    for figure, puzzle, group in zip(figures, puzzles, key):
        name = group.get("id").removeprefix("figure-")
        with about(f"figure {name}"):
            check_figure(figure)
            check_puzzle_paint(figure, puzzle)
            check_strokes(figure, group)
            check_key_paint(figure, group)
            check_numbers(group)
            assert f"{name}  {check_marks(figure, group)}\n" in printed, "it printed another answer"
    check_no_repeat(figures, puzzles)
    return figures


def check_no_repeat(figures, groups):
    pictured = [(figure, Picture(group)) for figure, group in zip(figures, groups)]
    for (i, one), (j, other) in itertools.combinations(enumerate(pictured), 2):
        assert not is_same(*one, *other), f"figures {i + 1} and {j + 1} are the same"
