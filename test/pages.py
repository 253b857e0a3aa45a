#!/usr/bin/env python3
"""Checks the rules on the saved SVG files alone, as a reader of the printed pages would.

It runs $PROGRAM on a few seeds of each level. An argument sets how many.
"""
import contextlib
import itertools
import multiprocessing
import os
import subprocess
import sys
import xml.etree.ElementTree as xml

from figure_rules import check_figure
from key_rules import check_marks, check_strokes
from layout_rules import check_layout, check_numbers
from paint_rules import check_key_paint, check_puzzle_paint
from reader import Figure, groups
from row_rules import check_no_repeat, check_orders, check_row, strokes_of

# On these, a dot once lay on a stroke that passed by, or a count on a turn or an arrow.
ONCE_WRONG = [("easy", 7), ("medium", 51), ("easy", 90), ("medium", 92), ("hard", 495)]

# Each of these has a row that's replaced.
MENDED = [("hard", 996), ("hard", 1116), ("easy", 44), ("easy", 55), ("easy", 495), ("easy", 1120),
          ("medium", 711)]


@contextlib.contextmanager
def about(place):
    try:
        yield
    except Exception as problem:
        raise AssertionError(f"{place}: {problem}") from problem


def check_sheet(level, seed):
    command = [os.environ["PROGRAM"], ".", "--level", level, "--seed", str(seed)]
    printed = subprocess.run(command, check=True, capture_output=True, text=True).stdout
    pages = [xml.parse(f"{level}-{seed}-{page}.svg").getroot() for page in ["puzzles", "key"]]
    with about(f"{level} {seed}"):
        return check_pages(level, seed, pages, printed)


def check_places(sheet_name, count, pages, printed):
    """Checks the rules that every sheet keeps, and returns its figures."""
    for page in pages:
        check_layout(page, sheet_name, count)
    puzzles, key = map(groups, pages)
    assert [g.attrib for g in puzzles] == [g.attrib for g in key], "an answer is in another place"
    figures = [Figure(group) for group in puzzles]
    for figure, puzzle, group in zip(figures, puzzles, key):
        name = group.get("id").removeprefix("figure-")
        with about(f"figure {name}"):
            check_figure(figure)
            check_puzzle_paint(figure, puzzle)
            check_strokes(figure, group)
            check_key_paint(figure, group)
            check_numbers(group)
            assert f"{name}  {check_marks(figure, group)}\n" in printed, "it printed another answer"
    check_no_repeat(figures, puzzles)
    return figures


def check_pages(level, seed, pages, printed):
    """Returns the stroke counts of each row."""
    figures, puzzles = check_places(f"{level} {seed}", 9, pages, printed), groups(pages[0])
    rows = [slice(first, first + 3) for first in [0, 3, 6]]
    for index, row in enumerate(rows):
        with about(f"row {index + 1}"):
            check_row(index, figures[row], puzzles[row])
    return [[strokes_of(figure) for figure in figures[row]] for row in rows]


if __name__ == "__main__":
    seeds = [*range(int(sys.argv[1]) if len(sys.argv) > 1 else 3), 2**64 - 1]
    sheets = {*itertools.product(["easy", "medium", "hard"], seeds), *ONCE_WRONG, *MENDED}
    with multiprocessing.Pool(4) as pool:
        check_orders(pool.starmap(check_sheet, sorted(sheets), chunksize=1))
