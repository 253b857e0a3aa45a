#!/usr/bin/env python3
"""Checks the rules on the saved SVG files alone, as a reader of the printed pages would.

It runs $PROGRAM on a few seeds of each level. An argument sets how many.
"""
import itertools
import multiprocessing
import sys

from program import seed_sheet
from reader import groups
from row_rules import check_orders, check_row, strokes_of
from sheet_rules import about, check_places

# On these, a dot once lay on a stroke that passed by, or a count on a turn or an arrow.
ONCE_WRONG = [("easy", 7), ("medium", 51), ("easy", 90), ("medium", 92), ("hard", 495)]

# Each of these has a row that's replaced.
MENDED = [("hard", 996), ("hard", 1116), ("easy", 44), ("easy", 55), ("easy", 495), ("easy", 1120),
          ("medium", 711)]


def check_sheet(level, seed):
    """Returns the stroke counts of each row."""
    sheet = seed_sheet(level, seed)
    rows = [slice(first, first + 3) for first in [0, 3, 6]]
    with about(f"{level} {seed}"):
        figures, puzzles = check_places(f"{level} {seed}", 9, sheet), groups(sheet.pages[0])
        for index, row in enumerate(rows):
            with about(f"row {index + 1}"):
                check_row(index, figures[row], puzzles[row])
    return [[strokes_of(figure) for figure in figures[row]] for row in rows]


if __name__ == "__main__":
    seeds = [*range(int(sys.argv[1]) if len(sys.argv) > 1 else 3), 2**64 - 1]
    sheets = {*itertools.product(["easy", "medium", "hard"], seeds), *ONCE_WRONG, *MENDED}
    with multiprocessing.Pool(4) as pool:
        check_orders(pool.starmap(check_sheet, sorted(sheets), chunksize=1))
