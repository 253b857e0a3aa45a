#!/usr/bin/env python3
"""Checks the rules on the saved SVG files alone, as a reader of the printed pages would.

It runs $PROGRAM on a few seeds of each level. An argument sets how many.
"""
import itertools
import os
import subprocess
import sys

from figure_rules import check_figure
from key_rules import check_marks, check_strokes
from paint_rules import check_key_paint, check_puzzle_paint
from reader import Figure, groups
from row_rules import check_row


def check_sheet(level, seed):
    command = [os.environ["PROGRAM"], ".", "--level", level, "--seed", str(seed)]
    printed = subprocess.run(command, check=True, capture_output=True, text=True).stdout
    puzzles, key = (groups(f"{level}-{seed}-{page}.svg") for page in ["puzzles", "key"])
    assert len(puzzles) == 9 and [g.attrib for g in puzzles] == [g.attrib for g in key]
    figures = [Figure(group) for group in puzzles]
    for figure, puzzle, group in zip(figures, puzzles, key):
        name = group.get("id").removeprefix("figure-")
        try:
            check_figure(figure)
            check_puzzle_paint(figure, puzzle)
            check_strokes(figure, group)
            check_key_paint(figure, group)
            assert f"{name}  {check_marks(figure, group)}\n" in printed, "it printed another answer"
        except AssertionError as problem:
            sys.exit(f"{level} {seed}, figure {name}: {problem}")
    for first in [0, 3, 6]:
        check_row(figures[first : first + 3])


# On these, a dot once lay on a stroke that passed by.
ONCE_WRONG = [("easy", 7), ("medium", 51)]

seed_count = int(sys.argv[1]) if len(sys.argv) > 1 else 3
seeds = [*range(seed_count), 2**64 - 1]
for level, seed in [*itertools.product(["easy", "medium", "hard"], seeds), *ONCE_WRONG]:
    check_sheet(level, seed)
