#!/usr/bin/env python3
"""Checks the saved pages of sheets that $PROGRAM makes from a teacher's own figures."""
import multiprocessing
import os
import re

from own_rules import check_own_sheet
from program import run_figures
from samples import DENSE, ENVELOPE, HOUSE, ROOMS, grid

SHEETS = {
    "dense": DENSE + "alike 2\nalike 3\n",
    "lesson": f"""
        # The house
        {HOUSE}
        alike 3
        alike 2

        # The envelope
        {ENVELOPE}
        alike 1
        alike 3

        figure  # a star in a ring
        circle 0,0 0,5
        regular 3 0,0 0,5
        regular 3 0,0 0,-5
        figure  # a crossed square in a ring
        circle 3,3 0,0
        polygon 0,0 6,0 6,6 0,6
        line 0,0 6,6
        line 0,6 6,0
        {ROOMS}
        """,
    "start": """
        figure
        circle 0,0 1,0
        circle 0,0 0,1
        figure
        polygon 0,0 4,0 2,3 0,0
        figure
        line 0,0 0.1,0 6,0 6,6 0,6 0,0
        line 6,0 5.8,0
        line 0,0 3.1,3.1
        line 2.9,2.9 6,6
        polygon 0,6 6,6 3,9
        line 6,0 0,6
        """,
    "tight": """
        figure  # corners 6 mm apart
        polygon 0,0 0.9,0 0.9,0.7 0.8,0.7 0.8,0.8 0.7,0.8 0.7,0.9 0,0.9
        figure  # odd junctions 9 mm apart
        polygon 0,0 0.6,0 0.6,0.4 0,0.4
        line 0.2,0 0.2,0.4
        line 0.3,0 0.3,0.4
        """ + grid(4),
    "odd <shapes> & sizes": """
        figure  # a circle of 2 mm
        polygon 0,0 54,0 27,27
        circle 27,29 27,27
        figure  # as thin as a figure can be
        polygon -1000,0 800,0 800,200 -1000,200
        figure  # tiny, and far out
        regular 12 999.9999999997,-999 999.9999999998,-999
        figure  # a pentagon in a ring
        regular 5 0,0 0,1
        circle 0,0 0,1
        figure
        circle 0,0 2,0
        circle 2,0 0,0
        line 0,0 2,0
        """,
    "plain": "figure\ncircle 0,0 1,0\nalike 2\nalike 3\n"
             + "figure\nregular 3 0,0 0,1\nalike 2\nalike 3\n"
             + grid(4) + "alike 5\nalike 3\n",
    "houses": HOUSE + "alike 2\n" * 4 + "alike 4\n" * 4,
    # The longest names that go beside the title, and some that don't. No file's can be much longer.
    **{name: HOUSE for name in ["a" * 25, "W" * 14, "a" * 26, "W" * 60, "m" * 230]},
}


if __name__ == "__main__":
    with multiprocessing.Pool(2) as pool:
        pool.starmap(check_own_sheet, SHEETS.items(), chunksize=1)

    refused = run_figures("twice", HOUSE * 2)
    assert (refused.returncode, refused.stdout) == (1, "") and not os.path.exists("twice")

    # No figure has more junctions than 100 circles that all cross each other.
    circles = "".join(f"circle {i},{i * i % 101} {i + 200},{i * i % 101}\n" for i in range(100))
    refused = run_figures("circles", "figure\n" + circles)
    assert refused.returncode == 1 and re.match(r"strokes: 1a: \S+ just misses", refused.stderr)
