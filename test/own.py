#!/usr/bin/env python3
"""Checks the saved pages of sheets that $PROGRAM makes from a teacher's own figures."""
import multiprocessing
import os
import pathlib
import re
import subprocess
import xml.etree.ElementTree as xml

from ink_rules import check_ink, check_look_alike, places_in
from pages import about, check_places
from reader import groups

HOUSE = "figure\npolygon 0,0 6,0 6,6 0,6\nline 0,0 6,6 3,9 0,6 6,0\n"


def grid(size):
    return "figure\n" + "".join(
        f"line {i},0 {i},{size}\nline 0,{i} {size},{i}\n" for i in range(size + 1))


README = (pathlib.Path(__file__).parent.parent / "README.md").read_text()

# It has 100 sides, of which 20 are different, and nearly all its junctions are 6 mm apart.
DENSE = "figure\n" + 5 * "".join(
    f"polygon {4 - i},{i} {5 + i},{i} {5 + i},{9 - i} {4 - i},{9 - i}\n" for i in range(5))

SHEETS = {
    "readme": README.split("Put this in `week2/start.txt`:")[1].split("Then `")[0],
    "dense": DENSE + "alike 2\nalike 3\n",
    "lesson": """
        # The house
        figure
        polygon 0,0 6,0 6,6 0,6
        line 0,0 6,6 3,9 0,6 6,0
        alike 3
        alike 2

        # The envelope
        figure
        polygon 0,0 6,0 6,4 0,4
        line 0,0 6,4
        line 0,4 6,0
        alike 1
        alike 3

        figure  # a star in a ring
        circle 0,0 0,5
        regular 3 0,0 0,5
        regular 3 0,0 0,-5
        figure  # a crossed square in a ring
        circle 3,3 0,0
        polygon 0,0 6,0 6,6 0,6
        line 0,0 6,6
        line 0,6 6,0
        figure  # five rooms
        polygon 0,0 6,0 6,4 0,4
        line 0,2 6,2
        line 3,2 3,4
        line 2,0 2,2
        line 4,0 4,2
        """,
    "start": """
        figure
        circle 0,0 1,0
        circle 0,0 0,1
        figure
        polygon 0,0 4,0 2,3 0,0
        figure
        line 0,0 0.1,0 6,0 6,6 0,6 0,0
        line 6,0 5.8,0
        line 0,0 3.1,3.1
        line 2.9,2.9 6,6
        polygon 0,6 6,6 3,9
        line 6,0 0,6
        """,
    "tight": """
        figure  # corners 6 mm apart
        polygon 0,0 0.9,0 0.9,0.7 0.8,0.7 0.8,0.8 0.7,0.8 0.7,0.9 0,0.9
        figure  # odd junctions 9 mm apart
        polygon 0,0 0.6,0 0.6,0.4 0,0.4
        line 0.2,0 0.2,0.4
        line 0.3,0 0.3,0.4
        """ + grid(4),
    "odd <shapes> & sizes": """
        figure  # a circle of 2 mm
        polygon 0,0 54,0 27,27
        circle 27,29 27,27
        figure  # as thin as a figure can be
        polygon -1000,0 800,0 800,200 -1000,200
        figure  # tiny, and far out
        regular 12 999.9999999997,-999 999.9999999998,-999
        figure  # a pentagon in a ring
        regular 5 0,0 0,1
        circle 0,0 0,1
        figure
        circle 0,0 2,0
        circle 2,0 0,0
        line 0,0 2,0
        """,
    "plain": "figure\ncircle 0,0 1,0\nalike 2\nalike 3\n"
             + "figure\nregular 3 0,0 0,1\nalike 2\nalike 3\n"
             + grid(4) + "alike 5\nalike 3\n",
    "houses": HOUSE + "alike 2\n" * 4 + "alike 4\n" * 4,
    # The longest names that go beside the title, and some that don't. No file's can be much longer.
    **{name: HOUSE for name in ["a" * 25, "W" * 14, "a" * 26, "W" * 60, "m" * 230]},
}


def run(name, text, *options):
    pathlib.Path(f"{name}.txt").write_text(text)
    command = [os.environ["PROGRAM"], name, "--figures", f"{name}.txt", *options]
    return subprocess.run(command, capture_output=True, text=True)


def check_sheet(name, text):
    ran = run(name, text)
    with about(name):
        assert ran.returncode == 0, ran.stderr
        pages = [xml.parse(f"{name}/own-{name}-{page}.svg").getroot()
                 for page in ["puzzles", "key"]]
        places = places_in(text)
        figures = check_places(f"own {name}", len(places), pages, ran.stdout)
        for place, figure, group in zip(places, figures, groups(pages[0])):
            with about(group.get("id")):
                if isinstance(place, int):
                    check_look_alike(figure, group, place, *original)
                else:
                    check_ink(figure, place)
                    original = figure, group

        # The same file always gives the same pages.
        saved = {page: page.read_bytes() for page in pathlib.Path(name).iterdir()}
        assert run(name, text).stdout == ran.stdout and len(saved) == 2
        assert all(page.read_bytes() == contents for page, contents in saved.items())


if __name__ == "__main__":
    with multiprocessing.Pool(2) as pool:
        pool.starmap(check_sheet, SHEETS.items(), chunksize=1)

    refused = run("twice", HOUSE * 2)
    assert (refused.returncode, refused.stdout) == (1, "") and not os.path.exists("twice")

    # No figure has more junctions than 100 circles that all cross each other.
    circles = "".join(f"circle {i},{i * i % 101} {i + 200},{i * i % 101}\n" for i in range(100))
    refused = run("circles", "figure\n" + circles)
    assert refused.returncode == 1 and re.match(r"strokes: 1a: \S+ just misses", refused.stderr)
