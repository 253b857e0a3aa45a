#!/usr/bin/env python3
"""Checks the saved pages of filled sheets against the two sheets that each is made from."""
import multiprocessing
import os
import pathlib
import re
import subprocess
import xml.etree.ElementTree as xml

from own import DENSE, HOUSE, run
from pages import about, check_places
from reader import groups

ENVELOPE = "figure\npolygon 0,0 6,0 6,4 0,4\nline 0,0 6,4\nline 0,4 6,0\n"
ROOMS = ("figure\npolygon 0,0 6,0 6,4 0,4\n"
         "line 0,2 6,2\nline 3,2 3,4\nline 2,0 2,2\nline 4,0 4,2\n")

# Easy 7 has the first as its 1b, and easy 2 has the second as its 2c.
TRIANGLES = "figure\ncircle 0,0 0,2\nregular 3 0,0 0,2\nregular 3 0,0 0,-1\n"
DIAMOND = "figure\ncircle 0,0 0,2\nregular 4 0,0 0,2\nline -2,0 2,0\nline -1,-1 0,0 1,-1\n"

SHEETS = [
    ("start", HOUSE + "alike 2\nalike 3\n", "easy", 7),
    ("four", HOUSE + "alike 3\nalike 2\n" + ROOMS, "medium", 2),
    ("rooms", ROOMS, "hard", 7),
    ("full", f"{HOUSE}alike 3\nalike 2\n{ENVELOPE}alike 1\nalike 3\n{ROOMS}alike 3\nalike 5\n",
     "medium", 0),
    ("eight", HOUSE + "alike 2\n" * 4 + "alike 4\n" * 3, "easy", 495),  # Its row 3 was replaced.
    ("week 2-b", TRIANGLES + HOUSE, "easy", 7),  # The house takes the place of the repeat.
    ("m" * 210, DENSE, "medium", 2**64 - 1),
]

REPEATS = [
    ("triangles", TRIANGLES, 7, "1a and 1b"),
    ("diamond", HOUSE + DIAMOND, 2, "1b and 2c"),
    ("look-alike", DIAMOND + "alike 3\n", 8, "1b and 2a"),
]


def pages_of(folder, sheet):
    return [xml.parse(f"{folder}/{sheet}-{page}.svg").getroot() for page in ["puzzles", "key"]]


def places_on(page):
    return [xml.tostring(group).strip() for group in groups(page)]


def saved_in(folder):
    return {page.name: page.read_bytes() for page in pathlib.Path(folder).iterdir()}


def check_filled(name, text, level, seed):
    options, sheet = ["--level", level, "--seed", str(seed)], f"own-{name}-{level}-{seed}"
    with about(name):
        ran = run(name, text, "--fill", *options)
        assert ran.returncode == 0, ran.stderr
        pages, saved = pages_of(name, sheet), saved_in(name)
        check_places(f"own {name} {level} {seed}", 9, pages, ran.stdout)
        assert run(name, text, "--fill", *options).stdout == ran.stdout
        assert saved_in(name) == saved and len(saved) == 2, "it gave other pages the second time"

        hers = run(name, text).stdout.splitlines()[2:]
        seeded = subprocess.check_output([os.environ["PROGRAM"], name, *options], text=True)
        answers = hers + seeded.splitlines()[2 + len(hers):]
        assert ran.stdout.splitlines() == [
            f"Saved {sheet}-puzzles.svg", f"Saved {sheet}-key.svg", *answers]
        sources = pages_of(name, f"own-{name}"), pages_of(name, f"{level}-{seed}")
        for page, her_page, seed_page in zip(pages, *sources):
            assert places_on(page) == places_on(her_page) + places_on(seed_page)[len(hers):]


if __name__ == "__main__":
    with multiprocessing.Pool(2) as pool:
        pool.starmap(check_filled, SHEETS, chunksize=1)

    for name, text, seed, both in REPEATS:
        refused = run(name, text, "--fill", "--level", "easy", "--seed", str(seed))
        assert (refused.returncode, refused.stdout) == (1, "") and not os.path.exists(name)
        assert f"{both} would be the same figure" in refused.stderr, refused.stderr

    # A sheet with a new seed can be made again from the seed in its name.
    first = run("new", HOUSE, "--fill")
    seed, saved = re.match(r"Saved own-new-medium-(\d+)-", first.stdout)[1], saved_in("new")
    assert run("new", HOUSE, "--fill", "--seed", seed).stdout == first.stdout
    assert saved_in("new") == saved
