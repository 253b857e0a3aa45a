#!/usr/bin/env python3
"""Checks the saved pages of filled sheets against the two sheets that each is made from."""
import multiprocessing
import os
import re
import xml.etree.ElementTree as xml

from program import filled_sheet, own_sheet, run_figures, saved_in, seed_options, seed_sheet
from reader import groups
from samples import DENSE, ENVELOPE, HOUSE, ROOMS
from sheet_rules import about, check_places

# Easy 7 has the first as its 1b, and easy 2 has the second as its 2c.
TRIANGLES = "figure\ncircle 0,0 0,2\nregular 3 0,0 0,2\nregular 3 0,0 0,-1\n"
DIAMOND = "figure\ncircle 0,0 0,2\nregular 4 0,0 0,2\nline -2,0 2,0\nline -1,-1 0,0 1,-1\n"

SHEETS = [
    ("start", HOUSE + "alike 2\nalike 3\n", "easy", 7),
    ("four", HOUSE + "alike 3\nalike 2\n" + ROOMS, "medium", 2),
    ("rooms", ROOMS, "hard", 7),
    ("full", f"{HOUSE}alike 3\nalike 2\n{ENVELOPE}alike 1\nalike 3\n{ROOMS}alike 3\nalike 5\n",
     "medium", 0),
    ("eight", HOUSE + "alike 2\n" * 4 + "alike 4\n" * 3, "easy", 495),  # Its row 3 was replaced.
    ("week 2-b", TRIANGLES + HOUSE, "easy", 7),  # The house takes the place of the repeat.
    ("m" * 210, DENSE, "medium", 2**64 - 1),
]

REPEATS = [
    ("triangles", TRIANGLES, 7, "1a and 1b"),
    ("diamond", HOUSE + DIAMOND, 2, "1b and 2c"),
    ("look-alike", DIAMOND + "alike 3\n", 8, "1b and 2a"),
]


def places_on(page):
    return [xml.tostring(group).strip() for group in groups(page)]


def check_filled(name, text, level, seed):
    with about(name):
        filled, saved = filled_sheet(name, text, level, seed), saved_in(name)
        check_places(f"own {name} {level} {seed}", 9, filled)
        assert filled_sheet(name, text, level, seed).printed == filled.printed
        assert saved_in(name) == saved and len(saved) == 2, "it gave other pages the second time"

        own, seeded = own_sheet(name, text), seed_sheet(level, seed, folder=name)
        hers, stem = own.printed.splitlines()[2:], f"own-{name}-{level}-{seed}"
        answers = hers + seeded.printed.splitlines()[2 + len(hers):]
        assert filled.printed.splitlines() == [
            f"Saved {stem}-puzzles.svg", f"Saved {stem}-key.svg", *answers]
        for page, her_page, seed_page in zip(filled.pages, own.pages, seeded.pages):
            assert places_on(page) == places_on(her_page) + places_on(seed_page)[len(hers):]


if __name__ == "__main__":
    with multiprocessing.Pool(2) as pool:
        pool.starmap(check_filled, SHEETS, chunksize=1)

    for name, text, seed, both in REPEATS:
        refused = run_figures(name, text, "--fill", *seed_options("easy", seed))
        assert (refused.returncode, refused.stdout) == (1, "") and not os.path.exists(name)
        assert f"{both} would be the same figure" in refused.stderr, refused.stderr

    # A sheet with a new seed can be made again from the seed in its name.
    first = run_figures("new", HOUSE, "--fill")
    seed, saved = re.match(r"Saved own-new-medium-(\d+)-", first.stdout)[1], saved_in("new")
    assert run_figures("new", HOUSE, "--fill", "--seed", seed).stdout == first.stdout
    assert saved_in("new") == saved
