#!/usr/bin/env python3
"""Checks that a seed keeps its sheet, so that a lost key can be made again.

The fingerprints cover figures and answers. The wording, the layout and the key's routes are left
out, since a key still fits its puzzles when those change. pages.py checks the rules.

If this fails, sheets that teachers have printed no longer match their seeds. Mend the change, and
don't record new fingerprints.
"""
import hashlib
import multiprocessing
import pathlib
import sys

from program import seed_sheet

# Each of these has one fingerprint. The gate tries the first few, and `--all` tries every one.
WHOLE = [line.split()
         for line in pathlib.Path(__file__).with_name("seeds.txt").read_text().splitlines()]
QUICK_COUNT = 16

# These show that a faulty row is always replaced by the same row, and that nothing else changes.
# Each has its figures' counts of odd junctions, and a fingerprint of each row. All but the new rows
# were recorded before any row was replaced.
BY_ROW = [
    ("hard", 1116, "640 624 682", ["17b4dedd", "a37cc282", "dce2053d"]),  # Row 2 is new.
    ("easy", 44, "604 264 246", ["56b58784", "ef59f22e", "da22eb23"]),  # Row 2 is new.
    ("easy", 55, "046 246 642", ["93e91c8a", "eb5b19d9", "18b34886"]),  # Row 2 is new.
    ("easy", 495, "640 462 462", ["48edf122", "c6db95a2", "13e39114"]),  # Row 3 is new.
    ("easy", 1120, "460 624 246", ["bbe48943", "4e87a818", "5eae1efc"]),  # Row 3 is new.
    ("medium", 1008, "604 264 628", ["9a355c51", "16c64f6a", "2d1c47d6"]),
    ("easy", 494, "640 624 246", ["bcfecabb", "7777bcd3", "aeb4df73"]),
]


def outlines(sheet):
    """Returns each figure's lines, in an order that doesn't depend on how they were drawn."""
    return [" ".join(sorted(element.get("d").split("M")))
            for element in sheet.pages[0].iter() if element.get("class") == "figure"]


def fingerprint(facts, digits):
    return hashlib.sha256("\n".join(facts).encode()).hexdigest()[:digits]


def check_whole(level, seed, recorded):
    sheet = seed_sheet(level, seed)
    answers = [line for line in sheet.printed.splitlines() if not line.startswith("Saved")]
    assert fingerprint(answers + outlines(sheet), 16) == recorded, (
        f"{level} {seed} no longer gives the sheet that it used to")


def output_for(level, seed, odd_counts):
    lines = [f"Saved {level}-{seed}-{page}.svg" for page in ["puzzles", "key"]]
    for number, row in enumerate(odd_counts.split(), 1):
        for letter, odd in zip("abc", map(int, row)):
            strokes = "1 stroke" if odd <= 2 else f"{odd // 2} strokes"
            lines.append(f"{number}{letter}  {strokes}, {odd} odd junctions")
    return "".join(line + "\n" for line in lines)


def check_by_row(level, seed, odd_counts, recorded):
    sheet = seed_sheet(level, seed)
    assert sheet.printed == output_for(level, seed, odd_counts), f"{level} {seed} has other answers"
    for index, expected in enumerate(recorded):
        row = outlines(sheet)[3 * index:3 * index + 3]
        assert fingerprint(row, 8) == expected, f"{level} {seed} has another row {index + 1}"


if __name__ == "__main__":
    whole = WHOLE if "--all" in sys.argv else WHOLE[:QUICK_COUNT]
    with multiprocessing.Pool(2) as pool:
        pool.starmap(check_whole, whole, chunksize=1)
        pool.starmap(check_by_row, BY_ROW, chunksize=1)
