#!/usr/bin/env python3
"""Checks that a faulty row is always replaced by the same row, and that nothing else changes.

If this fails, mend the change, and don't record new fingerprints. pages.py checks the rules.
"""
import hashlib
import os
import subprocess
import xml.etree.ElementTree as xml

# A sheet has its figures' counts of odd junctions, and a fingerprint of each row. All but
# the new rows were recorded before any row was replaced.
SHEETS = [
    ("hard", 1116, "640 624 682", ["17b4dedd", "a37cc282", "dce2053d"]),  # Row 2 is new.
    ("easy", 44, "604 264 246", ["56b58784", "ef59f22e", "da22eb23"]),  # Row 2 is new.
    ("easy", 55, "046 246 642", ["93e91c8a", "eb5b19d9", "18b34886"]),  # Row 2 is new.
    ("easy", 495, "640 462 462", ["48edf122", "c6db95a2", "13e39114"]),  # Row 3 is new.
    ("easy", 1120, "460 624 246", ["bbe48943", "4e87a818", "5eae1efc"]),  # Row 3 is new.
    ("medium", 1008, "604 264 628", ["9a355c51", "16c64f6a", "2d1c47d6"]),
    ("easy", 494, "640 624 246", ["bcfecabb", "7777bcd3", "aeb4df73"]),
]


def output_for(level, seed, odd_counts):
    lines = [f"Saved {level}-{seed}-{page}.svg" for page in ["puzzles", "key"]]
    for number, row in enumerate(odd_counts.split(), 1):
        for letter, odd in zip("abc", map(int, row)):
            strokes = "1 stroke" if odd <= 2 else f"{odd // 2} strokes"
            lines.append(f"{number}{letter}  {strokes}, {odd} odd junctions")
    return "".join(line + "\n" for line in lines)


def row_fingerprints(level, seed):
    figures = [" ".join(sorted(element.get("d").split("M")))
               for element in xml.parse(f"{level}-{seed}-puzzles.svg").iter()
               if element.get("class") == "figure"]
    rows = ["\n".join(figures[first:first + 3]) for first in [0, 3, 6]]
    return [hashlib.sha256(row.encode()).hexdigest()[:8] for row in rows]


for level, seed, odd_counts, recorded in SHEETS:
    command = [os.environ["PROGRAM"], ".", "--level", level, "--seed", str(seed)]
    printed = subprocess.run(command, check=True, capture_output=True, text=True).stdout
    assert printed == output_for(level, seed, odd_counts), f"{level} {seed} has other answers"
    for number, (row, expected) in enumerate(zip(row_fingerprints(level, seed), recorded), 1):
        assert row == expected, f"{level} {seed} has other figures in row {number}"
