#!/usr/bin/env python3
"""Checks that old seeds still give their old puzzles, so that a lost key can be made again.

seeds.txt has a fingerprint of each sheet's figures and answers. The wording, the layout and the
key's routes are left out, since a key still fits its puzzles when those change.

If this fails, sheets that teachers have printed no longer match their seeds. Mend the change, and
don't record new fingerprints. The gate tries the first few, and `--all` tries every one.
"""
import hashlib
import os
import pathlib
import subprocess
import sys
import xml.etree.ElementTree as xml

QUICK_COUNT = 16


def fingerprint(level, seed):
    command = [os.environ["PROGRAM"], ".", "--level", level, "--seed", seed]
    printed = subprocess.run(command, check=True, capture_output=True, text=True).stdout
    facts = [line for line in printed.splitlines() if not line.startswith("Saved")]
    for element in xml.parse(f"{level}-{seed}-puzzles.svg").iter():
        if element.get("class") == "figure":
            facts.append(" ".join(sorted(element.get("d").split("M"))))
    return hashlib.sha256("\n".join(facts).encode()).hexdigest()[:16]


recorded = pathlib.Path(__file__).with_name("seeds.txt").read_text().splitlines()
for line in recorded if "--all" in sys.argv else recorded[:QUICK_COUNT]:
    level, seed, expected = line.split()
    if fingerprint(level, seed) != expected:
        sys.exit(f"{level} {seed} no longer gives the sheet that it used to")
