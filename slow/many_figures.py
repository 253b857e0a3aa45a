#!/usr/bin/env python3
"""Makes up figures as a teacher might, and checks their sheets as test/own.py does.

Run `stet build` first. An argument sets how many figures.
"""
import multiprocessing
import os
import pathlib
import random
import sys
import tempfile
from decimal import Decimal

PROJECT = pathlib.Path(__file__).resolve().parent.parent
os.environ["PROGRAM"] = str(PROJECT / "tmp/main")
sys.path.append(str(PROJECT / "test"))

from own_rules import check_own_sheet
from program import run_figures


def between(a, b, hundredths):
    return tuple(p + (q - p) * hundredths / Decimal(100) for p, q in zip(a, b))


def written(shapes):
    return "figure\n" + "".join(
        f"{name} {' '.join(f'{x:f},{y:f}' for x, y in points)}\n" for name, *points in shapes)


def more_shapes(rng, shapes, size):
    """Returns a shape, or a polygon's sides. Most are set on the lines that are there."""
    sides = [points for name, *points in shapes if name == "line"]

    def point():
        if sides and rng.random() < 0.7:
            return between(*rng.choice(sides), rng.choice([0, 100, 50, 25, rng.randrange(100)]))
        return tuple(Decimal(rng.randint(0, size)) for _ in "xy")

    name = rng.choice(["line"] * 5 + ["polygon"] * 3 + ["circle", "circle", "regular"])
    if name == "polygon":
        corners = [point() for _ in range(rng.randint(3, 6))]
        return [("line", a, b) for a, b in zip(corners, corners[1:] + corners)]
    return [(f"regular {rng.randint(3, 12)}" if name == "regular" else name, point(), point())]


def rewritten(rng, shapes):
    """The same ink, with its lines split, overlapped, reversed, repeated and shuffled."""
    parts = []
    for name, a, b in shapes:
        low, high = sorted(rng.choices([1, 50, rng.randint(1, 99), Decimal("0.000001")], k=2))
        split = [(name, between(a, b, high), a), (name, between(a, b, low), b)]
        parts += split if name == "line" else [(name, a, b)] * 2
    rng.shuffle(parts)
    return parts


def try_figure(seed):
    rng, name, shapes = random.Random(seed), f"figure-{seed}", []
    size, attempts = rng.choice([4, 6, 9, 12, 54]), rng.choice([20, 100, 600])

    def outcome(shapes, alikes=""):
        ran = run_figures(name, written(shapes) + alikes)
        other = run_figures(name, written(rewritten(rng, shapes)) + alikes)
        assert ran.returncode in [0, 1], f"{name}: {ran.stderr}"
        if "at most 100" not in other.stderr:
            assert (ran.returncode, ran.stdout) == (other.returncode, other.stdout), name
        return ran.returncode == 0

    while attempts > 0 or not shapes:
        grown = shapes + more_shapes(rng, shapes, size)
        if all(a != b for _, a, b in grown) and outcome(grown):
            shapes = grown
        attempts -= 1
    alikes = [f"alike {strokes}\n" for strokes in range(1, 7)]
    found = "".join(each for each in alikes if outcome(shapes, each))
    check_own_sheet(name, written(shapes) + found)


if __name__ == "__main__":
    with tempfile.TemporaryDirectory() as folder:
        os.chdir(folder)
        with multiprocessing.Pool(4) as pool:
            pool.map(try_figure, range(int(sys.argv[1]) if len(sys.argv) > 1 else 100), chunksize=1)
