"""Runs $PROGRAM, and opens the pages that it saves."""
import collections
import os
import pathlib
import subprocess
import xml.etree.ElementTree as xml

# `pages` has the puzzles, and then the key.
Sheet = collections.namedtuple("Sheet", "printed pages")


def run(*arguments):
    return subprocess.run([os.environ["PROGRAM"], *arguments], capture_output=True, text=True)


def run_figures(name, text, *options):
    """Puts the text in NAME.txt, and has its sheet saved in the folder NAME."""
    pathlib.Path(f"{name}.txt").write_text(text)
    return run(name, "--figures", f"{name}.txt", *options)


def seed_options(level, seed):
    return ["--level", level, "--seed", str(seed)]


def seed_sheet(level, seed, folder="."):
    return opened(run(folder, *seed_options(level, seed)), f"{folder}/{level}-{seed}")


def own_sheet(name, text):
    return opened(run_figures(name, text), f"{name}/own-{name}")


def filled_sheet(name, text, level, seed):
    ran = run_figures(name, text, "--fill", *seed_options(level, seed))
    return opened(ran, f"{name}/own-{name}-{level}-{seed}")


def opened(ran, stem):
    assert ran.returncode == 0, f"{stem}: {ran.stderr}"
    pages = [xml.parse(f"{stem}-{page}.svg").getroot() for page in ["puzzles", "key"]]
    return Sheet(ran.stdout, pages)


def saved_in(folder):
    return {page.name: page.read_bytes() for page in pathlib.Path(folder).iterdir()}
