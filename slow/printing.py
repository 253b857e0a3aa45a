#!/usr/bin/env python3
"""Prints both pages from Chromium, as a teacher would, and measures them on the paper.

It needs `chromium`, which the gate does without. Run `stet build` first.
"""
import math
import pathlib
import re
import subprocess
import tempfile
import zlib

PROGRAM = pathlib.Path(__file__).resolve().parent.parent / "tmp/main"
MM_PER_POINT = 25.4 / 72


def printed(page):
    """Returns the PDF that the browser would send to the printer."""
    pdf = page.with_suffix(".pdf")
    command = ["chromium", "--headless", "--no-sandbox", f"--print-to-pdf={pdf}", page.as_uri()]
    subprocess.run(command, check=True, capture_output=True, timeout=60)
    return pdf.read_bytes()


def paper_sizes(pdf):
    boxes = re.findall(rb"/MediaBox \[0 0 (\S+) (\S+)\]", pdf)
    return [[round(float(side) * MM_PER_POINT) for side in box] for box in boxes]


def printed_millimeter(pdf):
    """Chromium scales points to the printer's dots, and then dots to the picture's own unit."""
    streams = re.findall(rb"stream\n(.*?)\nendstream", pdf, re.DOTALL)
    scales = re.findall(rb"(\S+) 0 0 \S+ \S+ \S+ cm", zlib.decompress(streams[0]))
    return float(scales[0]) * float(scales[1]) * MM_PER_POINT


with tempfile.TemporaryDirectory() as folder:
    subprocess.run([PROGRAM, folder, "--seed", "7"], check=True, capture_output=True)
    for name in ["puzzles", "key"]:
        pdf = printed(pathlib.Path(folder, f"medium-7-{name}.svg"))
        size = printed_millimeter(pdf)
        assert math.isclose(size, 1, abs_tol=0.002), f"the {name} page prints at {size:.0%}"
        assert paper_sizes(pdf) == [[210, 297]], f"the {name} page isn't one sheet of A4"
