#!/usr/bin/env python3
"""Runs README.md's examples as they're shown, and checks that it shows what they print."""
import pathlib
import re
import textwrap

from own_rules import check_own_sheet
from program import run

README = (pathlib.Path(__file__).parent.parent / "README.md").read_text()

text = README.split("Put this in `week2/start.txt`:")[1].split("Then run:")[0]
pathlib.Path("week2").mkdir()
pathlib.Path("week2/start.txt").write_text(text)

commands = re.findall(r"^    tmp/main (.*)", README, re.MULTILINE)
assert len(commands) == 2
for command in commands:
    ran = run(*command.split())
    assert ran.returncode == 0, ran.stderr
    assert f"\n\n{textwrap.indent(ran.stdout, '    ')}\n" in README, f"{command} prints otherwise"

check_own_sheet("readme", text)
