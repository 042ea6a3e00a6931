#!/usr/bin/env python3
"""Runs the examples in README.md, and checks that they print what it shows."""
import os
import pathlib
import re
import textwrap

from support import run

readme = (pathlib.Path(__file__).parent.parent / "README.md").read_text()
sample, whole, part = (line.split() for line in re.findall(r"^    \S+/wristbands (.*)", readme, re.M))

run(*sample)
os.chdir(re.search(r"^    cd (.*)", readme, re.M)[1])
shown, printed = textwrap.dedent(re.search(r"^    Hall: (.+\n)+", readme, re.M)[0]), run(*whole).stdout
assert printed == shown, printed
shown, printed = re.search(r"prints `(Played: .*?)`", readme)[1], run(*part).stdout
assert shown in printed.splitlines(), printed
