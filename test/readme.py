#!/usr/bin/env python3
"""Runs README.md's example as it's written there, and checks the sizes that it gives."""
import os
import re
import subprocess
from pathlib import Path

from helpers.artwork import bold, checks, fade
from helpers.pbm import parse_pbm, save
from helpers.program import printed, read
from helpers.thresholds import bayer, random_tile, screen
from loader import decode

PROJECT = Path(__file__).resolve().parent.parent
README = (PROJECT / "README.md").read_text()

# The program is built already, so this stands in for `stet build -o PATH`.
STET = 'stet() { [ "$1 $2" = "build -o" ] && mkdir -p "${3%/*}" && ln -s "$PROGRAM" "$3"; }\n'


def blocks(language):
    return "".join(re.findall(rf"^```{language}\n(.*?)^```$", README, re.DOTALL | re.MULTILINE))


def sizes(rows):
    """Returns the plain size and the size with a repeat, as README.md writes them."""
    save("sized.pbm", rows)
    return [f"{len(printed(f'pack sized.pbm {option}')):,}" for option in ["--plain", ""]]


os.symlink(PROJECT / "examples", "examples")
ran = subprocess.run(["bash", "-ec", STET + blocks("sh")], capture_output=True, text=True)
assert (ran.returncode, ran.stdout, ran.stderr) == (0, "", blocks("text")), ran

packed, lossless = read("tmp/jeans.dbp"), read("tmp/lossless.dbp")
assert packed.startswith(b"DBP2") and read("tmp/jeans.png").startswith(b"\x89PNG")
assert f"lossless   {len(lossless):,} bytes\npacked     {len(packed):,} bytes\n" in ran.stderr
assert parse_pbm(read("tmp/burn.pbm")) == decode(packed)

for name, threshold in [
    ("8 by 8 Bayer matrix", bayer),
    ("Random 64 by 64 tile", random_tile()),
    ("Screen at 15 degrees", screen(15)),
    ("Screen at 45 degrees", screen(45)),
]:
    plain, repeating = sizes(fade(threshold))
    assert f"| {name} | {plain} | {repeating} |" in README, (name, plain, repeating)

plain, repeating = sizes(bold(checks(200), random_tile()))
assert f"to {repeating} bytes, and to {plain} with `--plain`" in README, (plain, repeating)
