#!/usr/bin/env python3
"""Shrinks 96 million dots, which is a whole pair of jeans at 300 dots to the inch."""
import os

from helpers.pbm import make_sample, parse_pbm
from helpers.program import printed, read, run
from helpers.rules import expect_rules

ACROSS, DOWN = 10, 12


def repeat_in_place(path):
    width, rows = parse_pbm(read(path))
    band = b"".join(row.to_bytes(width // 8, "big") * ACROSS for row in rows)
    with open(path, "wb") as file:
        file.write(b"P4\n%d %d\n" % (width * ACROSS, len(rows) * DOWN) + band * DOWN)
    return parse_pbm(read(path))[1]


make_sample()
original, mask = repeat_in_place("jeans.pbm"), repeat_in_place("lettering.pbm")
run("pack jeans.pbm -o exact.dbp")
run("shrink jeans.pbm --protect lettering.pbm --max-run 4 -o jeans.dbp --preview jeans.png")
assert os.path.getsize("jeans.dbp") < 0.7 * os.path.getsize("exact.dbp")

width, nudged = parse_pbm(printed("unpack jeans.dbp"))
expect_rules(width, original, nudged, mask, 4)
