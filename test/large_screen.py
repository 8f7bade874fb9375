#!/usr/bin/env python3
"""Shrinks 96 million screened dots, which are nudged toward their repeat."""
from helpers.artwork import fade
from helpers.jeans import filling_jeans
from helpers.pbm import parse_pbm, save
from helpers.program import printed, read, run
from helpers.rules import expect_rules
from helpers.thresholds import screen

original = filling_jeans(fade(screen(15), grain=0.2))
mask = [(1 << 4000) - 1 if y % 1000 < 100 else 0 for y in range(len(original))]
save("jeans.pbm", original, 8000)
save("lettering.pbm", mask, 8000)
run("shrink jeans.pbm --protect lettering.pbm --max-run 4 -o jeans.dbp --preview jeans.png")
assert read("jeans.dbp")[:4] == b"DBP2"
assert len(read("jeans.dbp")) < 0.95 * len(printed("pack jeans.pbm"))

width, nudged = parse_pbm(printed("unpack jeans.dbp"))
expect_rules(width, original, nudged, mask, 4)
