#!/usr/bin/env python3
"""Shrinks 96 million screened dots, which are nudged toward their repeat."""
from check import expect_rules, parse_pbm
from fades import fade, filling_jeans, save, screen
from helpers.program import printed, read, run

original = filling_jeans(fade(screen(15), grain=0.2))
mask = [(1 << 4000) - 1 if y % 1000 < 100 else 0 for y in range(len(original))]
save("jeans.pbm", original, 8000)
save("lettering.pbm", mask, 8000)
run("shrink jeans.pbm --protect lettering.pbm --max-run 4 -o jeans.dbp --preview jeans.png")
assert read("jeans.dbp")[:4] == b"DBP2"
assert len(read("jeans.dbp")) < 0.95 * len(printed("pack jeans.pbm"))

width, nudged = parse_pbm(printed("unpack jeans.dbp"))
expect_rules(width, original, nudged, mask, 4)
