#!/usr/bin/env python3
"""Shrinks 96 million screened dots, which are nudged toward their repeat."""
from check import expect_rules, parse_pbm, read, run
from fades import fade, filling_jeans, save, screen

original = filling_jeans(fade(screen(15), grain=0.2))
mask = [(1 << 4000) - 1 if y % 1000 < 100 else 0 for y in range(len(original))]
save("jeans.pbm", original, 8000)
save("lettering.pbm", mask, 8000)
run("shrink jeans.pbm --protect lettering.pbm --max-run 4 -o jeans.dbp --preview jeans.png")
assert read("jeans.dbp")[:4] == b"DBP2"
assert len(read("jeans.dbp")) < 0.95 * len(run("pack jeans.pbm -o /dev/stdout"))

width, nudged = parse_pbm(run("unpack jeans.dbp -o /dev/stdout"))
expect_rules(width, original, nudged, mask, 4)
