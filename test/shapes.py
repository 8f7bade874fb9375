#!/usr/bin/env python3
"""Checks that the repeat is found under bold light and dark shapes."""
from helpers.artwork import bold, checks, discs
from helpers.jeans import checked_jeans, on_blank_jeans
from helpers.pbm import save
from helpers.program import expect_share, run
from helpers.thresholds import random_tile

for tile in map(random_tile, [64, 48, 32]):
    for side in [200, 100, 50]:
        expect_share(1 / 4, save("bold.pbm", bold(checks(side), tile)))
    expect_share(1 / 2, save("bold.pbm", bold(discs, tile)))

for rows in [checked_jeans(), on_blank_jeans(bold(checks(200), random_tile()), 1237, 4321)]:
    expect_share(1 / 4, save("jeans.pbm", rows, 8000))

save("checks.pbm", bold(checks(100), random_tile(), 256, 256), 256)
ran = run("shrink checks.pbm --max-run 6 --tile 1")
assert ran.stdout == b"" and "bytes smaller than plain" in ran.stderr, ran
