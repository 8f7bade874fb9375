#!/usr/bin/env python3
"""Checks that the repeat is found under bold light and dark shapes."""
import os
import subprocess

from check import read, run
from fades import WIDTH, bold, checked_jeans, checks, discs, on_blank_jeans, random_tile, save


def expect_share(share, rows, width=WIDTH):
    save("bold.pbm", rows, width)
    run("pack bold.pbm -o bold.dbp")
    size, plain_size = len(read("bold.dbp")), len(run("pack bold.pbm --plain -o /dev/stdout"))
    assert size <= share * plain_size, (size, plain_size)
    assert run("unpack bold.dbp -o /dev/stdout") == read("bold.pbm")


for tile in map(random_tile, [64, 48, 32]):
    for side in [200, 100, 50]:
        expect_share(1 / 4, bold(checks(side), tile))
    expect_share(1 / 2, bold(discs, tile))

expect_share(1 / 4, checked_jeans(), 8000)
expect_share(1 / 4, on_blank_jeans(bold(checks(200), random_tile()), 1237, 4321), 8000)

save("checks.pbm", bold(checks(100), random_tile(), 256, 256), 256)
command = [os.environ["PROGRAM"], *"shrink checks.pbm --max-run 6 --tile 1".split()]
ran = subprocess.run(command, capture_output=True, text=True)
assert ran.returncode == 0 and ran.stdout == "" and "bytes smaller than plain" in ran.stderr, ran
