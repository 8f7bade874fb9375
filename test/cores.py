#!/usr/bin/env python3
"""Checks that the number of cores changes nothing. This has to be a script, since `stet test` runs
every parallel loop on one core."""
import os

from helpers.artwork import fade
from helpers.pbm import make_sample, save
from helpers.program import printed, read, run
from helpers.thresholds import screen


def outputs(cores, options):
    os.environ["STET_CORES"] = str(cores)
    run(f"shrink {options} -o jeans.dbp --preview jeans.png")
    return read("jeans.dbp"), read("jeans.png"), printed(f"pack {options.split()[0]}")


# The sample has 56 blocks. Tiles of 7 straddle them, and loose limits leave the most swaps open.
make_sample()
save("screen.pbm", fade(screen(15), grain=0.2))
for options in [
    "jeans.pbm --max-run 3 --protect lettering.pbm",
    "jeans.pbm --max-run 40 --tile 7 --tolerance 30",
    "screen.pbm --max-run 6",
    "screen.pbm --max-run 40 --tile 7 --tolerance 30",
]:
    on_one_core = outputs(1, options)
    for cores in [2, 3, 4, 16]:
        assert outputs(cores, options) == on_one_core, f"{cores} cores differ, with {options}"
