#!/usr/bin/env python3
"""Checks what a repeat has to save, and that --plain still writes what it did before repeats."""
import hashlib

from helpers.artwork import HEIGHT, WIDTH, fade
from helpers.jeans import on_blank_jeans
from helpers.pbm import parse_pbm, save
from helpers.program import expect_share, printed, read, run
from helpers.rules import expect_rules
from helpers.thresholds import bayer, random_tile, screen
from loader import decode


def digest(path):
    return hashlib.sha256(read(path)).hexdigest()[:16]


dithered, tiled = fade(bayer), fade(random_tile())
screened = [fade(screen(15)), fade(screen(45))]

# The sizes are those in NOTES.md, and may grow by 2% at most.
for rows, size in zip([dithered, *screened, tiled], [1355, 3620, 2887, 11_300]):
    packed = expect_share(1 / 4, save("fade.pbm", rows))
    assert len(packed) <= 1.02 * size
assert decode(packed) == (WIDTH, tiled)

for left, top in [(0, 0), (7000, 10_600), (1237, 4321)]:
    expect_share(1 / 4, save("jeans.pbm", on_blank_jeans(tiled, left, top), 8000))

grainy = fade(screen(15), grain=0.2)
save("grainy.pbm", grainy)
run("shrink grainy.pbm --max-run 6 -o grainy.dbp --preview grainy.png")
assert len(read("grainy.dbp")) <= 0.95 * len(printed("pack grainy.pbm"))
width, nudged = decode(read("grainy.dbp"))
assert parse_pbm(printed("unpack grainy.dbp")) == (width, nudged)
expect_rules(width, grainy, nudged, [0] * HEIGHT, 6)

# The digests are of the files that the program wrote before it knew of repeats.
save("bayer.pbm", dithered)
run("pack bayer.pbm --plain -o exact.dbp")
run("shrink bayer.pbm --max-run 6 --plain -o bayer.dbp --preview bayer.png")
assert len(read("bayer.dbp")) == 28_852
assert digest("exact.dbp") == "4a54407e88c370a8"
assert (digest("bayer.dbp"), digest("bayer.png")) == ("12663900e9298dfa", "acef41abac5a159b")
assert printed("unpack exact.dbp") == read("bayer.pbm")
