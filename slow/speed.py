#!/usr/bin/env python3
"""Times 96 million dots with and without --plain. It needs a quiet machine, and three minutes.

    stet build && cd tmp && PROGRAM=./main python3 ../slow/speed.py
"""
import os
import sys
import time

sys.path.insert(0, os.path.join(os.path.dirname(__file__), "..", "test"))
from helpers.artwork import bold, checks, fade
from helpers.jeans import checked_jeans, filling_jeans, on_blank_jeans
from helpers.pbm import save
from helpers.program import read, run
from helpers.thresholds import bayer, random_tile, screen


def seconds(arguments):
    began = time.monotonic()
    run(arguments)
    return time.monotonic() - began


grainy = fade(screen(15), grain=0.2)
for name, rows in [
    ("Bayer", filling_jeans(fade(bayer))),
    ("tile", filling_jeans(fade(random_tile()))),
    ("grainy", filling_jeans(grainy)),
    ("mostly blank", on_blank_jeans(grainy, 6001, 9000)),
    ("checks", checked_jeans()),
    ("checks on blank", on_blank_jeans(bold(checks(200), random_tile()), 6001, 9000)),
]:
    save("jeans.pbm", rows, 8000)
    shrink = "shrink jeans.pbm --max-run 6 --preview jeans.png"
    shrinking = seconds(f"{shrink} -o new.dbp") / seconds(f"{shrink} -o old.dbp --plain")
    unpacking = seconds("unpack new.dbp -o /dev/null") / seconds("unpack old.dbp -o /dev/null")
    print(f"{name}: shrink takes {shrinking:.2f} times as long, and unpack {unpacking:.2f}")
    assert read("new.dbp")[:4] == b"DBP2" and shrinking <= 3 and unpacking <= 2
