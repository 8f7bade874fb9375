"""Makes and reads PBM files.

A pattern is a width and a list of rows, each an integer whose top bit is its left dot.
"""
import os
import subprocess
import sys

from .artwork import WIDTH

SMALL_PATTERN = "P1 8 2 01000001 01000010"


def make_sample():
    script = os.path.join(os.path.dirname(__file__), "..", "..", "examples", "sample.py")
    subprocess.run([sys.executable, script, "jeans.pbm", "lettering.pbm"], check=True)


def save(path, rows, width=WIDTH):
    """Returns the path."""
    with open(path, "wb") as file:
        file.write(b"P4\n%d %d\n" % (width, len(rows)))
        file.writelines(row.to_bytes(width // 8, "big") for row in rows)
    return path


def parse_pbm(contents):
    """Takes a binary file whose width is a multiple of 8."""
    _, size, dots = contents.split(b"\n", 2)
    width, height = map(int, size.split())
    stride = width // 8
    assert len(dots) == stride * height
    starts = range(0, len(dots), stride)
    return width, [int.from_bytes(dots[at : at + stride], "big") for at in starts]
