#!/usr/bin/env python3
"""Runs each command on the sample, and reads what they write without the program's help."""
import struct
import zlib

from helpers.pbm import make_sample, parse_pbm
from helpers.program import printed, read, run
from helpers.rules import expect_rules
from loader import decode

make_sample()
run("pack jeans.pbm -o exact.dbp")
assert printed("unpack exact.dbp") == read("jeans.pbm")

shrink = "shrink jeans.pbm --protect lettering.pbm --max-run 3 --preview jeans.png"
run(f"{shrink} -o jeans.dbp")
assert len(read("jeans.dbp")) < 0.7 * len(read("exact.dbp"))
assert printed(shrink) == read("jeans.dbp")

width, nudged = decode(read("jeans.dbp"))
assert parse_pbm(printed("unpack jeans.dbp")) == (width, nudged)
expect_rules(width, parse_pbm(read("jeans.pbm"))[1], nudged, parse_pbm(read("lettering.pbm"))[1], 3)

chunks, rest = {}, read("jeans.png")[8:]
while rest:
    end = 8 + int.from_bytes(rest[:4], "big")
    assert zlib.crc32(rest[4:end]) == int.from_bytes(rest[end : end + 4], "big")
    chunks[rest[4:8]], rest = rest[8:end], rest[end + 4 :]
assert list(chunks) == [b"IHDR", b"PLTE", b"IDAT", b"IEND"]
preview_width, preview_height = struct.unpack(">II", chunks[b"IHDR"][:8])
assert len(zlib.decompress(chunks[b"IDAT"])) == (preview_width + 1) * preview_height
