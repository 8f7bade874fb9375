"""Helpers for the scripts: a second reading of the rules and the format, sharing no code with the
program. A pattern is a width and a list of rows, each an integer whose top bit is its left dot."""
import os
import subprocess
import sys
import zlib

WEIGHTS = [1, 2, 3, 4, 5, 4, 3, 2, 1]
SMALL_PATTERN = "P1 8 2 01000001 01000010"


def make_sample():
    script = os.path.join(os.path.dirname(__file__), "..", "examples", "sample.py")
    subprocess.run([sys.executable, script, "jeans.pbm", "lettering.pbm"], check=True)


def parse_pbm(contents):
    """Takes a binary file whose width is a multiple of 8."""
    _, size, dots = contents.split(b"\n", 2)
    width, height = map(int, size.split())
    stride = width // 8
    assert len(dots) == stride * height
    starts = range(0, len(dots), stride)
    return width, [int.from_bytes(dots[at : at + stride], "big") for at in starts]


def expect_rules(width, original, nudged, mask, max_run):
    """Checks the rules for tiles of 8 dots and a tolerance of 5%."""
    assert len(nudged) == len(original)
    assert not any((was ^ now) & kept for was, now, kept in zip(original, nudged, mask))
    assert tile_counts(width, nudged) == tile_counts(width, original)
    for was, now in zip(long_runs(original, max_run), long_runs(nudged, max_run)):
        assert now & ~was == 0

    # Each dot has a 16-bit lane, whose top bit stays set unless the difference is over the limit.
    ones = int.from_bytes(b"\0\1" * (width + 8), "big")
    top_bits, limit = (ones << 15), ones * (625 * 5 // 100)
    for was, now in zip(blurred(width, original), blurred(width, nudged)):
        for difference in (was - now, now - was):
            assert (top_bits + limit - difference) & top_bits == top_bits


def tile_counts(width, rows):
    burns = bytes(bin(byte).count("1") for byte in range(256))
    counted = (row.to_bytes(width // 8, "big").translate(burns) for row in rows)
    by_row = [int.from_bytes(counts, "big") for counts in counted]
    return [sum(by_row[top : top + 8]) for top in range(0, len(rows), 8)]


def long_runs(rows, max_run):
    """Yields, for each row, the dots that start too many burns across, and those that do down."""
    for y, row in enumerate(rows):
        across = down = row
        for step in range(1, max_run + 1):
            across &= row << step
            down &= rows[y + step] if y + step < len(rows) else 0
        yield across
        yield down


def blurred(width, rows):
    ones = int.from_bytes(b"\0\1" * width, "big")
    recent = [0] * 9
    for y, row in enumerate(rows + [0] * 4):
        lanes = int.from_bytes(format(row, "b").encode("utf-16-be"), "big") & ones
        recent = recent[1:] + [lanes]
        if y >= 4:
            columns = sum(weight * lanes for weight, lanes in zip(WEIGHTS, recent))
            yield sum(weight * columns << 16 * shift for shift, weight in enumerate(WEIGHTS))


def decode(file):
    """Unpacks a file one dot at a time by FORMAT.md, as a laser's controller might."""
    assert zlib.crc32(file[:-4]) == int.from_bytes(file[-4:], "big")
    width, height = (int.from_bytes(file[at : at + 4], "big") for at in (4, 8))
    if file[:4] == b"DBP1":
        places, coded = [(across, up) for across in range(62, 67) for up in (1, 2)], file[12:-4]
    else:
        assert file[:4] == b"DBP2"
        places, coded = list(zip(file[12:32:2], file[13:32:2])), file[32:-4]
    assert all(across <= (128 if up else 56) and up <= 64 for across, up in places)
    places += [(63, 0), (62, 0)]

    # Each row has 64 gaps on either side, and there are 64 rows of gaps on top.
    code, rest, low, high = int.from_bytes(coded[:4], "big"), iter(coded[4:]), 0, 0xFFFFFFFF
    predictions, rows = {}, [["0"] * (width + 128) for _ in range(64 + height)]
    for y in range(64, 64 + height):
        sources = [(rows[y - up], across) for across, up in places]
        for x in range(width):
            neighbors = "".join([row[x + across] for row, across in sources])
            chance, seen = predictions.get(neighbors, (1 << 31, 0))
            split = low + ((high - low) * (chance >> 16) >> 16)
            is_burn = code <= split
            low, high = (low, split) if is_burn else (split + 1, high)
            while low >> 24 == high >> 24:
                low, high = (low << 8) & 0xFFFFFFFF, (high << 8 | 0xFF) & 0xFFFFFFFF
                code = (code << 8 | next(rest)) & 0xFFFFFFFF
            chance += (is_burn * 0xFFFFFFFF - chance) * (131072 // (2 * seen + 3)) >> 16
            predictions[neighbors] = chance, min(seen + 1, 127)
            rows[y][64 + x] = "01"[is_burn]
    assert next(rest, None) is None
    return width, [int("".join(row[64:-64]), 2) for row in rows[64:]]
