"""A second reading of the rules that nudging keeps, which shares no code with the program."""

WEIGHTS = [1, 2, 3, 4, 5, 4, 3, 2, 1]


def expect_rules(width, original, nudged, mask, max_run):
    """Checks the rules for tiles of 8 dots and a tolerance of 5%."""
    assert len(nudged) == len(original)
    assert not any((was ^ now) & kept for was, now, kept in zip(original, nudged, mask))
    assert tile_counts(width, nudged) == tile_counts(width, original)
    for was, now in zip(long_runs(original, max_run), long_runs(nudged, max_run)):
        assert now & ~was == 0

    # Each dot has a 16-bit lane, whose top bit stays set unless the difference is over the limit.
    ones = int.from_bytes(b"\0\1" * (width + 8), "big")
    top_bits, limit = (ones << 15), ones * (625 * 5 // 100)
    for was, now in zip(blurred(width, original), blurred(width, nudged)):
        for difference in (was - now, now - was):
            assert (top_bits + limit - difference) & top_bits == top_bits


def tile_counts(width, rows):
    burns = bytes(bin(byte).count("1") for byte in range(256))
    counted = (row.to_bytes(width // 8, "big").translate(burns) for row in rows)
    by_row = [int.from_bytes(counts, "big") for counts in counted]
    return [sum(by_row[top : top + 8]) for top in range(0, len(rows), 8)]


def long_runs(rows, max_run):
    """Yields, for each row, the dots that start too many burns across, and those that do down."""
    for y, row in enumerate(rows):
        across = down = row
        for step in range(1, max_run + 1):
            across &= row << step
            down &= rows[y + step] if y + step < len(rows) else 0
        yield across
        yield down


def blurred(width, rows):
    ones = int.from_bytes(b"\0\1" * width, "big")
    recent = [0] * 9
    for y, row in enumerate(rows + [0] * 4):
        lanes = int.from_bytes(format(row, "b").encode("utf-16-be"), "big") & ones
        recent = recent[1:] + [lanes]
        if y >= 4:
            columns = sum(weight * lanes for weight, lanes in zip(WEIGHTS, recent))
            yield sum(weight * columns << 16 * shift for shift, weight in enumerate(WEIGHTS))
