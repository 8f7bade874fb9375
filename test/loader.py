"""A whole loader for both kinds of packed file. It follows FORMAT.md, and shares no code with the
program. It returns the width and the rows, each an integer whose top bit is its left dot."""
import zlib


def decode(file):
    """Unpacks a file one dot at a time by FORMAT.md, as a laser's controller might."""
    assert zlib.crc32(file[:-4]) == int.from_bytes(file[-4:], "big")
    width, height = (int.from_bytes(file[at : at + 4], "big") for at in (4, 8))
    if file[:4] == b"DBP1":
        places, coded = [(across, up) for across in range(62, 67) for up in (1, 2)], file[12:-4]
    else:
        assert file[:4] == b"DBP2"
        places, coded = list(zip(file[12:32:2], file[13:32:2])), file[32:-4]
    assert all(across <= (128 if up else 56) and up <= 64 for across, up in places)
    places += [(63, 0), (62, 0)]

    # Each row has 64 gaps on either side, and there are 64 rows of gaps on top.
    code, rest, low, high = int.from_bytes(coded[:4], "big"), iter(coded[4:]), 0, 0xFFFFFFFF
    predictions, rows = {}, [["0"] * (width + 128) for _ in range(64 + height)]
    for y in range(64, 64 + height):
        sources = [(rows[y - up], across) for across, up in places]
        for x in range(width):
            neighbors = "".join([row[x + across] for row, across in sources])
            chance, seen = predictions.get(neighbors, (1 << 31, 0))
            split = low + ((high - low) * (chance >> 16) >> 16)
            is_burn = code <= split
            low, high = (low, split) if is_burn else (split + 1, high)
            while low >> 24 == high >> 24:
                low, high = (low << 8) & 0xFFFFFFFF, (high << 8 | 0xFF) & 0xFFFFFFFF
                code = (code << 8 | next(rest)) & 0xFFFFFFFF
            chance += (is_burn * 0xFFFFFFFF - chance) * (131072 // (2 * seen + 3)) >> 16
            predictions[neighbors] = chance, min(seen + 1, 127)
            rows[y][64 + x] = "01"[is_burn]
    assert next(rest, None) is None
    return width, [int("".join(row[64:-64]), 2) for row in rows[64:]]
