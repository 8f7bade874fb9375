"""Helpers for the scripts: fades and shapes of 1000 by 1400 dots, under thresholds that repeat."""
import math
import random

WIDTH, HEIGHT = 1000, 1400


def bayer(x, y):
    order = 0
    for bit in range(3):
        order = 4 * order + 2 * ((x ^ y) >> bit & 1) + (y >> bit & 1)
    return (order + 0.5) / 64


def random_tile(side=64):
    draw = random.Random(1).random
    tile = [[draw() for _ in range(side)] for _ in range(side)]
    return lambda x, y: tile[y % side][x % side]


def screen(degrees):
    cos, sin = math.cos(math.radians(degrees)), math.sin(math.radians(degrees))

    def threshold(x, y):
        u, v = x * cos + y * sin, y * cos - x * sin
        return 0.5 + (math.cos(math.tau * u / 6) + math.cos(math.tau * v / 6)) / 4

    return threshold


def fade(threshold, grain=0):
    """Returns the rows. Grain varies each dot's shade by up to that share of itself."""
    draw = random.Random(2).uniform

    def dot(x, y):
        shade = 0.6 * math.exp(-11 * ((x / WIDTH - 0.5) ** 2 + (y / HEIGHT - 0.5) ** 2))
        return "01"[shade * draw(1 - grain, 1 + grain) > threshold(x, y)]

    return [int("".join([dot(x, y) for x in range(WIDTH)]), 2) for y in range(HEIGHT)]


def checks(side):
    return lambda x, y: (x // side + y // side) % 2


def discs(x, y):
    return (x % 200 - 100) ** 2 + (y % 200 - 100) ** 2 < 75**2


def bold(is_dark, threshold, width=WIDTH, height=HEIGHT):
    """Returns the rows of shapes that are shaded 0.9, on a ground of 0.1."""

    def dot(x, y):
        return "01"[(0.9 if is_dark(x, y) else 0.1) > threshold(x, y)]

    return [int("".join([dot(x, y) for x in range(width)]), 2) for y in range(height)]


def save(path, rows, width=WIDTH):
    """Returns the path."""
    with open(path, "wb") as file:
        file.write(b"P4\n%d %d\n" % (width, len(rows)))
        file.writelines(row.to_bytes(width // 8, "big") for row in rows)
    return path


def filling_jeans(rows):
    """Returns 8000 by 12,000 dots that are covered with copies of a fade."""
    wide = [int.from_bytes(row.to_bytes(WIDTH // 8, "big") * 8, "big") for row in rows]
    return (wide * 9)[:12_000]


def checked_jeans():
    """Returns 8000 by 12,000 dots of checks. With the tile, they repeat every 1600 dots."""
    square = bold(checks(200), random_tile(), 1600, 1600)
    band = [int.from_bytes(row.to_bytes(200, "big") * 5, "big") for row in square]
    return (band * 8)[:12_000]


def on_blank_jeans(rows, left, top):
    """Returns 8000 by 12,000 dots that are blank, apart from one fade."""
    placed = [row << (8000 - WIDTH - left) for row in rows]
    return [0] * top + placed + [0] * (12_000 - HEIGHT - top)
