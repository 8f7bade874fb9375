"""Patterns of 96 million dots, which is a whole pair of jeans at 300 dots to the inch."""
from .artwork import HEIGHT, WIDTH, bold, checks
from .thresholds import random_tile


def filling_jeans(rows):
    """Returns 8000 by 12,000 dots that are covered with copies of a fade."""
    wide = [int.from_bytes(row.to_bytes(WIDTH // 8, "big") * 8, "big") for row in rows]
    return (wide * 9)[:12_000]


def checked_jeans():
    """Returns 8000 by 12,000 dots of checks. With the tile, they repeat every 1600 dots."""
    square = bold(checks(200), random_tile(), 1600, 1600)
    band = [int.from_bytes(row.to_bytes(200, "big") * 5, "big") for row in square]
    return (band * 8)[:12_000]


def on_blank_jeans(rows, left, top):
    """Returns 8000 by 12,000 dots that are blank, apart from one fade."""
    placed = [row << (8000 - WIDTH - left) for row in rows]
    return [0] * top + placed + [0] * (12_000 - HEIGHT - top)
