"""Fades and bold shapes, which are 1000 by 1400 dots unless they're given a size."""
import math
import random

WIDTH, HEIGHT = 1000, 1400


def fade(threshold, grain=0):
    """Returns the rows. Grain varies each dot's shade by up to that share of itself."""
    draw = random.Random(2).uniform

    def dot(x, y):
        shade = 0.6 * math.exp(-11 * ((x / WIDTH - 0.5) ** 2 + (y / HEIGHT - 0.5) ** 2))
        return "01"[shade * draw(1 - grain, 1 + grain) > threshold(x, y)]

    return [int("".join([dot(x, y) for x in range(WIDTH)]), 2) for y in range(HEIGHT)]


def checks(side):
    return lambda x, y: (x // side + y // side) % 2


def discs(x, y):
    return (x % 200 - 100) ** 2 + (y % 200 - 100) ** 2 < 75**2


def bold(is_dark, threshold, width=WIDTH, height=HEIGHT):
    """Returns the rows of shapes that are shaded 0.9, on a ground of 0.1."""

    def dot(x, y):
        return "01"[(0.9 if is_dark(x, y) else 0.1) > threshold(x, y)]

    return [int("".join([dot(x, y) for x in range(width)]), 2) for y in range(height)]
