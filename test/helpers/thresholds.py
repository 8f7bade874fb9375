"""Thresholds that repeat. A dot is burned if its shade is above the threshold there."""
import math
import random


def bayer(x, y):
    order = 0
    for bit in range(3):
        order = 4 * order + 2 * ((x ^ y) >> bit & 1) + (y >> bit & 1)
    return (order + 0.5) / 64


def random_tile(side=64):
    draw = random.Random(1).random
    tile = [[draw() for _ in range(side)] for _ in range(side)]
    return lambda x, y: tile[y % side][x % side]


def screen(degrees):
    cos, sin = math.cos(math.radians(degrees)), math.sin(math.radians(degrees))

    def threshold(x, y):
        u, v = x * cos + y * sin, y * cos - x * sin
        return 0.5 + (math.cos(math.tau * u / 6) + math.cos(math.tau * v / 6)) / 4

    return threshold
