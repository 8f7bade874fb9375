"""Draws a sample: a faded thigh with whiskers and a logo, and a mask that protects the logo.

    python3 sample.py PATTERN.pbm MASK.pbm
"""
import math
import random
import sys

WIDTH, HEIGHT = 800, 1000
LOGO = [
    "####  ##### #   # ### #   #",
    "#   # #     ##  #  #  ## ##",
    "#   # ####  # # #  #  # # #",
    "#   # #     #  ##  #  #   #",
    "####  ##### #   # ### #   #",
]
LOGO_LEFT, LOGO_TOP, LOGO_SCALE, LOGO_MARGIN = 290, 820, 8, 4


def shade(x, y):
    """Returns the share of the dots that should be burned around a point."""
    across, down = x / WIDTH - 0.5, y / HEIGHT
    thigh = 0.5 * math.exp(-14 * across**2 - 9 * (down - 0.55) ** 2)
    crease = (0.5 + 0.5 * math.sin(70 * down - 45 * across**2 + 6 * across)) ** 4
    return thigh + 0.35 * crease * math.exp(-5 * across**2 - 14 * (down - 0.1) ** 2)


def dithered():
    """Turns the shades into dots by Floyd-Steinberg error diffusion, with a little grain."""
    grain = random.Random(1)
    rows, below = [], [0.0] * (WIDTH + 2)
    for y in range(HEIGHT):
        row, errors, below = [], below, [0.0] * (WIDTH + 2)
        for x in range(WIDTH):
            wanted = shade(x, y) * grain.uniform(0.8, 1.2) + errors[x + 1]
            row.append(wanted > 0.5)
            error = wanted - row[x]
            errors[x + 2] += error * 7 / 16
            below[x] += error * 3 / 16
            below[x + 1] += error * 5 / 16
            below[x + 2] += error / 16
        rows.append(row)
    return rows


def save(path, rows):
    with open(path, "wb") as file:
        file.write(b"P4\n%d %d\n" % (WIDTH, HEIGHT))
        for row in rows:
            file.write(int("".join("01"[dot] for dot in row), 2).to_bytes(WIDTH // 8, "big"))


def main(pattern_path, mask_path):
    pattern, mask = dithered(), [[False] * WIDTH for _ in range(HEIGHT)]
    logo_width, logo_height = len(LOGO[0]) * LOGO_SCALE, len(LOGO) * LOGO_SCALE
    for y in range(-LOGO_MARGIN, logo_height + LOGO_MARGIN):
        for x in range(-LOGO_MARGIN, logo_width + LOGO_MARGIN):
            mask[LOGO_TOP + y][LOGO_LEFT + x] = True
            is_inside = 0 <= x < logo_width and 0 <= y < logo_height
            if is_inside and LOGO[y // LOGO_SCALE][x // LOGO_SCALE] == "#":
                pattern[LOGO_TOP + y][LOGO_LEFT + x] = True
    save(pattern_path, pattern)
    save(mask_path, mask)


if __name__ == "__main__":
    main(*sys.argv[1:])
