import sim
import tasks
import ./samples {
  SmallSide, Tight, drawn, noise, pattern_by, plain_darkness, repeat_at, screened, tiled,
}

const usual = Limits { tile: 8, max_run: 6, tolerance: 5 }

fn no_mask(pattern: Pattern) -> Pattern { Pattern.blank(pattern.width, pattern.height) }

// The spec's rules, written from its words and with none of the program's own checks.
fn expect_spec(original: Pattern, mask: Pattern, limits: Limits, shrunk: Shrunk) {
  nudged = packed.unpack(shrunk.file)
  expect shrunk.file.size <= packed.pack(original).size

  var gained_by_tile = Map<(Int, Int), Int>()
  for y in 0..original.height {
    for x in 0..original.width {
      drift = plain_darkness(nudged, x, y) - plain_darkness(original, x, y)
      expect drift.abs() * 100 <= limits.tolerance * 625

      gained = Int(nudged.is_burned(x, y)) - Int(original.is_burned(x, y))
      if gained == 0 { continue }
      expect not mask.is_burned(x, y)
      gained_by_tile.get_or_insert((x / limits.tile, y / limits.tile), 0) += gained
      if gained < 0 { continue }

      too_long = "#".repeat(limits.max_run + 1)
      expect not line(limits.max_run, i => nudged.is_burned(x + i, y)).contains(too_long)
      expect not line(limits.max_run, i => nudged.is_burned(x, y + i)).contains(too_long)
    }
  }

  expect gained_by_tile.all((_, gained) => gained == 0)
}

fn line(reach: Int, is_burned: fn(Int) -> Bool) -> Text {
  var drawing = ""
  for i in -reach..=reach {
    drawing.push(if is_burned(i) { '#' } else { '.' })
  }

  drawing
}

test "any small pattern keeps the spec's rules" (
  width: SmallSide,
  height: SmallSide,
  darkness: u8,
  seed: u8,
  tile: Tight,
  max_run: Tight,
  tolerance: Tight,
) {
  (original, mask) = (noise(width, height, darkness, seed), noise(width, height, 30, Int(seed) + 1))
  limits = Limits { tile, max_run, tolerance }
  expect_spec(original, mask, limits, shrink(original, mask, limits, 3))
}

test "the rules hold where blocks meet, even if tiles straddle them" {
  (width, height) = each((270, 20), (20, 270), (140, 140))
  original = noise(width, height, 150, 1)
  mask = pattern_by(width, height, (x, y) => (x + y) % 50 < 5)
  limits = Limits { ..usual, tile: each(8, 7) }
  shrunk = shrink(original, mask, limits, 3)
  expect shrunk.file.size < shrunk.lossless_size
  expect_spec(original, mask, limits, shrunk)
}

test "noise gets a fifth smaller" {
  original = noise(200, 200, 50, 1)
  shrunk = shrink(original, no_mask(original), usual, 8)
  expect shrunk.file.size * 5 < shrunk.lossless_size * 4
}

test "with no room to move, the result is the lossless version" {
  original = noise(40, 40, 100, 1)
  (mask, limits) = each(
    (pattern_by(40, 40, (_, _) => true), usual),
    (no_mask(original), Limits { ..usual, tile: 1 }),
    (no_mask(original), Limits { ..usual, tolerance: 0 }),
  )
  expect shrink(original, mask, limits, 3).file == packed.pack(original)
}

test "a proposal that's larger, or no smaller, is dropped" {
  (original, proposed) = each(
    (drawn("#."), drawn(".#")),
    (pattern_by(40, 40, (x, _) => x % 2 == 0), noise(40, 40, 128, 1)),
  )
  repeat = each(none, some(repeat_at([(-8, 0)])))
  best = pack_best(original, proposed, repeat)
  expect checked_dots(best, original, no_mask(original), usual) == original
  expect best.file == packed.pack_with(original, repeat)
}

test "a proposal that breaks a rule is never returned, however small it is" {
  original = noise(40, 40, 128, 1)
  blank = Pattern.blank(40, 40)
  best = pack_best(original, blank, each(none, some(repeat_at([(-8, 0)]))))
  sim.allow_panics(1)
  expect tasks.isolated(() => checked_dots(best, original, blank, usual)) fails tasks.StopReport {
    ..,
  }
}

test "the largest limits don't overflow" {
  original = noise(100, 100, 200, 1)
  limits = Limits { tile: 0x7fff_ffff, max_run: 0x7fff_ffff, tolerance: 100 }
  shrunk = shrink(original, no_mask(original), limits, 2)
  expect shrunk.file.size < shrunk.lossless_size
}

test "a grainy screen is nudged toward its repeat, and keeps the rules where blocks meet" {
  original = screened(280, 270, 15.0, 0.4)
  mask = pattern_by(280, 270, (x, y) => (x + y) % 50 < 5)
  limits = Limits { ..usual, tile: each(8, 7), max_run: 3 }
  shrunk = shrink(original, mask, limits, 3)
  expect packed.uses_repeat(shrunk.file) and shrunk.file.size * 100 < shrunk.lossless_size * 95
  expect_spec(original, mask, limits, shrunk)
}

// The order that files are preferred in: by size, then with no dot moved, and then plain.
fn rank(original: Pattern, file: [u8]) -> (Int, Bool, Bool) {
  (file.size, packed.unpack(file) != original, file.starts_with("DBP2"))
}

fn expect_best(original: Pattern, mask: Pattern, limits: Limits) -> Shrunk {
  (shrunk, plain) = (shrink(original, mask, limits, 2), shrink(original, mask, limits, 2, true))
  (lossless, plain_lossless) = (packed.pack(original), packed.pack(original, true))
  for rival in [plain.file, lossless, plain_lossless] {
    expect rank(original, shrunk.file) < rank(original, rival) or shrunk.file == rival
  }

  expect plain.file.starts_with("DBP1") and plain.lossless_size == plain_lossless.size
  expect shrunk.file.starts_with("DBP2") or shrunk.file == plain.file
  expect shrunk.lossless_size == lossless.size and shrunk.plain_size == plain.file.size
  shrunk
}

test "any small tiling keeps the spec's rules, and gets the best file" (
  width: SmallSide,
  height: SmallSide,
  across: SmallSide,
  down: Tight,
  seed: u8,
  tile: Tight,
  max_run: Tight,
) {
  var original = tiled(width * 2, height, across, down)
  original.flip_all(noise(width * 2, height, 5, seed), 0, 0)
  mask = noise(width * 2, height, 30, Int(seed) + 1)
  limits = Limits { ..usual, tile, max_run }
  expect_spec(original, mask, limits, expect_best(original, mask, limits))
}

test "between files of one size, one with no dot moved wins, and after that a plain one" {
  // As the row grows, the repeat catches up with the plain file, whether or not that's nudged.
  (tile, winner) = each((1, "DBP1"), (8, "DBP2"))
  var ties = 0
  for width in 200..600 by 3 {
    original = tiled(width, 1, 61, 1)
    shrunk = expect_best(original, no_mask(original), Limits { ..usual, tile })
    repeating = packed.pack_with(original, finder.find_repeat(original))
    if packed.uses_repeat(repeating)
        and repeating.size == shrunk.plain_size
        and shrunk.file.size == repeating.size {
      expect shrunk.file.starts_with(winner) and shrunk.pattern == original
      ties += 1
    }
  }

  expect ties > 0
}
