// What a nudged pattern has to keep from its original. The search only proposes a pattern, and the
// checks here decide whether it may be used.
import parallel
import ./blur
import ./pattern { Pattern, Side }

pub type Percent = Int where 0 <= it <= 100

pub data Limits {
  tile: Side,          // Tiles are squares with this many dots on a side, starting at the top left.
  max_run: Side,       // The fabric can take this many burns in a line.
  tolerance: Percent,  // The blurred view may change by this share of full darkness.
}

// Returns the tolerance in the units of the blurred view.
pub fn Limits.max_drift(self) -> Int { @tolerance * blur.full / 100 }

pub type Rule = same_size | tile_counts | run_limit | protection | fading

// Returns the first rule that the nudged pattern breaks. A burn in the mask protects that dot.
pub fn broken_rule(original: Pattern, nudged: Pattern, mask: Pattern, limits: Limits) -> Rule? {
  claim (result is none) == keeps_rules(original, nudged, mask, limits)

  if not nudged.is_same_size(original) { return :same_size }
  if not check_tiles(original, nudged, limits.tile) { return :tile_counts }
  if not check_runs(original, nudged, limits.max_run) { return :run_limit }
  if not check_protection(original, nudged, mask) { return :protection }
  if blur.largest_drift(original, nudged) > limits.max_drift() { return :fading }
  none
}

// These are rules 1 to 4 in NOTES.md.
pub spec fn keeps_rules(original: Pattern, nudged: Pattern, mask: Pattern, limits: Limits) -> Bool {
  nudged.width == original.width
    and nudged.height == original.height
    and keeps_tiles(original, nudged, limits.tile)
    and keeps_runs(original, nudged, limits.max_run)
    and keeps_protected(original, nudged, mask)
    and keeps_fading(original, nudged, limits.tolerance)
}

spec fn keeps_tiles(original: Pattern, nudged: Pattern, tile: Side) -> Bool {
  every row in 0..original.height.ceil_div(tile) {
    every column in 0..original.width.ceil_div(tile) {
      burns_in_tile(nudged, tile, column, row) == burns_in_tile(original, tile, column, row)
    }
  }
}

spec fn burns_in_tile(pattern: Pattern, tile: Side, column: Int, row: Int) -> Int {
  columns = range_list(column * tile, min((column + 1) * tile, pattern.width))
  rows = range_list(row * tile, min((row + 1) * tile, pattern.height))
  rows.sum(y => columns.count(x => pattern.has_burn(x, y)))
}

// Any line of burns that's longer than the limit was all there in the original.
spec fn keeps_runs(original: Pattern, nudged: Pattern, max_run: Side) -> Bool {
  every y in 0..nudged.height {
    every x in 0..nudged.width {
      (if burns_across(nudged, x, y, max_run + 1) { burns_across(original, x, y, max_run + 1) })
        and (if burns_down(nudged, x, y, max_run + 1) { burns_down(original, x, y, max_run + 1) })
    }
  }
}

spec fn is_in_long_run(pattern: Pattern, x: Int, y: Int, max_run: Side) -> Bool {
  (any left in x - max_run..x + 1 { burns_across(pattern, left, y, max_run + 1) })
    or (any top in y - max_run..y + 1 { burns_down(pattern, x, top, max_run + 1) })
}

// The cloth is safe if no run at all is over the limit.
pub spec fn is_safe_for_cloth(pattern: Pattern, max_run: Side) -> Bool {
  every y in 0..pattern.height {
    every x in 0..pattern.width {
      not burns_across(pattern, x, y, max_run + 1) and not burns_down(pattern, x, y, max_run + 1)
    }
  }
}

spec fn burns_across(pattern: Pattern, left: Int, y: Int, length: Int) -> Bool {
  every x in left..left + length { pattern.has_burn(x, y) }
}

spec fn burns_down(pattern: Pattern, x: Int, top: Int, length: Int) -> Bool {
  every y in top..top + length { pattern.has_burn(x, y) }
}

spec fn keeps_protected(original: Pattern, nudged: Pattern, mask: Pattern) -> Bool {
  every y in 0..original.height {
    every x in 0..original.width {
      if mask.has_burn(x, y) { nudged.has_burn(x, y) == original.has_burn(x, y) }
    }
  }
}

// Full darkness is 625.
spec fn keeps_fading(original: Pattern, nudged: Pattern, tolerance: Percent) -> Bool {
  every y in 0..original.height {
    every x in 0..original.width {
      blur.drift_at(original, nudged, x, y) * 100 <= tolerance * 625
    }
  }
}

fn check_tiles(original: Pattern, nudged: Pattern, tile: Side) -> Bool {
  claim result == keeps_tiles(original, nudged, tile)

  all_places(original.width.ceil_div(tile), original.height.ceil_div(tile), (column, row) => {
    count_tile(nudged, tile, column, row) == count_tile(original, tile, column, row)
  })
}

fn count_tile(pattern: Pattern, tile: Side, column: Size, row: Size) -> Int {
  require column < 1 << 31, row < 1 << 31
  claim never panics
  claim result == burns_in_tile(pattern, tile, column, row)

  var burns = 0
  for y in row * tile..min((row + 1) * tile, pattern.height) {
    invariant burns <= y << 31

    for x in column * tile..min((column + 1) * tile, pattern.width) {
      burns += Int(pattern.is_burned(x, y))
    }
  }

  burns
}

fn check_runs(original: Pattern, nudged: Pattern, max_run: Side) -> Bool {
  claim result == keeps_runs(original, nudged, max_run)

  all_places(nudged.width, nudged.height, (x, y) => {
    is_new = nudged.is_burned(x, y) & (not original.is_burned(x, y))
    not is_new or runs_fit(nudged, x, y, max_run)
  })
}

// Returns true if a burn's runs along its row and its column are both within the limit.
fn runs_fit(pattern: Pattern, x: Int, y: Int, max_run: Side) -> Bool {
  proved require pattern.has_burn(x, y)
  claim result == not is_in_long_run(pattern, x, y, max_run)

  var left = x - 1, right = x + 1, top = y - 1, bottom = y + 1
  while pattern.is_burned(left, y) { left -= 1 }
  while pattern.is_burned(right, y) { right += 1 }
  while pattern.is_burned(x, top) { top -= 1 }
  while pattern.is_burned(x, bottom) { bottom += 1 }
  prove if right - left - 1 > max_run {
    burns_across(pattern, max(left + 1, x - max_run), y, max_run + 1)
  }

  prove if bottom - top - 1 > max_run {
    burns_down(pattern, x, max(top + 1, y - max_run), max_run + 1)
  }

  max(right - left, bottom - top) - 1 <= max_run
}

fn check_protection(original: Pattern, nudged: Pattern, mask: Pattern) -> Bool {
  claim result == keeps_protected(original, nudged, mask)

  all_places(original.width, original.height, (x, y) => {
    not mask.is_burned(x, y) or nudged.is_burned(x, y) == original.is_burned(x, y)
  })
}

// Tests each place in a grid, sharing its rows among the cores.
inline fn all_places(width: Size, height: Size, passes: pure fn(Int, Int) -> Bool) -> Bool {
  claim result == every y in 0..height {
    every x in 0..width { passes(x, y) }
  }

  by_row = parallel.filled_by(height, y => all_in_row(width, y, passes))
  not by_row.has(false)
}

inline fn all_in_row(width: Size, y: Int, passes: pure fn(Int, Int) -> Bool) -> Bool {
  claim result == every x in 0..width { passes(x, y) }

  for x in 0..width {
    if not passes(x, y) { return false }
  }

  true
}
