// Searches one block of a pattern for swaps that make it cheaper to code.
//
// The block and a margin around it are unpacked into cells, which fit in a core's cache. Each cell
// has its dot's neighborhood and how far the blurred view has drifted there. A swap changes both in
// a fixed way, so pricing and making one take only a few table lookups.
import ./blur
import ./costs { Costs, one_bit, outside }
import ./neighborhood { Strip }
import ./pattern { Pattern }
import ./repeat { Repeat }
import ./rules { Limits }
import ./surround { Surround }
import ./swap { Direction, Effect }

pub const block_side = 128

// A window reads this far beyond its block. A run that reaches further is taken to be too long.
const margin = 16
const stride = block_side + 2 * margin

// A swap is charged one unit of cost for adding this much to the sum of the squared drifts. That
// favors swaps that undo earlier drift, which leaves room for more.
const drift_per_cost = 50

// Undoing drift seldom pays for more than this, so a costlier swap isn't looked at any further.
const most_drift_credit = one_bit

// What stays the same throughout a search. The repeat is the one that the result is to be packed
// with.
pub data Job { original: read Pattern, mask: read Pattern, limits: Limits, repeat: Repeat? = none }

pub data Dot { x: Int, y: Int }

// The cells that a swap affects are counted from a corner this far before its later dot.
const corner = 5 * stride + 8
const footprint_rows = 10
const footprint_columns = 16
const footprint_size = footprint_rows * stride

// All that a swap in one direction changes.
data Move {
  direction: Direction,
  partner_bit: u16,  // The bit of the later dot's neighborhood that holds the other dot.
  effects: List<Effect<footprint_size>>,
  drift: [[i16; footprint_columns]; footprint_rows],  // This is for a burn moving to the later dot.
}

const moves: List<Move> = Direction.all.map(direction => plan_move(direction))

fn plan_move(direction: Direction) -> Move {
  steps = neighborhood.steps_with(neighborhood.nearest)
  partner = steps.find(direction.step) else panic("a dot's partner is one of its neighbors")
  var drift = [[i16(0); footprint_columns]; footprint_rows]
  for row in 0..footprint_rows {
    for column in 0..footprint_columns {
      (x, y) = (column - corner % stride, row - corner / stride)
      gained = blur.weight(x) * blur.weight(y)
      lost = blur.weight(x - direction.step.right) * blur.weight(y - direction.step.down)
      drift[row][column] = i16(gained - lost)
    }
  }

  effects = swap.plan_effects<footprint_size>(direction, steps, stride, corner)
  Move { direction, partner_bit: u16(1) << partner, effects, drift }
}

type Window { width: Int, height: Int, cells: List<u16>, drift: List<i16> }

// Goes over a block once, and returns a pattern of its size that marks the dots to flip. A swap is
// made if it keeps the rules and costs less than `slack`. The block has to start at a whole byte.
pub fn search(job: Job, pattern: Pattern, origin: Dot, costs: Costs, slack: Int) -> Pattern {
  var window = Window(job.original, pattern, origin)
  var surround = job.repeat.map(repeat => {
    Surround(pattern, repeat, origin.x, origin.y, window.width, window.height)
  })

  var flips = Pattern.blank(window.width, window.height)
  tile = job.limits.tile
  by_column = List.filled_by(window.width, x => {
    partners_where(direction => can_step(origin.x, window.width, tile, x, direction.step.right))
  })

  for y in 0..window.height {
    in_row =
      partners_where(direction => can_step(origin.y, window.height, tile, y, direction.step.down))
    for x, in_column in by_column {
      at = cell_at(x, y)
      candidates = unlike_neighbors(window.cells[at]) & in_row & in_column
      if candidates == 0 { continue }
      for move in moves {
        if candidates & move.partner_bit == 0 { continue }
        added = if surround is some(wider) {
          wider.added_cost(x, y, move.direction, costs)
        } else {
          window.added_cost(at, move, costs)
        }

        allowance = slack - added
        if allowance <= -most_drift_credit { continue }

        (other_x, other_y) = (x + move.direction.step.right, y + move.direction.step.down)
        if job.mask.is_burned(origin.x + x, origin.y + y) { continue }
        if job.mask.is_burned(origin.x + other_x, origin.y + other_y) { continue }
        if window.try_swap(at, move, allowance, job.limits) {
          if edit surround is some(wider) { wider.apply(x, y, move.direction) }
          flips.flip(x, y)
          flips.flip(other_x, other_y)
          break
        }
      }
    }
  }

  flips
}

// Returns the neighborhood bits of the partners in the directions that pass a test.
fn partners_where(is_allowed: fn(Direction) -> Bool) -> u16 {
  var bits = u16(0)
  for move in moves {
    if is_allowed(move.direction) { bits |= move.partner_bit }
  }

  bits
}

// Returns true if a step along one axis stays in both the block and the tile.
fn can_step(block_start: Int, block_size: Int, tile: Int, from: Int, step: Int) -> Bool {
  to = from + step
  0 <= to < block_size and (block_start + to) / tile == (block_start + from) / tile
}

// Returns the bits of the neighbors that differ from the dot.
fn unlike_neighbors(cell: u16) -> u16 { cell ^ (u16(0) -% (cell & 1)) }

// Counts from the block's top left dot.
fn cell_at(x: Int, y: Int) -> Int { (margin + y) * stride + margin + x }

fn Window.new(original: Pattern, pattern: Pattern, origin: Dot) -> Window {
  require origin.x % 8 == 0, pattern.has(origin.x, origin.y)

  width = min(block_side, pattern.width - origin.x)
  height = min(block_side, pattern.height - origin.y)
  size = (height + 2 * margin) * stride
  var cells = List.filled(size, u16(0)), drift = List.filled(size, i16(0))
  (first_byte, row_size) = ((origin.x - margin) / 8, (width + 2 * margin).round_up(8))
  for y in -margin..height + margin {
    start = cell_at(-margin, y)
    load_cells(pattern, origin.y + y, first_byte, edit cells[start..start + row_size])
    if -blur.radius <= y < height + blur.radius {
      load_drift(original, pattern, origin.y + y, first_byte, edit drift[start..start + row_size])
    }
  }

  Window { width, height, cells, drift }
}

simd fn load_cells(pattern: Pattern, y: Int, first_byte: Int, edit cells: [u16]) {
  (two_above, above, own) = (pattern.row(y - 2), pattern.row(y - 1), pattern.row(y))
  for i in 0..cells.size / 8 {
    strip = Strip(two_above, above, own, first_byte + i)
    edit eight = cells[i * 8..i * 8 + 8]
    for dot in 0..8 { eight[dot] = strip.around(dot) }

    left = (first_byte + i) * 8
    if not pattern.has(left + 7, y) {
      for dot in 0..8 {
        if not pattern.has(left + dot, y) { eight[dot] |= outside }
      }
    }
  }
}

simd fn load_drift(
  original: Pattern,
  pattern: Pattern,
  y: Int,
  first_byte: Int,
  edit drift: [i16],
) {
  was = blur.row(original, y, first_byte, drift.size)[..drift.size]
  now = blur.row(pattern, y, first_byte, drift.size)[..drift.size]
  for x in 0..drift.size { drift[x] = i16.wrap(now[x] -% was[x]) }
}

// Returns how much a swap would add to the cost of coding the pattern.
inline fn Window.added_cost(self, at: Int, move: Move, costs: Costs) -> Int {
  swap.added_cost(@cells[at - corner..], move.effects, costs)
}

// Makes a swap if it keeps the limits on drift and runs, and its drift costs less than `allowance`.
simd fn Window.try_swap(edit self, at: Int, move: Move, allowance: Int, limits: Limits) -> Bool {
  partner = at + move.direction.step.in_cells(stride)
  (new_burn, sign) = if @is_burned(at) { (partner, i16(-1)) } else { (at, i16(1)) }
  (largest, added_squares) = drift_after(@drift[at - corner..], move, sign)
  if largest > limits.max_drift() or added_squares >= allowance * drift_per_cost { return false }

  @flip_cells(at, move)
  if not @run_fits(new_burn, 1, limits.max_run) or not @run_fits(new_burn, stride, limits.max_run) {
    @flip_cells(at, move)
    return false
  }

  for row, changes in move.drift {
    edit drift = @drift[at - corner + row * stride..][..footprint_columns]
    for column in 0..footprint_columns { drift[column] +%= changes[column] *% sign }
  }

  true
}

// Returns the largest drift that a swap would leave, and what it would add to the sum of squares.
// A drift is at most 625 and a change at most 9, so no lane wraps.
inline fn drift_after(nearby: [i16], move: Move, sign: i16) -> (Int, Int) {
  var largest = [i16(0); footprint_columns], squares = [i32(0); footprint_columns]
  for row, changes in move.drift {
    drift = nearby[row * stride..][..footprint_columns]
    for column in 0..footprint_columns {
      change = changes[column] *% sign
      after = drift[column] +% change
      largest[column] = max(largest[column], max(after, i16(0) -% after))
      squares[column] +%= i32(change *% (drift[column] +% after))
    }
  }

  var most = i16(0), sum = i32(0)
  for column in 0..footprint_columns {
    most = max(most, largest[column])
    sum +%= squares[column]
  }

  (most, sum)
}

fn Window.is_burned(self, at: Int) -> Bool { @cells[at] & 1 == 1 }

fn Window.flip_cells(edit self, at: Int, move: Move) {
  swap.apply(edit @cells[at - corner..], move.effects)
}

// Returns true if the run through a burn is within the limit, and ends inside the margin.
fn Window.run_fits(self, at: Int, step: Int, max_run: Int) -> Bool {
  var length = 1
  for toward in [-step, step] {
    var reach = 1
    while @is_burned(at + reach * toward) {
      if reach == margin { return false }
      reach += 1
    }

    length += reach - 1
  }

  length <= max_run
}
