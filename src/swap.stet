// What swapping two dots that touch does to the neighborhoods around them, and so to their cost.
//
// The search keeps neighborhoods in cells, row by row. A swap's footprint is a stretch of `span`
// cells that holds all those that it changes.
import ./costs { Costs }
import ./repeat { Step }

// A dot swaps with one of four earlier neighbors, which covers every pair of dots that touch.
pub table Direction | step: Step {
  left              | Step { right: -1, down: 0 }
  up_left           | Step { right: -1, down: -1 }
  up                | Step { right: 0, down: -1 }
  up_right          | Step { right: 1, down: -1 }
}

// A swap flips these bits in one cell of its footprint. The offset's range saves a bounds check.
pub data Effect<span> { offset: u16 where it < span, bits: u16 }

// `steps` leads from a dot to each bit's dot. A row has `stride` cells, and the swap's later dot is
// `later` cells into the footprint.
pub fn plan_effects<span>(
  direction: Direction,
  steps: [Step],
  stride: Int,
  later: Int,
) -> List<Effect<span>> {
  var flipped = Map<Int, u16>()
  for bit, step in steps {
    for dot in [later, later + direction.step.in_cells(stride)] {
      flipped.get_or_insert(dot - step.in_cells(stride), 0) |= u16(1) << bit
    }
  }

  flipped.map((offset, bits) => Effect<span> { offset: u16(offset), bits })
}

// Returns how much a swap would add to the cost of coding the pattern. The cells start where its
// footprint does.
pub inline fn added_cost<span>(cells: [u16], effects: [Effect<span>], costs: Costs) -> Int {
  footprint = cells[..span]
  var added = 0
  for effect in effects {
    cell = footprint[effect.offset]
    added +%= costs.of(cell ^ effect.bits) - costs.of(cell)
  }

  added
}

// Makes a swap, or takes it back. The cells start where its footprint does.
pub inline fn apply<span>(edit cells: [u16], effects: [Effect<span>]) {
  edit footprint = cells[..span]
  for effect in effects { footprint[effect.offset] ^= effect.bits }
}
