// Prices the swaps in one block, for a pattern that's to be packed with a repeat.
//
// A dot then predicts others that are far outside its window. So the neighborhoods of the block,
// and of all that's within the repeat's reach of it, are unpacked into a wider set of cells.
import ./costs { Costs, outside }
import ./neighborhood
import ./pattern { Pattern }
import ./repeat { Repeat, Step, reach }

const stride = neighborhood.stretch

// A swap flips these bits in the cell that's this far on from its later dot's.
data Effect { offset: Int, bits: u16 }

// `effects` has a list for each kind of swap.
pub type Surround { cells: List<u16>, effects: List<List<Effect>> }

// The block's top left dot is at (left, top). Each kind of swap has a step to its earlier dot.
pub fn Surround.new(
  pattern: Pattern,
  repeat: Repeat,
  left: Int,
  top: Int,
  width: Size,
  height: Size,
  steps: [Step],
) -> Surround {
  require width + 2 * reach <= stride

  // A dot only predicts later ones, so there's no need for the rows above.
  neighbors = neighborhood.steps_with(repeat.places)
  var cells = List.filled((height + reach) * stride, outside)
  (first, end) = (max(left - reach, 0), min(left + width + reach, pattern.width))
  for y in 0..min(height + reach, pattern.height - top) {
    edit row = cells[cell_at(first - left, y)..][..end - first]
    neighborhood.load_row(pattern, neighbors, first, top + y, edit row)
  }

  Surround { cells, effects: steps.map(step => plan_effects(neighbors, step)) }
}

fn plan_effects(neighbors: [Step], step: Step) -> List<Effect> {
  var flipped = Map<Int, u16>()
  for bit, Step { right, down } in neighbors {
    for dot in [0, step.down * stride + step.right] {
      flipped.get_or_insert(dot - down * stride - right, 0) |= u16(1) << bit
    }
  }

  flipped.map((offset, bits) => Effect { offset, bits })
}

// Takes a place relative to the block's top left dot.
fn cell_at(x: Int, y: Int) -> Int { y * stride + reach + x }

// Returns how much a swap would add to the cost of coding the pattern.
pub fn Surround.added_cost(self, x: Int, y: Int, kind: Size, costs: Costs) -> Int {
  var added = 0
  for effect in @effects[kind] {
    cell = @cells[cell_at(x, y) + effect.offset]
    added +%= costs.of(cell ^ effect.bits) - costs.of(cell)
  }

  added
}

pub fn Surround.swap(edit self, x: Int, y: Int, kind: Size) {
  for effect in @effects[kind] { @cells[cell_at(x, y) + effect.offset] ^= effect.bits }
}
