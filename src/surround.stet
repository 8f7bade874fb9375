// Prices the swaps in one block, for a pattern that's to be packed with a repeat.
//
// A dot then predicts others that are far outside its window. So the neighborhoods of the block,
// and of all that's within the repeat's reach of it, are unpacked into a wider set of cells.
import ./costs { Costs, outside }
import ./neighborhood
import ./pattern { Pattern }
import ./repeat { Repeat, reach }
import ./swap { Direction, Effect }

const stride = neighborhood.stretch

// A swap's footprint starts this far before its later dot, and ends a whole reach after it.
const corner = stride + 1
const footprint_size = corner + reach * stride + reach + 1

// `effects` has a list for each direction.
pub type Surround { cells: List<u16>, effects: List<List<Effect<footprint_size>>> }

// The block's top left dot is at (left, top).
pub fn Surround.new(
  pattern: Pattern,
  repeat: Repeat,
  left: Int,
  top: Int,
  width: Size,
  height: Size,
) -> Surround {
  require width + 2 * reach <= stride

  steps = neighborhood.steps_with(repeat.places)
  var cells = List.filled((1 + height + reach) * stride, outside)
  (first, end) = (max(left - reach, 0), min(left + width + reach, pattern.width))
  for y in 0..min(height + reach, pattern.height - top) {
    edit row = cells[cell_at(first - left, y)..][..end - first]
    neighborhood.load_row(pattern, steps, first, top + y, edit row)
  }

  effects = Direction.all.map(direction => {
    swap.plan_effects<footprint_size>(direction, steps, stride, corner)
  })

  Surround { cells, effects }
}

// Counts from the block's top left dot. A dot only predicts later ones, so the one row above the
// block is never loaded, and is just there for a footprint to start in.
fn cell_at(x: Int, y: Int) -> Int { (1 + y) * stride + reach + x }

pub fn Surround.added_cost(self, x: Int, y: Int, direction: Direction, costs: Costs) -> Int {
  swap.added_cost(@cells[cell_at(x, y) - corner..], @effects[Int(direction)], costs)
}

pub fn Surround.apply(edit self, x: Int, y: Int, direction: Direction) {
  swap.apply(edit @cells[cell_at(x, y) - corner..], @effects[Int(direction)])
}
