// Nudges a whole pattern, by learning its costs and searching its blocks in turn, several times.
//
// Each pass makes the common arrangements of dots more common, and so cheaper in the next pass.
import parallel
import ./costs
import ./pattern { Pattern }
import ./window { Dot, Job, block_side }

pub type Passes = Int where it >= 1

// Returns the same pattern on any number of cores.
pub fn nudge(job: Job, passes: Passes) -> Pattern {
  var pattern = copy job.original
  for passes_left in reverse 0..passes {
    prices = costs.learn(pattern, job.repeat)

    // Blocks are searched side by side in four groups. Those in a group are a whole block apart,
    // which is further than a window reads, so none of them can miss another's swaps.
    for (column, row) in [(0, 0), (1, 0), (0, 1), (1, 1)] {
      origins = every_other_block(pattern, column, row)
      by_block = parallel.map(origins, origin => {
        window.search(job, pattern, origin, prices, slack(passes_left))
      })

      for i, origin in origins { pattern.flip_all(by_block[i], origin.x, origin.y) }
    }
  }

  pattern
}

// Early passes accept swaps that cost a little, which lets dots get out of a poor arrangement. The
// slack falls by an eighth of a bit in each pass, and the last two have none.
fn slack(passes_left: Int) -> Int { (passes_left - 1).clamp(0, 14) * costs.one_bit / 8 }

fn every_other_block(pattern: Pattern, first_column: Int, first_row: Int) -> List<Dot> {
  var origins = List<Dot>()
  for y in first_row * block_side..pattern.height by 2 * block_side {
    for x in first_column * block_side..pattern.width by 2 * block_side {
      origins.push(Dot { x, y })
    }
  }

  origins
}
