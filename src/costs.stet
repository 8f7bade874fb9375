// Learns how predictable each dot is from its neighbors, as the cost of coding it.
//
// The coder's predictions drift as it goes, so these are averages over the whole pattern. They only
// steer the search, and the real size is measured afterward.
import parallel
import ./neighborhood
import ./pattern { Pattern }
import ./repeat { Repeat }

// Costs are in 64ths of a bit.
pub const one_bit = 64

// Stands in a neighborhood for a dot beyond the pattern's edges, which isn't coded and so is free.
pub const outside: u16 = neighborhood.count

// Each count starts here, so that a dot which was never seen is costly and not impossible.
const prior = 0.4

// There's an entry for every u16, so that the search's lookups need no bounds check.
pub type Costs { by_neighborhood: List<u16> } where by_neighborhood.size == 1 << 16

pub fn learn(pattern: Pattern, repeat: Repeat? = none) -> Costs {
  counts = count_neighborhoods(pattern, repeat)
  var by_neighborhood = List.filled(1 << 16, u16(0))
  for around, count in counts {
    (same, other) = (F64(count) + prior, F64(counts[around ^ 1]) + prior)
    cost = (((same + other) / same).log2() * F64(one_bit)).round()
    by_neighborhood[around] = u16(cost.to_int() else panic("both counts are above zero"))
  }

  Costs { by_neighborhood }
}

pub inline fn Costs.of(self, around: u16) -> Int { @by_neighborhood[around] }

fn count_neighborhoods(pattern: Pattern, repeat: Repeat?) -> List<Int> {
  with_repeat = repeat.map(used => neighborhood.steps_with(used.places))
  parallel.fold(
    pattern.height,
    16,
    List.filled(neighborhood.count, 0),
    (edit counts, y) => {
      if with_repeat is some(steps) {
        neighborhood.each_in_row_from(pattern, steps, y, around => { counts[around] += 1 })
      } else {
        neighborhood.each_in_row(pattern, y, around => { counts[around] += 1 })
      }
    },
    (edit counts, take part) => {
      for around, count in part { counts[around] += count }
    },
  )
}
