// The blurred view of a pattern, which stands for how its fading looks from a distance.
//
// The darkness at a dot is a weighted count of the burns in the 9 by 9 square around it. A burn's
// weight is the product of its column's and its row's, which are 1 2 3 4 5 4 3 2 1. That's close to
// a Gaussian blur whose standard deviation is two dots.
import parallel
import ./pattern { Pattern, byte_at }

pub const radius = 4

// The darkness where every dot is burned.
pub const full = 625

// Each entry has a byte's eight dots spread over eight bytes, with the leftmost dot lowest.
const spread: List<u64> = List.filled_by(256, byte => spread_dots(u8(byte)))

fn spread_dots(byte: u8) -> u64 {
  var lanes = u64(0)
  for dot in 0..8 { lanes |= u64((byte >> (7 - dot)) & 1) << (8 * dot) }
  lanes
}

// Returns the weight of a row or a column at this offset from the middle.
pub fn weight(offset: Int) -> Int { max(radius + 1 - offset.abs(), 0) }

// Returns the darkness at `count` dots of a row, starting with the first dot of a byte. They may
// lie beyond the pattern's edges.
pub simd fn row(pattern: Pattern, y: Int, first_byte: Int, count: Size) -> List<u16> {
  // Eight columns are added up at once. A column's total is at most 25, so it stays in its byte.
  byte_count = count.ceil_div(8) + 2
  var columns = List.filled(byte_count * 8, u8(0))
  for down in -radius..=radius {
    (dots, row_weight) = (pattern.row(y + down), u64(weight(down)))
    for i in 0..byte_count {
      lanes = spread[byte_at(dots, first_byte - 1 + i)] *% row_weight
      columns.store_le64(i * 8, columns.load_le64(i * 8) +% lanes)
    }
  }

  var darkness = List.filled(count, u16(0))
  for right in -radius..=radius {
    (shifted, column_weight) = (columns[8 + right..][..count], u16(weight(right)))
    for x in 0..count { darkness[x] +%= u16(shifted[x]) *% column_weight }
  }

  darkness
}

// Returns the most that the darkness differs at any dot.
pub fn largest_drift(original: Pattern, nudged: Pattern) -> Int {
  by_row = parallel.filled_by(original.height, y => {
    largest_difference(row(original, y, 0, original.width), row(nudged, y, 0, original.width))
  })

  by_row.max() else panic("a pattern has at least one row")
}

simd fn largest_difference(first: [u16], second: [u16]) -> u16 {
  require first.size == second.size

  var largest = u16(0)
  for x in 0..first.size {
    largest = max(largest, max(first[x], second[x]) - min(first[x], second[x]))
  }

  largest
}
