// The blurred view of a pattern, which stands for how its fading looks from a distance.
//
// The darkness at a dot is a weighted count of the burns in the 9 by 9 square around it. A burn's
// weight is the product of its column's and its row's, which are 1 2 3 4 5 4 3 2 1. That's close to
// a Gaussian blur whose standard deviation is two dots.
part proofs/blur

import parallel
import ./pattern { Pattern, byte_at, byte_holds_dot }

pub const radius = 4

// The darkness where every dot is burned.
pub const full = 625

// What claims mean by the blurred view. It has its own numbers, so that a slip in the code's can't
// change it too.
pub spec fn darkness_at(pattern: Pattern, x: Int, y: Int) -> Int {
  opaque

  range_list(-4, 5).sum(right => {
    range_list(-4, 5).sum(down => darkness_from(pattern, x, y, right, down))
  })
}

spec fn darkness_from(pattern: Pattern, x: Int, y: Int, right: Int, down: Int) -> Int {
  if pattern.has_burn(x + right, y + down) { (5 - right.abs()) * (5 - down.abs()) } else { 0 }
}

// How much darker or lighter one dot looks.
pub spec fn drift_at(original: Pattern, nudged: Pattern, x: Int, y: Int) -> Int {
  (darkness_at(nudged, x, y) - darkness_at(original, x, y)).abs()
}

// Each entry has a byte's eight dots spread over eight bytes, with the leftmost dot lowest.
const spread: List<u64> = List.filled_by(256, byte => spread_dots(u8(byte)))

fn spread_dots(byte: u8) -> u64 {
  var lanes = u64(0)
  for dot in 0..8 { lanes |= u64((byte >> (7 - dot)) & 1) << (8 * dot) }
  lanes
}

// Returns the weight of a row or a column at this offset from the middle.
pub fn weight(offset: Int) -> Int { max(radius + 1 - offset.abs(), 0) }

// Returns the darkness at `count` dots of a row, starting with the first dot of a byte. They may
// lie beyond the pattern's edges.
pub simd fn row(pattern: Pattern, y: Int, first_byte: Int, count: Size) -> List<u16> {
  claim result.size == count
  claim every x in 0..count { result[x] == darkness_at(pattern, first_byte * 8 + x, y) }

  // The columns start a byte early, and end a byte late.
  spec left = (first_byte - 1) * 8
  var columns = List.filled((count.ceil_div(8) + 2) * 8, u8(0))
  for down in -radius..radius + 1 {
    invariant every x in 0..columns.size { columns[x] == column_total(pattern, left + x, y, down) }

    add_row(edit columns, pattern, y + down, first_byte - 1, u8(weight(down)))
  }

  var darkness = List.filled(count, u16(0))
  for right in -radius..radius + 1 {
    invariant every x in 0..count { darkness[x] == row_total(pattern, left + 8 + x, y, right) }

    add_columns(edit darkness, columns[8 + right..][..count], u8(weight(right)))
  }

  prove every x in 0..count { darkness[x] == darkness_at(pattern, left + 8 + x, y) } by {
    totals_give_darkness(pattern, left + 8 + x, y)
  }

  darkness
}

// Adds a weight to each column in which a row has a burn. Eight columns are added up at once, so
// each total has to stay in its byte.
inline fn add_row(edit columns: [u8], pattern: Pattern, y: Int, first_byte: Int, row_weight: u8) {
  proved require columns.size % 8 == 0 and row_weight <= 5
  proved require every x in 0..columns.size { columns[x] <= 250 }
  claim every x in 0..columns.size {
    columns[x]
      == (old columns)[x] + if pattern.has_burn(first_byte * 8 + x, y) { row_weight } else { 0 }
  }

  dots = pattern.row(y)
  for i in 0..columns.size / 8 {
    invariant every x in i * 8..columns.size { columns[x] == (old columns)[x] }
    invariant every x in 0..i * 8 {
      columns[x]
        == (old columns)[x] + if pattern.has_burn(first_byte * 8 + x, y) { row_weight } else { 0 }
    }

    byte = byte_at(dots, first_byte + i)
    prove every x in i * 8..i * 8 + 8 {
      has_dot(byte, x - i * 8) == pattern.has_burn(first_byte * 8 + x, y)
    } by {
      byte_holds_dot(pattern, y, first_byte + i, x - i * 8)
    }

    add_byte(edit columns, i * 8, byte, row_weight)
  }
}

inline fn add_byte(edit columns: [u8], at: Size, byte: u8, row_weight: u8) {
  proved require at + 8 <= columns.size and row_weight <= 5
  proved require every x in at..at + 8 { columns[x] <= 250 }
  claim every x in 0..columns.size {
    columns[x]
      == (old columns)[x] + if at <= x < at + 8 and has_dot(byte, x - at) { row_weight } else { 0 }
  }

  proof lanes_stay_apart(columns.load_le64(at), byte, row_weight)
  columns.store_le64(at, columns.load_le64(at) +% spread[byte] *% u64(row_weight))
}

inline fn add_columns(edit darkness: [u16], columns: [u8], column_weight: u8) {
  require columns.size == darkness.size
  proved require column_weight <= 5 and every x in 0..darkness.size { darkness[x] < 1 << 15 }
  claim every x in 0..darkness.size {
    darkness[x] == (old darkness)[x] + columns[x] * column_weight
  }

  for x in 0..darkness.size { darkness[x] +%= u16(columns[x]) *% u16(column_weight) }
}

// Returns the most that the darkness differs at any dot.
pub fn largest_drift(original: Pattern, nudged: Pattern) -> Int {
  claim every y in 0..original.height {
    every x in 0..original.width { drift_at(original, nudged, x, y) <= result }
  }

  claim any y in 0..original.height {
    any x in 0..original.width { drift_at(original, nudged, x, y) == result }
  }

  by_row = parallel.filled_by(original.height, y => largest_drift_in_row(original, nudged, y))
  by_row.max() else panic("a pattern has at least one row")
}

fn largest_drift_in_row(original: Pattern, nudged: Pattern, y: Int) -> u16 {
  claim every x in 0..original.width { drift_at(original, nudged, x, y) <= result }
  claim any x in 0..original.width { drift_at(original, nudged, x, y) == result }

  largest_difference(row(original, y, 0, original.width), row(nudged, y, 0, original.width))
}

simd fn largest_difference(first: [u16], second: [u16]) -> u16 {
  require first.size == second.size
  claim every x in 0..first.size { (Int(first[x]) - second[x]).abs() <= result }
  claim first.is_empty() or any x in 0..first.size { (Int(first[x]) - second[x]).abs() == result }

  var largest = u16(0)
  for x in 0..first.size {
    largest = max(largest, max(first[x], second[x]) - min(first[x], second[x]))
  }

  largest
}
