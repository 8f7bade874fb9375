part of blur

spec fn has_dot(byte: u8, dot: Int) -> Bool { 0 <= dot < 8 and (byte >> (7 - dot)) & 1 == 1 }

// The weighted burns in a dot's column, from four rows above it to just before this offset.
spec fn column_total(pattern: Pattern, x: Int, y: Int, end: Int) -> Int {
  require -4 <= end <= 5
  decreases end + 4
  claim 0 <= result <= 5 * (end + 4)

  if end == -4 { return 0 }
  down = end - 1
  column_total(pattern, x, y, down) + if pattern.has_burn(x, y + down) { 5 - down.abs() } else { 0 }
}

// The weighted columns around a dot, from four to its left to just before this offset.
spec fn row_total(pattern: Pattern, x: Int, y: Int, end: Int) -> Int {
  require -4 <= end <= 5
  decreases end + 4
  claim 0 <= result <= 225 * (end + 4)

  if end == -4 { return 0 }
  right = end - 1
  row_total(pattern, x, y, right) + column_total(pattern, x + right, y, 5) * (5 - right.abs())
}

// Blurring down and then across weighs each burn by the product of its two weights.
proof fn totals_give_darkness(pattern: Pattern, x: Int, y: Int) {
  claim row_total(pattern, x, y, 5) == darkness_at(pattern, x, y)

  row_total_is_sum(pattern, x, y, 5)
}

proof fn row_total_is_sum(pattern: Pattern, x: Int, y: Int, end: Int) {
  require -4 <= end <= 5
  decreases end + 4
  claim row_total(pattern, x, y, end) == range_list(-4, end).sum(right => {
    range_list(-4, 5).sum(down => darkness_from(pattern, x, y, right, down))
  })

  if end > -4 {
    row_total_is_sum(pattern, x, y, end - 1)
    column_total_is_sum(pattern, x, y, end - 1, 5)
  }
}

proof fn column_total_is_sum(pattern: Pattern, x: Int, y: Int, right: Int, end: Int) {
  require -4 <= end <= 5
  decreases end + 4
  claim column_total(pattern, x + right, y, end) * (5 - right.abs())
    == range_list(-4, end).sum(down => darkness_from(pattern, x, y, right, down))

  if end > -4 { column_total_is_sum(pattern, x, y, right, end - 1) }
}

proof fn lanes_stay_apart(totals: u64, byte: u8, row_weight: u8) {
  require row_weight <= 5, every dot in 0..8 { lane(totals, dot) <= 250 }
  claim every dot in 0..8 {
    lane(totals +% spread[byte] *% u64(row_weight), dot)
      == lane(totals, dot) + if has_dot(byte, dot) { row_weight } else { 0 }
  } by bits
}

spec fn lane(word: u64, index: Int) -> u8 {
  require 0 <= index < 8

  u8.wrap(word >> (8 * index))
}
