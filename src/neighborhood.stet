// A dot and the twelve earlier neighbors that predict it, as the bits of one number:
//
//   12 11 10  9  8
//    7  6  5  4  3
//    2  1  0          Bit 0 is the dot itself.
part proofs/neighborhood

import ./pattern { Pattern, byte_at, row_is_padded, row_size }

// Where each bit's dot is, as a step right and a step down from the dot itself.
pub const places: List<(Int, Int)> =
  [(0, 0), (-1, 0), (-2, 0)] + List.filled_by(10, i => (2 - i % 5, -1 - i / 5))

pub const count = 1 << 13

pub type Neighborhood = u16 where it < count

// Holds three bytes from each of three rows, which is all that the middle byte's dots can see.
pub type Strip { two_above: u32, above: u32, own: u32 }

// Returns the strip around a byte of the last row.
pub inline fn Strip.new(two_above: [u8], above: [u8], own: [u8], index: Int) -> Strip {
  Strip {
    two_above: three_bytes(two_above, index),
    above: three_bytes(above, index),
    own: three_bytes(own, index),
  }
}

inline fn three_bytes(row: [u8], middle: Int) -> u32 {
  (u32(byte_at(row, middle - 1)) << 16)
    | (u32(byte_at(row, middle)) << 8)
    | byte_at(row, middle + 1)
}

// Returns the neighborhood of one of the middle byte's dots, counted from the left.
pub inline fn Strip.around(self, dot: Int) -> Neighborhood {
  require 0 <= dot < 8

  two_above = (@two_above >> (13 - dot)) & 0b11111
  above = (@above >> (13 - dot)) & 0b11111
  own = (@own >> (15 - dot)) & 0b111
  u16((two_above << 8) | (above << 3) | own)
}

pub inline fn Strip.set(edit self, dot: Int, is_burn: Bool) {
  require 0 <= dot < 8
  claim self == (old self).with_dot(dot, is_burn)

  @own |= u32(is_burn) << (15 - dot)
}

pub fn Strip.middle_byte(self) -> u8 { u8.wrap(@own >> 8) }

// Visits the neighborhood of each dot in a row, from the left.
pub inline fn each_in_row(pattern: Pattern, y: Int, visit: fn(Neighborhood)) {
  (two_above, above, own) = (pattern.row(y - 2), pattern.row(y - 1), pattern.row(y))
  for index in 0..row_size(pattern.width) {
    strip = Strip(two_above, above, own, index)
    for dot in 0..min(8, pattern.width - index * 8) { visit(strip.around(dot)) }
  }
}
