// A dot and the twelve earlier neighbors that predict it, as the bits of one number:
//
//   12 11 10  9  8
//    7  6  5  4  3
//    2  1  0          Bit 0 is the dot itself.
//
// With a repeat, bits 3 to 12 are the dots at its ten places instead.
part proofs/neighborhood

import ./pattern { Pattern, Side, byte_at, row_is_padded, row_size, word_at }
import ./repeat { Place, Repeat, Step, place_count, reach }

// The first three bits are the dot and the two before it, with or without a repeat.
const own_steps: List<Step> = List.filled_by(3, back => Step { right: -back, down: 0 })

// With no repeat, the other ten are at these places.
pub const nearest: List<Place> =
  List.filled_by(place_count, i => Step { right: 2 - i % 5, down: -1 - i / 5 })

// Returns the step from a dot to each bit's dot, given the places of the other ten.
pub fn steps_with(places: [Place]) -> List<Step> {
  var steps = copy own_steps
  for place in places { steps.push(place) }
  steps
}

pub const count = 1 << 13

pub type Neighborhood = u16 where it < count

// Holds three bytes from each of three rows, which is all that the middle byte's dots can see. With
// a repeat, `at_places` has each dot's ten other neighbors, and the rows above aren't used.
pub type Strip { two_above: u32 = 0, above: u32 = 0, own: u32, at_places: [u16; 8]? = none }

// Returns the strip around a byte of the last row, with no repeat.
pub inline fn Strip.new(two_above: [u8], above: [u8], own: [u8], index: Int) -> Strip {
  Strip {
    two_above: three_bytes(two_above, index),
    above: three_bytes(above, index),
    own: three_bytes(own, index),
  }
}

// All the rows above the one that's being coded, laid out as in a Pattern.
pub data Above { bits: [u8], width: Side }

pub fn rows_above(pattern: Pattern, y: Size) -> Above {
  require y < pattern.height

  Above { bits: pattern.bits[..y * row_size(pattern.width)], width: pattern.width }
}

// Returns no bytes for a row beyond the top edge.
inline fn Above.row(self, up: Int) -> [u8] {
  require 1 <= up <= reach

  stride = row_size(@width)
  start = @bits.size - up * stride
  if start < 0 { @bits[..0] } else { @bits[start..start + stride] }
}

// Returns the strip around a byte of the row that comes next.
pub inline fn Above.strip(self, repeat: Repeat?, own: [u8], index: Size) -> Strip {
  require index <= own.size

  used = repeat else return Strip(@row(2), @row(1), own, index)
  Strip { own: three_bytes(own, index), at_places: dots_at_places(used, self, own[..index]) }
}

// This is for the byte that follows `left` in its row, so it sees only what a decoder has.
fn dots_at_places(repeat: Repeat, above: Above, left: [u8]) -> [u16; 8] {
  var others = [u16(0); 8]
  for place in reverse repeat.places {
    row = if place.down == 0 { left } else { above.row(-place.down) }
    index = left.size + (place.right >> 3)
    pair = (u32(byte_at(row, index)) << 8) | byte_at(row, index + 1)
    dots = spread[u8.wrap(pair >> (8 - (place.right & 7)))]
    for dot in 0..8 { others[dot] = (others[dot] <<% 1) | dots[dot] }
  }

  others
}

// Each entry has a byte's eight dots, from the left.
const spread: List<[u16; 8]> = List.filled_by(256, byte => spread_dots(u8(byte)))

fn spread_dots(byte: u8) -> [u16; 8] {
  var dots = [u16(0); 8]
  for dot in 0..8 { dots[dot] = (byte >> (7 - dot)) & 1 }
  dots
}

inline fn three_bytes(row: [u8], middle: Int) -> u32 {
  (u32(byte_at(row, middle - 1)) << 16)
    | (u32(byte_at(row, middle)) << 8)
    | byte_at(row, middle + 1)
}

// Returns the neighborhood of one of the middle byte's dots, counted from the left.
pub inline fn Strip.around(self, dot: Int) -> Neighborhood {
  require 0 <= dot < 8

  own = (@own >> (15 - dot)) & 0b111
  if @at_places is some(others) { return ((others[dot] & 0x3ff) << 3) | u16(own) }
  two_above = (@two_above >> (13 - dot)) & 0b11111
  above = (@above >> (13 - dot)) & 0b11111
  u16((two_above << 8) | (above << 3) | own)
}

pub inline fn Strip.set(edit self, dot: Int, is_burn: Bool) {
  require 0 <= dot < 8
  claim self == (old self).with_dot(dot, is_burn)

  @own |= u32(is_burn) << (15 - dot)
}

pub fn Strip.middle_byte(self) -> u8 { u8.wrap(@own >> 8) }

// Visits the neighborhood of each dot in a row, from the left.
pub inline fn each_in_row(pattern: Pattern, y: Int, visit: fn(Neighborhood)) {
  (two_above, above, own) = (pattern.row(y - 2), pattern.row(y - 1), pattern.row(y))
  for index in 0..row_size(pattern.width) {
    strip = Strip(two_above, above, own, index)
    for dot in 0..min(8, pattern.width - index * 8) { visit(strip.around(dot)) }
  }
}

// The search takes the neighborhoods of up to this many dots at once.
pub const stretch = 256

// Writes the neighborhoods of a stretch of dots, which may lie beyond the pattern's edges. It's for
// the search, which unlike a decoder has the whole pattern.
pub simd fn load_row(pattern: Pattern, steps: [Step], left: Int, y: Int, edit cells: [u16]) {
  require steps.size <= 16, cells.size <= stretch

  var lanes = [u16(0); stretch]
  for bit, step in steps {
    (row, x) = (pattern.row(y + step.down), left + step.right)
    for index in 0..cells.size.ceil_div(64) {
      word = word_at(row, x + index * 64)
      if word == 0 { continue }
      for quarter in 0..4 {
        dots = u16.wrap(word >> (48 - 16 * quarter))
        edit sixteen = lanes[index * 64 + quarter * 16..][..16]
        for lane in 0..16 {
          sixteen[lane] |= if dots & lane_bits[lane] == 0 { 0 } else { u16(1) << bit }
        }
      }
    }
  }

  cells.copy_from(lanes[..cells.size])
}

// Each lane's dot, among sixteen whose leftmost is the highest bit.
const lane_bits: [u16; 16] = [
  32_768, 16_384, 8192, 4096, 2048, 1024, 512, 256, 128, 64, 32, 16, 8, 4, 2, 1,
]

// Does as `each_in_row` does, with each bit's dot one of these steps away.
pub inline fn each_in_row_from(pattern: Pattern, steps: [Step], y: Int, visit: fn(u16)) {
  var cells = [u16(0); stretch]
  for left in 0..pattern.width by stretch {
    size = min(stretch, pattern.width - left)
    load_row(pattern, steps, left, y, edit cells[..size])
    for around in cells[..size] { visit(around) }
  }
}
