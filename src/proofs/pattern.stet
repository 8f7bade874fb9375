part of pattern

// A row's bytes hold just its dots, so code may read them whole, even beyond the edges.
pub proof fn byte_holds_dot(pattern: Pattern, y: Int, index: Int, dot: Int) {
  require 0 <= dot < 8
  claim (byte_at(pattern.row(y), index) >> (7 - dot)) & 1
    == Int(pattern.has_burn(index * 8 + dot, y))
}

pub proof fn row_is_padded(pattern: Pattern, y: Int) {
  require 0 <= y < pattern.height
  claim pattern.row(y).size == row_size(pattern.width)
  claim has_clear_padding(pattern.row(y)[row_size(pattern.width) - 1], pattern.width)
}

proof fn mask_clears_padding(byte: u8, width: Side) {
  spec masked = byte & (u8(0xff) <<% (row_size(width) * 8 - width))
  claim has_clear_padding(masked, width)
  claim if has_clear_padding(byte, width) { masked == byte }
}

proof fn flipping_keeps_padding(
  bits: [u8],
  width: Side,
  height: Side,
  y: Int,
  index: Int,
  flips: u8,
) {
  spec at = y * row_size(width) + index

  require 0 <= y < height, 0 <= index < row_size(width), bits.size == row_size(width) * height
  require every row in 0..height { is_padded(bits, width, row) }
  require index < row_size(width) - 1 or has_clear_padding(flips, width)

  claim every row in 0..height {
    is_padded(bits.with_item_at(at, bits[at] ^ flips), width, row)
  }

  xor_keeps_padding(bits[at], flips, width)
}

proof fn xor_keeps_padding(first: u8, second: u8, width: Side) {
  claim if has_clear_padding(first, width) and has_clear_padding(second, width) {
    has_clear_padding(first ^ second, width)
  } by bits
}
