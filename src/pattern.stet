// A grid of burns and gaps, stored at one bit for each dot.
part proofs/pattern

// The packed format keeps a side in 32 bits, and the area has to fit in an Int.
pub type Side = Int where 1 <= it < 1 << 31

// The rows run from the top, and each is padded with gaps to whole bytes. A byte's highest bit is
// its leftmost dot, and 1 is a burn. That's also the layout of a binary PBM file.
pub type Pattern {
  pub readonly width: Side,
  pub readonly height: Side,
  pub readonly bits: List<u8>,
} where bits.size == row_size(width) * height
  // The blur and the coder read whole bytes, so they'd take a stray bit there for a burn.
  claim every y in 0..@height { is_padded(@bits, @width, y) }

// The last byte of a row has only gaps after the row's last dot.
spec fn is_padded(bits: [u8], width: Side, y: Int) -> Bool {
  has_clear_padding(bits.get(y * row_size(width) + row_size(width) - 1) else 0, width)
}

spec fn has_clear_padding(last_byte: u8, width: Side) -> Bool {
  width % 8 == 0 or last_byte & (u8(0xff) >> (width % 8)) == 0
}

// Returns how many bytes a row of this many dots takes.
pub fn row_size(width: Side) -> Size { (width + 7) / 8 }

pub fn Pattern.blank(width: Side, height: Side) -> Pattern {
  Pattern { width, height, bits: List.filled(row_size(width) * height, u8(0)) }
}

// Whatever the rows' padding holds is ignored.
pub fn Pattern.from_bits(width: Side, height: Side, take bits: List<u8>) -> Pattern {
  require bits.size == row_size(width) * height
  claim result.width == width and result.height == height
  claim if every y in 0..height { is_padded(old bits, width, y) } { result.bits == old bits }

  stride = row_size(width)
  last_dots = u8(0xff) <<% (stride * 8 - width)
  for y in 0..height {
    proof mask_clears_padding(bits[y * stride + stride - 1], width)
    bits[y * stride + stride - 1] &= last_dots
  }

  Pattern { width, height, bits }
}

pub fn Pattern.has(self, x: Int, y: Int) -> Bool { 0 <= x < @width and 0 <= y < @height }

pub fn Pattern.is_same_size(self, other: Pattern) -> Bool {
  @width == other.width and @height == other.height
}

pub fn Pattern.size_text(self) -> Text { "{@width} x {@height}" }

pub fn Pattern.burn_count(self) -> Int { @bits.sum(byte => byte.count_ones()) }

// Everything beyond the edges is a gap.
pub fn Pattern.is_burned(self, x: Int, y: Int) -> Bool {
  claim result == @has_burn(x, y)

  @has(x, y) and (@bits[y * row_size(@width) + x / 8] >> (7 - x % 8)) & 1 == 1
}

// What claims mean by a burn.
pub spec fn Pattern.has_burn(self, x: Int, y: Int) -> Bool {
  if x < 0 or x >= @width or y < 0 or y >= @height { return false }
  byte = @bits.get(y * ((@width + 7) / 8) + x / 8) else 0
  (byte >> (7 - x % 8)) & 1 == 1
}

pub fn Pattern.flip(edit self, x: Int, y: Int) {
  require @has(x, y)

  proof flipping_keeps_padding(@bits, @width, @height, y, x / 8, u8(0x80) >> (x % 8))
  @bits[y * row_size(@width) + x / 8] ^= u8(0x80) >> (x % 8)
}

// Flips the dots that are burns in a smaller pattern, whose top left dot is put at (left, top).
pub fn Pattern.flip_all(edit self, flips: Pattern, left: Size, top: Size) {
  require left % 8 == 0, left + flips.width <= @width, top + flips.height <= @height

  for y in 0..flips.height {
    start = (top + y) * row_size(@width) + left / 8
    for index, byte in flips.row(y) {
      proof row_is_padded(flips, y)
      proof flipping_keeps_padding(@bits, @width, @height, top + y, left / 8 + index, byte)
      @bits[start + index] ^= byte
    }
  }
}

// Returns a row's bytes, or no bytes for a row beyond the edges.
pub fn Pattern.row(self, y: Int) -> [u8] {
  stride = row_size(@width)
  if 0 <= y < @height { @bits[y * stride..(y + 1) * stride] } else { @bits[..0] }
}

// Returns eight dots of a row, which are gaps beyond its ends.
pub fn byte_at(row: [u8], index: Int) -> u8 { row.get(index) else 0 }

// Returns the 64 dots of a row that start at x, with the leftmost in the highest bit.
pub inline fn word_at(row: [u8], x: Int) -> u64 {
  (index, skipped) = (x >> 3, x & 7)
  eight = row.be64(index) else word_over_edge(row, index)
  (eight <<% skipped) | (u64(byte_at(row, index + 8)) >> (8 - skipped))
}

fn word_over_edge(row: [u8], index: Int) -> u64 {
  require index < 1 << 60

  var word = u64(0)
  for i in 0..8 { word = (word <<% 8) | byte_at(row, index + i) }
  word
}
