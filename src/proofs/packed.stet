// Why unpacking undoes packing: both follow one list of dots and chances, which is `dots_of`.
part of packed

spec fn is_packing_of(file: [u8], pattern: Pattern) -> Bool {
  end = file.size - checksum_size
  header_size <= end < 1 << 48
    and file[..4] == magic.bytes
    and file.load_be32(4) == pattern.width
    and file.load_be32(8) == pattern.height
    and file[header_size..end] == dots_of(pattern).coded()
    and file.load_be32(end) == crc.crc32(0, file[..end])
}

spec fn is_coded_as(pattern: Pattern, width: Side, height: Side, input: [u8]) -> Bool {
  pattern.width == width and pattern.height == height and input == dots_of(pattern).coded()
}

spec fn dots_of(pattern: Pattern) -> Dots {
  dots_from(pattern, 0, 0, [Prediction(); neighborhood.count / 2])
}

// A dot and all that follow it, given what was learned from those before it.
spec fn dots_from(pattern: Pattern, x: Int, y: Int, predictions: Predictions) -> Dots {
  opaque

  decreases (pattern.height - y, pattern.width - x)

  if x < 0 or y < 0 or y >= pattern.height { return :end }
  if x >= pattern.width { return dots_from(pattern, 0, y + 1, predictions) }
  around = strip_at(pattern, y, x / 8).around(x % 8)
  (neighbors, is_burn) = (around >> 1, around & 1 == 1)
  later = dots_from(pattern, x + 1, y, after_learning(predictions, neighbors, is_burn))
  :dot(is_burn, predictions[neighbors].chance(), later)
}

fn after_learning(predictions: Predictions, neighbors: Size, is_burn: Bool) -> Predictions {
  require neighbors < predictions.size

  var learned = predictions
  learned[neighbors].learn(is_burn)
  learned
}

proof fn dots_start_with(
  pattern: Pattern,
  y: Size,
  index: Size,
  dot: Int,
  predictions: Predictions,
) {
  spec x = index * 8 + dot

  require 0 <= dot < 8, x < pattern.width, y < pattern.height

  spec around = strip_at(pattern, y, index).around(dot)
  spec is_burn = around & 1 == 1
  spec later = dots_from(pattern, x + 1, y, after_learning(predictions, around >> 1, is_burn))
  claim dots_from(pattern, x, y, predictions)
    == :dot(is_burn, predictions[around >> 1].chance(), later)
}

proof fn next_dot(predictions: Predictions, strip: Strip, index: Size, dot: Int) {
  require 0 <= dot < 8

  spec x = index * 8 + dot
  spec neighbors = strip.around(dot) >> 1
  claim every pattern: Pattern {
    every y in 0..pattern.height {
      if x < pattern.width and strip == strip_at(pattern, y, index).before(dot) {
        is_burn = strip_at(pattern, y, index).around(dot) & 1 == 1
        later = dots_from(pattern, x + 1, y, after_learning(predictions, neighbors, is_burn))
        dots_from(pattern, x, y, predictions)
            == :dot(is_burn, predictions[neighbors].chance(), later)
          and strip.with_dot(dot, is_burn) == strip_at(pattern, y, index).before(dot + 1)
      }
    }
  } by {
    neighborhood.later_dots_predict_nothing(strip_at(pattern, y, index), dot)
  }
}

proof fn rows_follow_on(pattern: Pattern, y: Int, bits: [u8]) {
  spec stride = row_size(pattern.width)

  require 0 <= y < pattern.height, bits == pattern.bits[..y * stride]

  claim pattern.row(y - 2) == bits[max(y - 2, 0) * stride..max(y - 1, 0) * stride]
  claim pattern.row(y - 1) == bits[max(y - 1, 0) * stride..]
  claim bits + pattern.row(y) == pattern.bits[..(y + 1) * stride]
}
