// Why unpacking undoes packing: both follow one list of dots and chances, which is `dots_of`.
part of packed

spec fn is_packing_of(file: [u8], pattern: Pattern, repeat: Repeat?) -> Bool {
  start = if repeat is none { header_size } else { header_size + repeat_size }
  end = file.size - checksum_size
  start <= end < 1 << 48
    and match repeat {
      none => file[..4] == plain_magic.bytes
      some(used) => file[..4] == repeat_magic.bytes and stands_for(file[header_size..start], used)
    }
    and file.load_be32(4) == pattern.width
    and file.load_be32(8) == pattern.height
    and file[start..end] == dots_of(pattern, repeat).coded()
    and file.load_be32(end) == crc.crc32(0, file[..end])
}

spec fn stands_for(bytes: [u8], repeat: Repeat) -> Bool {
  bytes.size == repeat_size and every i in 0..place_count {
    bytes[2 * i] == reach + repeat.places[i].right and bytes[2 * i + 1] == -repeat.places[i].down
  }
}

spec fn is_coded_as(
  pattern: Pattern,
  width: Side,
  height: Side,
  repeat: Repeat?,
  input: [u8],
) -> Bool {
  pattern.width == width and pattern.height == height and input == dots_of(pattern, repeat).coded()
}

spec fn dots_of(pattern: Pattern, repeat: Repeat?) -> Dots {
  dots_from(pattern, repeat, 0, 0, [Prediction(); neighborhood.count / 2])
}

// A dot and all that follow it, given what was learned from those before it.
spec fn dots_from(
  pattern: Pattern,
  repeat: Repeat?,
  x: Int,
  y: Int,
  predictions: Predictions,
) -> Dots {
  opaque

  decreases (pattern.height - y, pattern.width - x)

  if x < 0 or y < 0 or y >= pattern.height { return :end }
  if x >= pattern.width { return dots_from(pattern, repeat, 0, y + 1, predictions) }
  around = strip_at(pattern, repeat, y, x / 8).around(x % 8)
  (neighbors, is_burn) = (around >> 1, around & 1 == 1)
  later = dots_from(pattern, repeat, x + 1, y, after_learning(predictions, neighbors, is_burn))
  :dot(is_burn, predictions[neighbors].chance(), later)
}

fn after_learning(predictions: Predictions, neighbors: Size, is_burn: Bool) -> Predictions {
  require neighbors < predictions.size

  var learned = predictions
  learned[neighbors].learn(is_burn)
  learned
}

proof fn dots_start_with(
  pattern: Pattern,
  repeat: Repeat?,
  y: Size,
  index: Size,
  dot: Int,
  predictions: Predictions,
) {
  spec x = index * 8 + dot

  require 0 <= dot < 8, x < pattern.width, y < pattern.height

  spec around = strip_at(pattern, repeat, y, index).around(dot)
  spec is_burn = around & 1 == 1
  spec later =
    dots_from(pattern, repeat, x + 1, y, after_learning(predictions, around >> 1, is_burn))
  claim dots_from(pattern, repeat, x, y, predictions)
    == :dot(is_burn, predictions[around >> 1].chance(), later)
}

proof fn next_dot(repeat: Repeat?, predictions: Predictions, strip: Strip, index: Size, dot: Int) {
  require 0 <= dot < 8

  spec x = index * 8 + dot
  spec neighbors = strip.around(dot) >> 1
  claim every pattern: Pattern {
    every y in 0..pattern.height {
      if x < pattern.width and strip == strip_at(pattern, repeat, y, index).before(dot) {
        is_burn = strip_at(pattern, repeat, y, index).around(dot) & 1 == 1
        later =
          dots_from(pattern, repeat, x + 1, y, after_learning(predictions, neighbors, is_burn))
        dots_from(pattern, repeat, x, y, predictions)
            == :dot(is_burn, predictions[neighbors].chance(), later)
          and strip.with_dot(dot, is_burn) == strip_at(pattern, repeat, y, index).before(dot + 1)
      }
    }
  } by {
    neighborhood.later_dots_predict_nothing(strip_at(pattern, repeat, y, index), dot)
  }
}

proof fn rows_follow_on(pattern: Pattern, y: Int, bits: [u8]) {
  spec stride = row_size(pattern.width)

  require 0 <= y < pattern.height, bits == pattern.bits[..y * stride]

  claim bits + pattern.row(y) == pattern.bits[..(y + 1) * stride]
}
