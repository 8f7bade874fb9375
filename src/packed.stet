// The packed format. Its numbers are big-endian.
//
//   4 bytes   "DBP1"
//   4 bytes   the width
//   4 bytes   the height
//   the rest  the dots, row by row, each arithmetic-coded by the prediction for its neighbors
//   4 bytes   the CRC-32 of everything before it
//
// The predictions are learned as the dots go by, so the file holds no table.
part proofs/packed

import crc
import ./coder { Decoder, Dots, Encoder, OutOfBytes, Prediction }
import ./neighborhood { Strip, is_below, strip_at }
import ./pattern { Pattern, Side, byte_at, row_size }

pub table Problem | message: Str {
  not_packed      | "it isn't a packed pattern"
  damaged         | "it's damaged or incomplete"
}

const magic = "DBP1"
const header_size = 12
const checksum_size = 4

// There's one prediction for each arrangement of a dot's neighbors.
type Predictions = [Prediction; neighborhood.count / 2]

pub fn pack(pattern: Pattern) -> List<u8> {
  claim unpack(result) == pattern
  claim terminates

  var file = copy magic.bytes
  file.put_be32(u32(pattern.width))
  file.put_be32(u32(pattern.height))
  file.append(encode_dots(pattern))
  file.put_be32(crc.crc32(0, file))

  // The round trip follows from this and the claim on `unpack`.
  prove is_packing_of(file, pattern)
  file
}

pub fn unpack(file: [u8]) -> Pattern fails Problem {
  claim never panics
  claim terminates
  claim every pattern: Pattern {
    if is_packing_of(file, pattern) { succeeds and result == pattern }
  }

  // A file is refused unless its checksum is right for all the rest of it.
  claim if succeeds {
    file.size >= 4 and file.be32(file.size - 4) == crc.crc32(0, file[..file.size - 4])
  }

  if not file.starts_with(magic) { fail :not_packed }
  end = file.size - checksum_size
  if end < header_size or file.be32(end) != crc.crc32(0, file[..end]) { fail :damaged }
  width = Side.of(file.load_be32(4)) else fail :damaged
  height = Side.of(file.load_be32(8)) else fail :damaged
  decode_dots(width, height, file[header_size..end]) catch OutOfBytes(_) { fail :damaged }
}

fn encode_dots(pattern: Pattern) -> List<u8> {
  claim result == dots_of(pattern).coded()

  var encoder = Encoder.new()
  var predictions: Predictions = [Prediction(); neighborhood.count / 2]
  for y in 0..pattern.height {
    invariant encoder.finished_with(dots_from(pattern, 0, y, predictions))
      == dots_of(pattern).coded()

    encode_row(edit encoder, edit predictions, pattern, y)
  }

  encoder.finish()
}

inline fn encode_row(
  edit encoder: Encoder,
  edit predictions: Predictions,
  pattern: Pattern,
  y: Size,
) {
  require y < pattern.height
  spec whole = (old encoder).finished_with(dots_from(pattern, 0, y, old predictions))
  claim encoder.finished_with(dots_from(pattern, 0, y + 1, predictions)) == whole

  (two_above, above, own) = (pattern.row(y - 2), pattern.row(y - 1), pattern.row(y))
  for index in 0..row_size(pattern.width) {
    spec left = min(index * 8, pattern.width)

    invariant encoder.finished_with(dots_from(pattern, left, y, predictions)) == whole

    strip = Strip(two_above, above, own, index)
    prove strip == strip_at(pattern, y, index)
    for dot in 0..min(8, pattern.width - index * 8) {
      invariant encoder.finished_with(dots_from(pattern, index * 8 + dot, y, predictions)) == whole

      proof dots_start_with(pattern, y, index, dot, predictions)
      around = strip.around(dot)
      is_burn = around & 1 == 1
      edit prediction = predictions[around >> 1]
      encoder.put(is_burn, prediction.chance())
      prediction.learn(is_burn)
    }
  }
}

fn decode_dots(width: Side, height: Side, input: [u8]) -> Pattern fails OutOfBytes | Problem {
  claim every pattern: Pattern {
    if is_coded_as(pattern, width, height, input) { succeeds and result == pattern }
  }

  var decoder = Decoder.new(input)
  var predictions: Predictions = [Prediction(); neighborhood.count / 2]

  // These grow as dots are decoded, so a header alone takes no memory. That doesn't bound them,
  // since a few bytes can stand for billions of gaps.
  var bits = List<u8>(), row = List<u8>()
  stride = row_size(width)
  for y in 0..height {
    invariant bits.size == y * stride and row.is_empty()
    invariant every pattern: Pattern {
      if is_coded_as(pattern, width, height, input) {
        bits == pattern.bits[..y * stride] and decoder.holds(dots_from(pattern, 0, y, predictions))
      }
    }

    two_above = bits[max(y - 2, 0) * stride..max(y - 1, 0) * stride]
    above = bits[max(y - 1, 0) * stride..]
    prove every pattern: Pattern {
      if is_coded_as(pattern, width, height, input) {
        is_below(pattern, y, two_above, above)
          and bits + pattern.row(y) == pattern.bits[..(y + 1) * stride]
      }
    } by {
      rows_follow_on(pattern, y, bits)
    }

    decode_row(edit decoder, edit predictions, width, two_above, above, edit row)
    bits.extend(row)
    row.clear()
  }

  if not decoder.is_at_end() { fail Problem.damaged }
  Pattern.from_bits(width, height, bits)
}

inline fn decode_row(
  edit decoder: Decoder,
  edit predictions: Predictions,
  width: Side,
  two_above: [u8],
  above: [u8],
  edit row: List<u8>,
) fails OutOfBytes {
  require row.is_empty()
  claim if succeeds { row.size == row_size(width) }
  claim every pattern: Pattern {
    every y in 0..pattern.height {
      if pattern.width == width
          and is_below(pattern, y, two_above, above)
          and (old decoder).holds(dots_from(pattern, 0, y, old predictions)) {
        succeeds
          and row == pattern.row(y)
          and decoder.holds(dots_from(pattern, 0, y + 1, predictions))
      }
    }
  }

  for index in 0..row_size(width) {
    invariant row.size == index
    invariant every pattern: Pattern {
      every y in 0..pattern.height {
        if pattern.width == width
            and is_below(pattern, y, two_above, above)
            and (old decoder).holds(dots_from(pattern, 0, y, old predictions)) {
          row.is_prefix_of(pattern.row(y))
            and decoder.holds(dots_from(pattern, min(index * 8, width), y, predictions))
        }
      }
    }

    strip = Strip(two_above, above, row, index)
    proof neighborhood.strip_of_unfinished_row(two_above, above, row)
    row.push(decode_byte(edit decoder, edit predictions, width, index, strip))
  }
}

inline fn decode_byte(
  edit decoder: Decoder,
  edit predictions: Predictions,
  width: Side,
  index: Size,
  blank: Strip,
) -> u8 fails OutOfBytes {
  require index < row_size(width)
  claim every pattern: Pattern {
    every y in 0..pattern.height {
      if pattern.width == width
          and blank == strip_at(pattern, y, index).before(0)
          and (old decoder).holds(dots_from(pattern, index * 8, y, old predictions)) {
        succeeds
          and result == byte_at(pattern.row(y), index)
          and decoder.holds(dots_from(pattern, min(index * 8 + 8, width), y, predictions))
      }
    }
  }

  var strip = blank
  for dot in 0..min(8, width - index * 8) {
    invariant every pattern: Pattern {
      every y in 0..pattern.height {
        if pattern.width == width
            and blank == strip_at(pattern, y, index).before(0)
            and (old decoder).holds(dots_from(pattern, index * 8, y, old predictions)) {
          strip == strip_at(pattern, y, index).before(dot)
            and decoder.holds(dots_from(pattern, index * 8 + dot, y, predictions))
        }
      }
    }

    decode_dot(edit decoder, edit predictions, edit strip, proof_only(index), dot)
  }

  proof neighborhood.finished_strip_has_byte(strip, index)
  strip.middle_byte()
}

inline fn decode_dot(
  edit decoder: Decoder,
  edit predictions: Predictions,
  edit strip: Strip,
  index: ProofOnly<Size>,
  dot: Int,
) fails OutOfBytes {
  require 0 <= dot < 8
  spec x = index * 8 + dot
  claim every pattern: Pattern {
    every y in 0..pattern.height {
      if x < pattern.width
          and old strip == strip_at(pattern, y, index).before(dot)
          and (old decoder).holds(dots_from(pattern, x, y, old predictions)) {
        succeeds
          and strip == strip_at(pattern, y, index).before(dot + 1)
          and decoder.holds(dots_from(pattern, x + 1, y, predictions))
      }
    }
  }

  proof next_dot(predictions, strip, index, dot)
  edit prediction = predictions[strip.around(dot) >> 1]
  is_burn = decoder.get(prediction.chance())
  prediction.learn(is_burn)
  strip.set(dot, is_burn)
}
