// The packed format, which FORMAT.md describes in full. Its numbers are big-endian.
//
//   4 bytes   "DBP1" if it's plain, or "DBP2" if it uses a repeat
//   4 bytes   the width
//   4 bytes   the height
//   20 bytes  only in "DBP2": for each of the repeat's places, 64 + its step right, and its step up
//   the rest  the dots, row by row, each arithmetic-coded by the prediction for its neighbors
//   4 bytes   the CRC-32 of everything before it
//
// The predictions are learned as the dots go by, so the file holds no table.
part proofs/packed

import crc
import parallel
import ./coder { Decoder, Dots, Encoder, OutOfBytes, Prediction }
import ./finder
import ./neighborhood { Above, Strip, is_below, rows_above, strip_at }
import ./pattern { Pattern, Side, byte_at, row_size }
import ./repeat { Place, Repeat, Step, place_count, reach }

pub table Problem | message: Str {
  not_packed      | "it isn't a packed pattern"
  damaged         | "it's damaged or incomplete"
}

const plain_magic = "DBP1"
const repeat_magic = "DBP2"
const header_size = 12
const repeat_size = 2 * place_count
const checksum_size = 4

// There's one prediction for each arrangement of a dot's neighbors.
type Predictions = [Prediction; neighborhood.count / 2]

// Packs a pattern exactly as it is. Its repeat is used only if that makes the file smaller.
pub fn pack(pattern: Pattern, is_plain: Bool = false) -> List<u8> {
  claim unpack(result) == pattern
  claim result.size < pack_with(pattern, none).size or result == pack_with(pattern, none)
  claim if is_plain { result == pack_with(pattern, none) }
  claim terminates

  if is_plain { return pack_with(pattern, none) }
  repeat = finder.find_repeat(pattern) else return pack_with(pattern, none)
  pack_smaller(pattern, repeat)
}

fn pack_smaller(pattern: Pattern, repeat: Repeat) -> List<u8> {
  claim if pack_with(pattern, repeat).size < pack_with(pattern, none).size {
    result == pack_with(pattern, repeat)
  } else {
    result == pack_with(pattern, none)
  }

  claim terminates

  (plain, repeating) =
    parallel.both_complete(() => pack_with(pattern, none), () => pack_with(pattern, repeat))
  if repeating.size < plain.size { repeating } else { plain }
}

// With no repeat, this makes a plain file.
pub fn pack_with(pattern: Pattern, repeat: Repeat?) -> List<u8> {
  claim unpack(result) == pattern
  claim uses_repeat(result) == (repeat is not none)
  claim terminates

  var file = copy (if repeat is none { plain_magic } else { repeat_magic }).bytes
  file.put_be32(u32(pattern.width))
  file.put_be32(u32(pattern.height))
  if repeat is some(used) { file.extend(encode_repeat(used)) }
  file.append(encode_dots(pattern, repeat))
  file.put_be32(crc.crc32(0, file))

  // The round trip follows from this and the claim on `unpack`.
  prove is_packing_of(file, pattern, repeat)
  file
}

// The rest of the file may be damaged or missing.
pub fn starts_as_packed(file: [u8]) -> Bool { file.starts_with(plain_magic) or uses_repeat(file) }

pub fn uses_repeat(file: [u8]) -> Bool { file.starts_with(repeat_magic) }

pub fn unpack(file: [u8]) -> Pattern fails Problem {
  claim never panics
  claim terminates
  claim every pattern: Pattern {
    every repeat: Repeat? {
      if is_packing_of(file, pattern, repeat) { succeeds and result == pattern }
    }
  }

  // A file is refused unless its checksum is right for all the rest of it.
  claim if succeeds {
    file.size >= 4 and file.be32(file.size - 4) == crc.crc32(0, file[..file.size - 4])
  }

  if not starts_as_packed(file) { fail :not_packed }
  start = header_size + if uses_repeat(file) { repeat_size } else { 0 }
  end = file.size - checksum_size
  if end < start or file.be32(end) != crc.crc32(0, file[..end]) { fail :damaged }
  width = Side.of(file.load_be32(4)) else fail :damaged
  height = Side.of(file.load_be32(8)) else fail :damaged
  repeat: Repeat? = if uses_repeat(file) { decode_repeat(file[header_size..start]) } else { none }
  decode_dots(width, height, repeat, file[start..end]) catch OutOfBytes(_) { fail :damaged }
}

fn encode_repeat(repeat: Repeat) -> [u8; repeat_size] {
  claim stands_for(result, repeat)

  var bytes = [u8(0); repeat_size]
  for i, place in repeat.places {
    bytes[2 * i] = u8(reach + place.right)
    bytes[2 * i + 1] = u8(-place.down)
  }

  bytes
}

fn decode_repeat(bytes: [u8]) -> Repeat fails Problem {
  require bytes.size == repeat_size
  claim every repeat: Repeat {
    if stands_for(bytes, repeat) { succeeds and result == repeat }
  }

  var places: [Place; place_count] = [Step { right: 0, down: -1 }; place_count]
  for i in 0..place_count {
    step = Step { right: Int(bytes[2 * i]) - reach, down: -Int(bytes[2 * i + 1]) }
    places[i] = Place.of(step) else fail :damaged
  }

  Repeat { places }
}

fn encode_dots(pattern: Pattern, repeat: Repeat?) -> List<u8> {
  claim result == dots_of(pattern, repeat).coded()

  var encoder = Encoder.new()
  var predictions: Predictions = [Prediction(); neighborhood.count / 2]
  for y in 0..pattern.height {
    invariant encoder.finished_with(dots_from(pattern, repeat, 0, y, predictions))
      == dots_of(pattern, repeat).coded()

    // Each branch gets its own copy of the loops, so that a plain file pays nothing for repeats.
    if repeat is none {
      encode_row(edit encoder, edit predictions, pattern, none, y)
    } else {
      encode_row(edit encoder, edit predictions, pattern, repeat, y)
    }
  }

  encoder.finish()
}

inline fn encode_row(
  edit encoder: Encoder,
  edit predictions: Predictions,
  pattern: Pattern,
  repeat: Repeat?,
  y: Size,
) {
  require y < pattern.height
  spec whole = (old encoder).finished_with(dots_from(pattern, repeat, 0, y, old predictions))
  claim encoder.finished_with(dots_from(pattern, repeat, 0, y + 1, predictions)) == whole

  (above, own) = (rows_above(pattern, y), pattern.row(y))
  for index in 0..row_size(pattern.width) {
    spec left = min(index * 8, pattern.width)

    invariant encoder.finished_with(dots_from(pattern, repeat, left, y, predictions)) == whole

    strip = above.strip(repeat, own, index)
    prove strip == strip_at(pattern, repeat, y, index)
    for dot in 0..min(8, pattern.width - index * 8) {
      invariant encoder.finished_with(dots_from(pattern, repeat, index * 8 + dot, y, predictions))
        == whole

      proof dots_start_with(pattern, repeat, y, index, dot, predictions)
      around = strip.around(dot)
      is_burn = around & 1 == 1
      edit prediction = predictions[around >> 1]
      encoder.put(is_burn, prediction.chance())
      prediction.learn(is_burn)
    }
  }
}

fn decode_dots(width: Side, height: Side, repeat: Repeat?, input: [u8]) -> Pattern
    fails OutOfBytes | Problem {
  claim every pattern: Pattern {
    if is_coded_as(pattern, width, height, repeat, input) { succeeds and result == pattern }
  }

  var decoder = Decoder.new(input)
  var predictions: Predictions = [Prediction(); neighborhood.count / 2]

  // These grow as dots are decoded, so a header alone takes no memory. That doesn't bound them,
  // since a few bytes can stand for billions of gaps.
  var bits = List<u8>(), row = List<u8>()
  stride = row_size(width)
  for y in 0..height {
    invariant bits.size == y * stride and row.is_empty()
    invariant every pattern: Pattern {
      if is_coded_as(pattern, width, height, repeat, input) {
        bits == pattern.bits[..y * stride]
          and decoder.holds(dots_from(pattern, repeat, 0, y, predictions))
      }
    }

    above = Above { bits, width }
    prove every pattern: Pattern {
      if is_coded_as(pattern, width, height, repeat, input) {
        is_below(pattern, y, above) and bits + pattern.row(y) == pattern.bits[..(y + 1) * stride]
      }
    } by {
      rows_follow_on(pattern, y, bits)
    }

    // As in `encode_dots`, a plain file has its own copy of the loops.
    if repeat is none {
      decode_row(edit decoder, edit predictions, none, above, edit row)
    } else {
      decode_row(edit decoder, edit predictions, repeat, above, edit row)
    }

    bits.extend(row)
    row.clear()
  }

  if not decoder.is_at_end() { fail Problem.damaged }
  Pattern.from_bits(width, height, bits)
}

inline fn decode_row(
  edit decoder: Decoder,
  edit predictions: Predictions,
  repeat: Repeat?,
  above: Above,
  edit row: List<u8>,
) fails OutOfBytes {
  require row.is_empty()
  claim if succeeds { row.size == row_size(above.width) }
  claim every pattern: Pattern {
    every y in 0..pattern.height {
      if is_below(pattern, y, above)
          and (old decoder).holds(dots_from(pattern, repeat, 0, y, old predictions)) {
        succeeds
          and row == pattern.row(y)
          and decoder.holds(dots_from(pattern, repeat, 0, y + 1, predictions))
      }
    }
  }

  width = above.width
  for index in 0..row_size(width) {
    invariant row.size == index
    invariant every pattern: Pattern {
      every y in 0..pattern.height {
        if is_below(pattern, y, above)
            and (old decoder).holds(dots_from(pattern, repeat, 0, y, old predictions)) {
          row.is_prefix_of(pattern.row(y))
            and decoder.holds(dots_from(pattern, repeat, min(index * 8, width), y, predictions))
        }
      }
    }

    strip = above.strip(repeat, row, index)
    proof neighborhood.strip_of_unfinished_row(repeat, above, row)
    row.push(decode_byte(edit decoder, edit predictions, proof_only(repeat), width, index, strip))
  }
}

inline fn decode_byte(
  edit decoder: Decoder,
  edit predictions: Predictions,
  repeat: ProofOnly<Repeat?>,
  width: Side,
  index: Size,
  blank: Strip,
) -> u8 fails OutOfBytes {
  require index < row_size(width)
  claim every pattern: Pattern {
    every y in 0..pattern.height {
      if pattern.width == width
          and blank == strip_at(pattern, repeat, y, index).before(0)
          and (old decoder).holds(dots_from(pattern, repeat, index * 8, y, old predictions)) {
        succeeds
          and result == byte_at(pattern.row(y), index)
          and decoder.holds(dots_from(pattern, repeat, min(index * 8 + 8, width), y, predictions))
      }
    }
  }

  var strip = blank
  for dot in 0..min(8, width - index * 8) {
    invariant every pattern: Pattern {
      every y in 0..pattern.height {
        if pattern.width == width
            and blank == strip_at(pattern, repeat, y, index).before(0)
            and (old decoder).holds(dots_from(pattern, repeat, index * 8, y, old predictions)) {
          strip == strip_at(pattern, repeat, y, index).before(dot)
            and decoder.holds(dots_from(pattern, repeat, index * 8 + dot, y, predictions))
        }
      }
    }

    decode_dot(edit decoder, edit predictions, edit strip, repeat, proof_only(index), dot)
  }

  proof neighborhood.finished_strip_has_byte(repeat, strip, index)
  strip.middle_byte()
}

inline fn decode_dot(
  edit decoder: Decoder,
  edit predictions: Predictions,
  edit strip: Strip,
  repeat: ProofOnly<Repeat?>,
  index: ProofOnly<Size>,
  dot: Int,
) fails OutOfBytes {
  require 0 <= dot < 8
  spec x = index * 8 + dot
  claim every pattern: Pattern {
    every y in 0..pattern.height {
      if x < pattern.width
          and old strip == strip_at(pattern, repeat, y, index).before(dot)
          and (old decoder).holds(dots_from(pattern, repeat, x, y, old predictions)) {
        succeeds
          and strip == strip_at(pattern, repeat, y, index).before(dot + 1)
          and decoder.holds(dots_from(pattern, repeat, x + 1, y, predictions))
      }
    }
  }

  proof next_dot(repeat, predictions, strip, index, dot)
  edit prediction = predictions[strip.around(dot) >> 1]
  is_burn = decoder.get(prediction.chance())
  prediction.learn(is_burn)
  strip.set(dot, is_burn)
}
