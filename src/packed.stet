// The packed format. Its numbers are big-endian.
//
//   4 bytes   "DBP1"
//   4 bytes   the width
//   4 bytes   the height
//   the rest  the dots, row by row, each arithmetic-coded by the prediction for its neighbors
//   4 bytes   the CRC-32 of everything before it
//
// The predictions are learned as the dots go by, so the file holds no table.
import crc
import ./coder { Decoder, Encoder, OutOfBytes, Prediction }
import ./neighborhood { Strip }
import ./pattern { Pattern, Side, row_size }

pub table Problem | message: Str {
  not_packed      | "it isn't a packed pattern"
  damaged         | "it's damaged or incomplete"
}

const magic = "DBP1"
const header_size = 12
const checksum_size = 4

// There's one prediction for each arrangement of a dot's neighbors.
type Predictions = [Prediction; neighborhood.count / 2]

pub fn pack(pattern: Pattern) -> List<u8> {
  var file = copy magic.bytes
  file.put_be32(u32(pattern.width))
  file.put_be32(u32(pattern.height))
  file.append(encode_dots(pattern))
  file.put_be32(crc.crc32(0, file))
  file
}

pub fn unpack(file: [u8]) -> Pattern fails Problem {
  claim never panics

  if not file.starts_with(magic) { fail :not_packed }
  end = file.size - checksum_size
  if end < header_size or file.be32(end) != crc.crc32(0, file[..end]) { fail :damaged }
  width = Side.of(file.load_be32(4)) else fail :damaged
  height = Side.of(file.load_be32(8)) else fail :damaged
  decode_dots(width, height, file[header_size..end]) catch OutOfBytes(_) { fail :damaged }
}

fn encode_dots(pattern: Pattern) -> List<u8> {
  var encoder = Encoder.new()
  var predictions: Predictions = [Prediction(); neighborhood.count / 2]
  for y in 0..pattern.height {
    neighborhood.each_in_row(pattern, y, around => {
      is_burn = around & 1 == 1
      edit prediction = predictions[around >> 1]
      encoder.put(is_burn, prediction.chance())
      prediction.learn(is_burn)
    })
  }

  encoder.finish()
}

fn decode_dots(width: Side, height: Side, input: [u8]) -> Pattern fails OutOfBytes | Problem {
  var decoder = Decoder.new(input)
  var predictions: Predictions = [Prediction(); neighborhood.count / 2]

  // These grow as dots are decoded, so a false header runs out of input before it takes memory.
  var bits = List<u8>(), row = List<u8>()
  stride = row_size(width)
  for y in 0..height {
    two_above = bits[max(y - 2, 0) * stride..max(y - 1, 0) * stride]
    above = bits[max(y - 1, 0) * stride..]
    for index in 0..stride {
      var strip = Strip(two_above, above, row, index)
      for dot in 0..min(8, width - index * 8) {
        edit prediction = predictions[strip.around(dot) >> 1]
        is_burn = decoder.get(prediction.chance())
        prediction.learn(is_burn)
        strip.set(dot, is_burn)
      }

      row.push(strip.middle_byte())
    }

    bits.extend(row)
    row.clear()
  }

  if not decoder.is_at_end() { fail Problem.damaged }
  Pattern.from_bits(width, height, bits)
}
