// Writes a PNG file with a palette. The pixels aren't compressed, since a preview is small.
import crc

pub data Color { red: u8, green: u8, blue: u8 }

// Each pixel is a position in a palette, and the rows run from the top.
pub data Picture { width: Size, height: Size, pixels: List<u8> } where pixels.size == width * height

const signature: List<u8> = [0x89, 'P', 'N', 'G', '\r', '\n', 0x1a, '\n']

// The height comes after the signature, the first chunk's size and kind, and the width.
const height_offset = 20

// The most that one of DEFLATE's stored blocks can hold.
const block_size = 0xffff

pub fn encode(picture: Picture, palette: [Color; 256]) -> List<u8> {
  require picture.width > 0, picture.height > 0

  var rows = List<u8>()
  for row in picture.pixels.chunks(picture.width) {
    rows.push(0)  // The row has no filter.
    rows.extend(row)
  }

  concat([
    opening(u32(picture.width), u32(picture.height), palette),
    chunk("IDAT", zlib_stored(rows)),
    chunk("IEND", []),
  ])
}

// Returns true if a file starts as `encode` would start it, for a picture of any height.
pub fn starts_like(file: [u8], width: u32, palette: [Color; 256]) -> Bool {
  file.be32(height_offset) is some(height) and file.starts_with(opening(width, height, palette))
}

// Returns all that comes before the pixels.
fn opening(width: u32, height: u32, palette: [Color; 256]) -> List<u8> {
  // It has eight bits for a pixel, a palette, and no interlacing.
  layout: List<u8> = [8, 3, 0, 0, 0]
  header = concat([width.be_bytes(), height.be_bytes(), layout])

  var colors = List<u8>()
  for color in palette { colors.extend([color.red, color.green, color.blue]) }
  concat([signature, chunk("IHDR", header), chunk("PLTE", colors)])
}

fn chunk(kind: Str, body: [u8]) -> List<u8> {
  checksum = crc.crc32(crc.crc32(0, kind), body)
  concat([u32(body.size).be_bytes(), kind, body, checksum.be_bytes()])
}

fn zlib_stored(bytes: [u8]) -> List<u8> {
  var stream: List<u8> = [0x78, 0x01]
  for start in 0..bytes.size by block_size {
    end = min(start + block_size, bytes.size)
    stream.push(u8(end == bytes.size))
    stream.put_le16(u16(end - start))
    stream.put_le16(~u16(end - start))
    stream.extend(bytes[start..end])
  }

  stream.put_be32(adler32(bytes))
  stream
}

fn adler32(bytes: [u8]) -> u32 {
  var low = u32(1), high = u32(0)
  for byte in bytes {
    low = (low + byte) % 65_521
    high = (high + low) % 65_521
  }

  (high << 16) | low
}
