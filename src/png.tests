import codec

test "checksums match published ones" {
  expect adler32("Wikipedia") == 0x11e6_0398
  expect codec.hex(chunk("IEND", [])) == "0000000049454e44ae426082"
}

test "a small picture, worked by hand" {
  palette = [Color { red: 0xaa, green: 0xbb, blue: 0xcc }; 256]
  file = codec.hex(encode(Picture { width: 1, height: 2, pixels: [5, 6] }, palette))
  expect file.starts_with("89504e470d0a1a0a" + "0000000d49484452" + "00000001000000020803000000")
  expect file.contains("00000300504c5445" + "aabbcc".repeat(256))
  expect file.contains("0000000f49444154" + "7801010400fbff" + "00050006" + "0019000c")
}

test "only the last stored block is marked as the last" {
  stream = zlib_stored(List.filled(block_size + 1, u8(7)))
  expect stream[2..7] == [0, 0xff, 0xff, 0, 0]
  expect stream[7 + block_size..][..6] == [1, 1, 0, 0xfe, 0xff, 7]
  expect zlib_stored(List.filled(block_size, u8(7)))[2] == 1
}
