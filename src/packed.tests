import ./samples { SmallSide, drawn, noise, pattern_by }

// Makes a file whose checksum is right, whatever else is wrong with it.
fn forged(width: u32, height: u32, dots: [u8]) -> List<u8> {
  var file = concat(["DBP1", width.be_bytes(), height.be_bytes(), dots])
  file.put_be32(crc.crc32(0, file))
  file
}

test "the format, worked by hand" {
  // Each dot has new neighbors, so its chance is even, and it takes one bit: 0 for a burn.
  expect pack(drawn("##. #..")) == forged(3, 2, [0b001011_00, 0, 0, 0])
}

test "unpacking undoes packing" (width: SmallSide, height: SmallSide, darkness: u8, seed: Int) {
  pattern = noise(width, height, darkness, seed)
  expect unpack(pack(pattern)) == pattern
}

test "a regular pattern packs to almost nothing" {
  period = each(1, 2, 3)
  stripes = pattern_by(200, 200, (x, y) => (x + y) % period == 0)
  expect pack(stripes).size < 60
  expect unpack(pack(stripes)) == stripes
}

test "a file with any bit flipped, or cut short anywhere, is refused" {
  file = pack(noise(12, 9, 100, 1))
  for at in 0..file.size {
    problem = if at < 4 { Problem.not_packed } else { :damaged }
    expect refusal(file[..at]) == problem
    for bit in 0..8 {
      var damaged = copy file
      damaged[at] ^= u8(1) << bit
      expect refusal(damaged) == problem
    }
  }
}

test "a file with anything after it is refused" {
  file = pack(noise(12, 9, 100, 1))
  expect unpack(concat([file, each([0], file)])) fails :damaged
}

fn refusal(file: [u8]) -> Problem? {
  _ = unpack(file) catch problem { return problem }
  none
}

test "a header that doesn't fit the dots is refused" {
  expect unpack(forged(each(0, 0x7fff_ffff, 0x8000_0000), 1, [1, 2, 3, 4])) fails :damaged
  expect unpack(forged(1, each(0, 0x7fff_ffff, 0x8000_0000), [1, 2, 3, 4])) fails :damaged
  expect unpack(forged(1, 1, [1, 2, 3, 4, 5])) fails :damaged
  expect unpack(forged(1, 1, [])) fails :damaged
}

test "forged dots don't crash the decoder" (width: SmallSide, height: SmallSide, dots: List<u8>) {
  expect refusal(forged(u32(width), u32(height), dots)) != :not_packed
}
