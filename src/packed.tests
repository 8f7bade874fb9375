import ./samples { SmallSide, any_repeat, drawn, noise, pattern_by, repeat_at, tiled }

// Makes a file whose checksum is right, whatever else is wrong with it.
fn forged(width: u32, height: u32, dots: [u8], magic: Str = "DBP1") -> List<u8> {
  var file = concat([magic, width.be_bytes(), height.be_bytes(), dots])
  file.put_be32(crc.crc32(0, file))
  file
}

test "the format, worked by hand" {
  // Each dot has new neighbors, so its chance is even, and it takes one bit: 0 for a burn.
  expect pack(drawn("##. #..")) == forged(3, 2, [0b001011_00, 0, 0, 0])
}

test "unpacking undoes packing" (width: SmallSide, height: SmallSide, darkness: u8, seed: Int) {
  pattern = noise(width, height, darkness, seed)
  expect unpack(pack(pattern)) == pattern
}

test "a regular pattern packs to almost nothing" {
  period = each(1, 2, 3)
  stripes = pattern_by(200, 200, (x, y) => (x + y) % period == 0)
  expect pack(stripes).size < 60
  expect unpack(pack(stripes)) == stripes
}

test "a file with any bit flipped, or cut short anywhere, is refused" {
  file = pack_with(noise(12, 9, 100, 1), each(none, some(any_repeat(1))))
  for at in 0..file.size {
    problem = if at < 4 { Problem.not_packed } else { :damaged }
    expect refusal(file[..at]) == problem
    for bit in 0..8 {
      var damaged = copy file
      damaged[at] ^= u8(1) << bit
      expect refusal(damaged) == problem
    }
  }
}

test "a file with anything after it is refused" {
  file = pack_with(noise(12, 9, 100, 1), each(none, some(any_repeat(1))))
  expect unpack(concat([file, each([0], file)])) fails :damaged
}

fn refusal(file: [u8]) -> Problem? {
  _ = unpack(file) catch problem { return problem }
  none
}

test "a header that doesn't fit the dots is refused" {
  expect unpack(forged(each(0, 0x7fff_ffff, 0x8000_0000), 1, [1, 2, 3, 4])) fails :damaged
  expect unpack(forged(1, each(0, 0x7fff_ffff, 0x8000_0000), [1, 2, 3, 4])) fails :damaged
  expect unpack(forged(1, 1, [1, 2, 3, 4, 5])) fails :damaged
  expect unpack(forged(1, 1, [])) fails :damaged
}

test "forged dots don't crash the decoder" (width: SmallSide, height: SmallSide, dots: List<u8>) {
  expect refusal(forged(u32(width), u32(height), dots)) != :not_packed
}

test "the format with a repeat, worked by hand" {
  repeat = repeat_at([(-64, 0), (64, -64), (0, -1)])
  places = concat([[0, 0, 128, 64], "\x40\x01".repeat(8)])

  // As in a plain file, each of these dots has new neighbors.
  expect pack_with(drawn("## .#"), repeat)
    == forged(2, 2, concat([places, [0b0010_0000, 0, 0, 0]]), "DBP2")
}

test "unpacking undoes packing, with any repeat" (
  width: u8,
  height: SmallSide,
  darkness: u8,
  seed: Int,
) {
  pattern = noise(Int(width) / 2 + 1, height, darkness, seed)
  expect unpack(pack_with(pattern, any_repeat(seed))) == pattern
}

test "with its repeat, a tiled pattern costs little more than one tile" {
  pattern = tiled(256, 256, 64, 64)
  file = pack_with(pattern, repeat_at([(-64, 0), (0, -64)]))
  expect file.size < 2 * 64 * 64 / 8
  expect unpack(file) == pattern
}

test "a place that's out of reach, or that a decoder doesn't have yet, is refused" {
  (at, place) = (each(0, 18), each([u8(129), 1], [64, 65], [64, 0], [57, 0], [65, 0], [255, 255]))
  var rest = concat(["\x38\x00".repeat(10), [0, 0, 0, 0]])
  expect unpack(forged(1, 1, rest, "DBP2")) == drawn("#")
  rest[at..at + 2].copy_from(place)
  expect unpack(forged(1, 1, rest, "DBP2")) fails :damaged
}

test "a file that ends within its repeat or its first code is refused" {
  expect unpack(forged(1, 1, List.filled(each(0..24), u8(1)), "DBP2")) fails :damaged
}

test "forged dots don't crash the decoder, with any repeat" (
  width: SmallSide,
  height: SmallSide,
  seed: Int,
  dots: List<u8>,
) {
  rest = concat([encode_repeat(any_repeat(seed)), dots])
  expect refusal(forged(u32(width), u32(height), rest, "DBP2")) != :not_packed
}

test "a repeat is used only if the file is smaller for it" {
  // As the row grows, the repeat comes to pay for its 20 bytes, and at one width it just ties.
  var savings = Set<Int>()
  for width in 100..400 by 4 {
    pattern = tiled(width, 1, 61, 1)
    (plain, repeating) = (pack_with(pattern, none), pack_with(pattern, finder.find_repeat(pattern)))
    if uses_repeat(repeating) { savings.add((plain.size - repeating.size).sign()) }
    expect pack(pattern) == if repeating.size < plain.size { repeating } else { plain }
    expect pack(pattern, is_plain: true) == plain
  }

  expect savings == Set.of([-1, 0, 1])
}
