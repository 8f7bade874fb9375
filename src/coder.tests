fn encoded(dots: [(Bool, Chance)]) -> List<u8> {
  var encoder = Encoder.new()
  for (is_burn, chance) in dots { encoder.put(is_burn, chance) }
  encoder.finish()
}

fn decodes_to(bytes: [u8], dots: [(Bool, Chance)]) -> Bool {
  var decoder = Decoder.new(bytes)
  for (is_burn, chance) in dots {
    if decoder.get(chance) != is_burn { return false }
  }

  decoder.is_at_end()
}

test "at even chances, each dot takes one bit" {
  dots = "#.#..#.#####....".bytes.map(dot => (dot == '#', u16(0x8000)))
  expect encoded(dots) == [0b01011010, 0b00001111, 0, 0, 0, 0]
}

test "decoding undoes encoding" (dots: List<(Bool, Chance)>) {
  expect decodes_to(encoded(dots), dots)
}

test "even the worst predictions decode" {
  dots = List.filled(200, (each(false, true), u16(each(0, 0xffff))))
  expect decodes_to(encoded(dots), dots)
}

test "input that's cut short is noticed" (dots: List<(Bool, Chance)>) {
  bytes = encoded(dots)
  expect decodes_to(bytes[..bytes.size - 1], dots) fails OutOfBytes {}
}

test "a prediction settles near the share of burns, and forgets an old one" {
  var prediction = Prediction()
  for i in 0..1000 { prediction.learn(i % 4 == 0) }
  expect 16_000 < prediction.chance() < 16_800
  for _ in 0..2000 { prediction.learn(false) }
  expect prediction.chance() == 0
  for _ in 0..2000 { prediction.learn(true) }
  expect prediction.chance() == 0xffff
}
