// Why decoding undoes encoding: whatever dots follow, the next four bytes lie inside the interval.
// So they're in the part that the encoder chose, and the decoder chooses the same one.
part of coder

// The bytes that are still to be written, for these dots from this interval.
spec fn coded_from(interval: Interval, dots: Dots) -> [u8] {
  claim result.size >= 4

  :dot(is_burn, chance, later) = dots else return four_bytes(interval.low)
  narrowed = interval.narrowed(is_burn, chance)
  narrowed.settled_bytes() + coded_from(narrowed.settled(), later)
}

spec fn Interval.is_open(self) -> Bool { @low < @high }

spec fn Interval.narrowed(self, is_burn: Bool, chance: Chance) -> Interval {
  claim if @is_open() { @low <= result.low <= result.high <= @high }

  if not @is_open() { return self }
  split = @split(chance)
  if is_burn {
    Interval { low: @low, high: split }
  } else {
    Interval { low: split + 1, high: @high }
  }
}

spec fn Interval.can_shift(self) -> Bool { @low <= @high and @has_settled_byte() }

spec fn Interval.shifted(self) -> Interval {
  claim if @can_shift() { Int(result.high) - result.low > Int(@high) - @low } by bits

  Interval { low: @low <<% 8, high: (@high <<% 8) | 0xff }
}

// The interval once all its settled bytes are shifted out.
spec fn Interval.settled(self) -> Interval {
  decreases (1 << 32) + Int(@low) - @high
  claim if @low <= @high { result.is_open() }

  if @can_shift() { @shifted().settled() } else { self }
}

spec fn Interval.settled_bytes(self) -> [u8] {
  decreases (1 << 32) + Int(@low) - @high

  if @can_shift() { [u8(@low >> 24)] + @shifted().settled_bytes() } else { [] }
}

spec fn four_bytes(number: u32) -> [u8] {
  [u8.wrap(number >> 24), u8.wrap(number >> 16), u8.wrap(number >> 8), u8.wrap(number)]
}

spec fn unread(code: u32, rest: [u8]) -> [u8] { four_bytes(code) + rest }

// The number in the first four bytes is in the interval.
spec fn Interval.covers(self, bytes: [u8]) -> Bool {
  bytes.size >= 4 and @low <= number_of(bytes[0], bytes[1], bytes[2], bytes[3]) <= @high
}

spec fn number_of(a: u8, b: u8, c: u8, d: u8) -> Int { ((Int(a) * 256 + b) * 256 + c) * 256 + d }

proof fn interval_covers_its_bytes(interval: Interval, dots: Dots) {
  require interval.is_open()
  claim interval.covers(coded_from(interval, dots))

  if dots is :dot(is_burn, chance, later) {
    narrowed = interval.narrowed(is_burn, chance)
    interval_covers_its_bytes(narrowed.settled(), later)
    settling_keeps_cover(narrowed, coded_from(narrowed.settled(), later))
  }
}

proof fn settling_keeps_cover(interval: Interval, later: [u8]) {
  require interval.settled().covers(later)
  decreases (1 << 32) + Int(interval.low) - interval.high
  claim interval.covers(interval.settled_bytes() + later)

  if interval.can_shift() { settling_keeps_cover(interval.shifted(), later) }
}

proof fn code_picks_dot(decoder: Decoder, chance: Chance) {
  claim every is_burn: Bool {
    every later: Dots {
      if decoder.holds(:dot(is_burn, chance, later)) {
        is_burn == (decoder.code <= decoder.interval.split(chance))
      }
    }
  } by {
    narrowed = decoder.interval.narrowed(is_burn, chance)
    interval_covers_its_bytes(narrowed.settled(), later)
    settling_keeps_cover(narrowed, coded_from(narrowed.settled(), later))
  }
}

proof fn shifting_reads_a_byte(code: u32, rest: [u8]) {
  require rest.size > 0
  claim unread((code <<% 8) | rest[0], rest[1..]) == unread(code, rest)[1..]
}
