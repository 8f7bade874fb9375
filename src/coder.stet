// A binary arithmetic coder, and the adaptive predictions that drive it.
//
// Both sides keep an interval of 32-bit numbers, `low..=high`. Each dot splits it by the chance of
// a burn, and a burn takes the lower part. Once the two ends agree on their top byte, that byte is
// written and shifted out, so there's never a carry. The last four bytes are `low`.
part proofs/coder

// The chance of a burn, in 65,536ths. Either kind of dot can be coded at any chance.
pub type Chance = u16

pub type OutOfBytes {}

// For claims: some dots in order, each with the chance that it's coded at.
pub spec type Dots = end | dot(is_burn: Bool, chance: Chance, later: Dots)

// The bytes that stand for some dots. An Encoder writes them, and a Decoder reads the dots back.
pub spec fn Dots.coded(self) -> [u8] { coded_from(Interval {}, self) }

// After this many dots, a prediction starts to forget, so that it follows the local shade.
const memory = 127

// How far a prediction moves toward each dot, in 65,536ths, by how many it has seen.
const rates: List<u32> = List.filled_by(memory + 1, seen => u32(2 * 65_536 / (2 * seen + 3)))

// A running estimate of the chance of a burn. It keeps 32 bits so that small steps aren't lost.
pub type Prediction { fine_chance: u32, seen: u8 where it <= memory }

pub fn Prediction.new() -> Prediction { Prediction { fine_chance: 1 << 31, seen: 0 } }

pub fn Prediction.chance(self) -> Chance { u16(@fine_chance >> 16) }

pub inline fn Prediction.learn(edit self, is_burn: Bool) {
  target = Int(is_burn) * 0xffff_ffff
  @fine_chance = u32(@fine_chance + (((target - @fine_chance) * rates[@seen]) >> 16))
  @seen = min(@seen + 1, memory)
}

type Interval { low: u32 = 0, high: u32 = 0xffff_ffff }

// Returns the last number of the part that stands for a burn.
inline fn Interval.split(self, chance: Chance) -> u32 {
  claim if @low < @high { @low <= result < @high }

  @low + u32((u64(@high - @low) * chance) >> 16)
}

// Masks choose the part, since a branch on the dot would often be mispredicted.
inline fn Interval.narrow(edit self, split: u32, is_burn: Bool) {
  claim @low == if is_burn { old @low } else { split + 1 } by bits
  claim @high == if is_burn { split } else { old @high } by bits

  if_burn = u32(0) -% u32(is_burn)
  @high = (split & if_burn) | (@high & ~if_burn)
  @low = (@low & if_burn) | ((split + 1) & ~if_burn)
}

inline fn Interval.has_settled_byte(self) -> Bool { (@low ^ @high) >> 24 == 0 }

inline fn Interval.shift(edit self) {
  @low = @low <<% 8
  @high = (@high <<% 8) | 0xff
}

pub type Encoder { interval: Interval, output: List<u8> }
  claim @interval.is_open()

// What the encoder would have written in all, if it were given these dots too and then finished.
pub spec fn Encoder.finished_with(self, later: Dots) -> [u8] {
  opaque

  @output + coded_from(@interval, later)
}

pub fn Encoder.new() -> Encoder {
  claim every dots: Dots { result.finished_with(dots) == dots.coded() }

  Encoder { interval: Interval {}, output: [] }
}

pub inline fn Encoder.put(edit self, is_burn: Bool, chance: Chance) {
  claim every later: Dots {
    @finished_with(later) == (old self).finished_with(:dot(is_burn, chance, later))
  }

  spec narrowed = @interval.narrowed(is_burn, chance)
  @interval.narrow(@interval.split(chance), is_burn)
  while @interval.has_settled_byte() {
    invariant @interval.low <= @interval.high and @interval.settled() == narrowed.settled()
    invariant @output + @interval.settled_bytes() == old @output + narrowed.settled_bytes()
    decreases @interval.settled_bytes().size

    @output.push(u8(@interval.low >> 24))
    @interval.shift()
  }
}

pub fn Encoder.finish(take self) -> List<u8> {
  claim result == (old self).finished_with(:end)

  @output.put_be32(@interval.low)
  @output
}

// `code` holds the four bytes of input that line up with the interval.
pub type Decoder { interval: Interval, code: u32, rest: [u8] }
  // Whatever the input is, there's room for both a burn and a gap.
  claim @interval.low < @interval.high

// The input that's left stands for just these dots.
pub spec fn Decoder.holds(self, dots: Dots) -> Bool {
  opaque

  unread(@code, @rest) == coded_from(@interval, dots)
}

pub fn Decoder.new(input: [u8]) -> Decoder fails OutOfBytes {
  claim every dots: Dots {
    if input == dots.coded() { succeeds and result.holds(dots) }
  }

  code = input.be32(0) else fail OutOfBytes {}
  Decoder { interval: Interval {}, code, rest: input[4..] }
}

pub inline fn Decoder.get(edit self, chance: Chance) -> Bool fails OutOfBytes {
  claim every was_burn: Bool {
    every later: Dots {
      if (old self).holds(:dot(was_burn, chance, later)) {
        succeeds and result == was_burn and @holds(later)
      }
    }
  }

  split = @interval.split(chance)
  is_burn = @code <= split
  spec narrowed = @interval.narrowed(is_burn, chance)
  proof code_picks_dot(self, chance)
  var interval = @interval
  interval.narrow(split, is_burn)
  while interval.has_settled_byte() {
    invariant interval.low <= interval.high and interval.settled() == narrowed.settled()

    spec used = narrowed.settled_bytes().size - interval.settled_bytes().size

    invariant 0 <= used <= old @rest.size
    invariant unread(@code, @rest) == unread(old @code, old @rest)[used..]

    byte = @rest.first() else fail OutOfBytes {}
    proof shifting_reads_a_byte(@code, @rest)
    @rest = @rest[1..]
    @code = (@code <<% 8) | byte
    interval.shift()
  }

  @interval = interval
  is_burn
}

// After the last dot, a decoder has read just what the encoder wrote.
pub fn Decoder.is_at_end(self) -> Bool {
  claim if @holds(:end) { result }

  @rest.is_empty()
}
