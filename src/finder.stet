// Finds a pattern's repeat, from a sample of its dots.
//
// Every place in reach is scored by how closely the dots there follow the sampled ones. The best go
// on a shortlist, from which the repeat takes one at a time, each for what it adds to those before.
// These are only estimates, and the real size is measured afterward.
import masks
import math { pi }
import parallel
import ./neighborhood
import ./pattern { Pattern, word_at }
import ./repeat { Place, Repeat, is_place, place_count, reach }

// The sample has about this many words, however large the pattern is.
const sample_size = 4096
const band_height = 16
const shortlist_size = 200

// A repeat has to cost less than this share of what the nearest dots do. Even in a pattern with no
// repeat, the best of so many places save a percent or so.
const most_cost = 0.97

// Up to 64 dots of a row, starting at (x, y). `inside` marks those that are within the pattern.
data Word { x: Int, y: Int, dots: u64, inside: u64 }

// Returns the same answer on any number of cores.
pub fn find_repeat(pattern: Pattern) -> Repeat? {
  sample = take_sample(pattern)
  nearest = neighborhood.places[3..].map(((right, down)) => Place { right, down })
  (_, near_cost) = choose(pattern, sample, nearest)
  (chosen, cost) = choose(pattern, sample, nearest + shortlist(pattern, sample))
  if cost >= most_cost * near_cost { return none }

  // A place that comes again changes no prediction.
  var places = [try chosen.first(); place_count]
  for i, place in chosen { places[i] = place }
  Repeat { places }
}

fn take_sample(pattern: Pattern) -> List<Word> {
  var count = 0, sample = List<Word>()
  each_busy_word(pattern, _ => { count += 1 })

  // Steps of the golden ratio spread the sample evenly, and can't fall in with the rows' length.
  var phase = u32(0)
  each_busy_word(pattern, word => {
    phase +%= 0x9e37_79b9
    if F64(phase) * F64(count) < F64(sample_size << 32) { sample.push(word) }
  })

  sample
}

// Skips blank and solid areas, which say nothing of a repeat, and may be nearly all of a pattern.
// They're judged a band at a time, since picking words by their own dots would skew the counts.
inline fn each_busy_word(pattern: Pattern, visit: fn(Word)) {
  for top in 0..pattern.height by band_height {
    bottom = min(top + band_height, pattern.height)
    for x in 0..pattern.width by 64 {
      inside = u64.max_value() <<% max(x + 64 - pattern.width, 0)
      var in_any = u64(0), in_all = inside
      for y in top..bottom {
        dots = word_at(pattern.row(y), x)
        in_any |= dots
        in_all &= dots
      }

      if in_any == 0 or in_all == inside { continue }
      for y in top..bottom {
        visit(Word { x, y, dots: word_at(pattern.row(y), x), inside })
      }
    }
  }
}

// Returns the dots that are at a place, from each of the word's dots.
inline fn Word.seen_at(self, pattern: Pattern, place: Place) -> u64 {
  word_at(pattern.row(@y + place.down), @x + place.right) & @inside
}

fn shortlist(pattern: Pattern, sample: [Word]) -> List<Place> {
  var places = List<Place>()
  across = min(reach, pattern.width - 1)
  for up in 0..=min(reach, pattern.height - 1) {
    for right in -across..=across {
      if is_place(right, -up) { places.push(Place { right, down: -up }) }
    }
  }

  scored = parallel.map(places, place => (likeness(pattern, sample, place), place))
  scored.sorted_by(((score, _)) => -score).first_items(shortlist_size).map(((_, place)) => place)
}

// This is in proportion to the square of the correlation, since opposites predict each other too.
simd fn likeness(pattern: Pattern, sample: [Word], place: Place) -> F64 {
  var dots = 0, here = 0, there = 0, both = 0
  for word in sample {
    seen = word.seen_at(pattern, place)
    dots += word.inside.count_ones()
    here += word.dots.count_ones()
    there += seen.count_ones()
    both += (seen & word.dots).count_ones()
  }

  if there == 0 or there == dots { return 0.0 }
  F64(dots * both - here * there).powi(2) / F64(there * (dots - there))
}

// Returns the places that it's worth taking from the candidates, and what the sample then costs.
fn choose(pattern: Pattern, sample: [Word], candidates: [Place]) -> (List<Place>, F64) {
  var chosen = List<Place>()
  var groups = Groups(pattern, sample)
  while chosen.size < place_count {
    savings = parallel.map(candidates, place => groups.saving(pattern, sample, place))
    best = savings.find_max_by(saving => saving) else break
    if savings[best] <= 0.0 { break }
    groups.split(pattern, sample, candidates[best])
    chosen.push(candidates[best])
  }

  (chosen, groups.cost())
}

// The sample's dots, grouped by their neighborhoods so far. Each word has one for each of its bits,
// from the lowest, and `sizes` counts how often each neighborhood comes.
type Groups { by_word: List<[u16; 64]>, sizes: List<Int> }

// A neighborhood starts as the dot and the two before it.
fn Groups.new(pattern: Pattern, sample: [Word]) -> Groups {
  var groups = Groups { by_word: List.filled(sample.size, [u16(0); 64]), sizes: List.filled(8, 0) }
  for i, word in sample {
    for back in 0..3 {
      each_bit(word_at(pattern.row(word.y), word.x - back), bit => {
        groups.by_word[i][bit] |= u16(1) << back
      })
    }

    each_bit(word.inside, bit => { groups.sizes[groups.by_word[i][bit]] += 1 })
  }

  groups
}

// Adds the dot at a place to each neighborhood, as its highest bit.
fn Groups.split(edit self, pattern: Pattern, sample: [Word], place: Place) {
  new_bit = u16(@sizes.size)
  @sizes.grow_by(new_bit, 0)
  for i, word in sample {
    each_bit(word.seen_at(pattern, place), bit => {
      edit around = @by_word[i][bit]
      @sizes[around] -= 1
      around |= new_bit
      @sizes[around] += 1
    })
  }
}

// Returns how much `split` would lower the cost.
simd fn Groups.saving(self, pattern: Pattern, sample: [Word], place: Place) -> F64 {
  var moved = List.filled(@sizes.size, 0)
  for i, word in sample {
    arounds = @by_word[i][..]
    each_bit(word.seen_at(pattern, place), bit => { moved[arounds[bit]] += 1 })
  }

  var saved = 0.0
  for at in 0..@sizes.size by 2 {
    (gaps, burns) = (@sizes[at], @sizes[at + 1])
    if 0 < moved[at] + moved[at + 1] < gaps + burns {
      stayed = cost_of(gaps - moved[at], burns - moved[at + 1])
      saved += cost_of(gaps, burns) - stayed - cost_of(moved[at], moved[at + 1])
    }
  }

  saved
}

fn Groups.cost(self) -> F64 {
  var total = 0.0
  for at in 0..@sizes.size by 2 { total += cost_of(@sizes[at], @sizes[at + 1]) }
  total
}

// What it costs to code these dots by one prediction that learns as it goes, as a natural logarithm
// (the Krichevsky-Trofimov estimate). The learning isn't free, so a useless place adds to the cost.
fn cost_of(gaps: Int, burns: Int) -> F64 {
  if gaps + burns == 0 { return 0.0 }
  by_kind = (F64(gaps) + 0.5).ln_gamma() + (F64(burns) + 0.5).ln_gamma()
  F64(gaps + burns + 1).ln_gamma() + pi.ln() - by_kind
}

inline fn each_bit(bits: u64, visit: fn(Int)) {
  var rest = bits
  for _ in 0..bits.count_ones() {
    visit(masks.first_set_bit(rest))
    rest = masks.clear_first_set_bit(rest)
  }
}
