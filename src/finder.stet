// Finds a pattern's repeat, from a sample of its dots.
//
// Every place in reach is scored by how closely the dots there follow the sampled ones. The best go
// on a shortlist, from which the repeat takes one at a time, each for what it adds to those before.
// That's done twice, first by all the dots and then by specks alone, since bold shapes can fill the
// first shortlist with places of their own. These are only estimates, and the real size is measured
// afterward.
import masks
import math { pi }
import parallel
import ./neighborhood { Neighborhood, nearest }
import ./pattern { Pattern, word_at }
import ./repeat { Place, Repeat, Step, place_count, reach }

// The sample has about this many words, however large the pattern is.
const sample_size = 4096
const band_height = 16

// A repeat has to cost less than this share of what the nearest dots do. Even in a pattern with no
// repeat, the best of so many places save a percent or so.
const most_share_of_plain = 0.97

// The choice by specks has to cost less than this share of the choice by dots, to replace it.
const most_share_of_by_dots = 0.97

// What the places are scored by, and how many go on that shortlist.
table Clue | shortlist_size: Size {
  dots     | 200
  specks   | 40
}

// Some places, and what the sample costs if it's predicted from them.
data Choice { places: List<Place>, cost: F64 }

// Up to 64 dots of a row, starting at (x, y). `inside` marks those that are within the pattern.
data Word { x: Size, y: Size, dots: u64, inside: u64 }

// Returns the same answer on any number of cores.
pub fn find_repeat(pattern: Pattern) -> Repeat? {
  claim terminates

  sample = take_sample(pattern)
  plain = choose(pattern, sample, nearest)
  by_dots = choose(pattern, sample, nearest + shortlist(pattern, sample, :dots))
  speck_places = with_those_beside(shortlist(pattern, sample, :specks))
  by_specks = choose(pattern, sample, nearest + by_dots.places + speck_places)
  best = if by_specks.cost < most_share_of_by_dots * by_dots.cost { by_specks } else { by_dots }
  if best.cost >= most_share_of_plain * plain.cost { return none }

  // A place that comes again changes no prediction.
  var places = [try best.places.first(); place_count]
  for i, place in best.places { places[i] = place }
  Repeat { places }
}

fn take_sample(pattern: Pattern) -> List<Word> {
  var count = 0.0, sample = List<Word>()
  each_busy_word(pattern, _ => { count += 1.0 })

  // Steps of the golden ratio spread the sample evenly, and can't fall in with the rows' length.
  var phase = u32(0)
  each_busy_word(pattern, word => {
    phase +%= 0x9e37_79b9
    if F64(phase) * count < F64(sample_size << 32) { sample.push(word) }
  })

  sample
}

// Skips blank and solid areas, which say nothing of a repeat, and may be nearly all of a pattern.
// They're judged a band at a time, since picking words by their own dots would skew the counts.
inline fn each_busy_word(pattern: Pattern, visit: fn(Word)) {
  for top in 0..pattern.height by band_height {
    bottom = min(top + band_height, pattern.height)
    for x in 0..pattern.width by 64 {
      inside = u64.max_value() <<% max(x + 64 - pattern.width, 0)
      var in_any = u64(0), in_all = inside
      for y in top..bottom {
        dots = word_at(pattern.row(y), x)
        in_any |= dots
        in_all &= dots
      }

      if in_any == 0 or in_all == inside { continue }
      for y in top..bottom {
        visit(Word { x, y, dots: word_at(pattern.row(y), x), inside })
      }
    }
  }
}

// Returns the dots that are at a place, from each of the word's dots.
inline fn Word.seen_at(self, pattern: Pattern, place: Place) -> u64 {
  word_at(pattern.row(@y + place.down), @x + place.right) & @inside
}

// Returns the places that score the most, with the best first.
fn shortlist(pattern: Pattern, sample: [Word], clue: Clue) -> List<Place> {
  claim terminates

  scored = parallel.map(places_in_reach(pattern), place => {
    score = match clue {
      :dots => likeness(pattern, sample, place)
      :specks => shared_specks(pattern, sample, place)
    }

    (score, place)
  })

  ranked = scored.sorted_by(((score, _)) => -score)
  ranked.first_items(clue.shortlist_size).map(((_, place)) => place)
}

// The dots beside a place tell whether the shade there is the same as here, which specks don't.
fn with_those_beside(places: [Place]) -> List<Place> {
  var widened = List<Place>()
  for place in places {
    for right in place.right - 1..=place.right + 1 {
      if Place.of(Step { right, down: place.down }) is some(beside) { widened.push_unique(beside) }
    }
  }

  widened
}

fn places_in_reach(pattern: Pattern) -> List<Place> {
  var places = List<Place>()
  across = min(reach, pattern.width - 1)
  for up in 0..=min(reach, pattern.height - 1) {
    for right in -across..=across {
      if Place.of(Step { right, down: -up }) is some(place) { places.push(place) }
    }
  }

  places
}

// This is in proportion to the square of the correlation, since opposites predict each other too.
simd fn likeness(pattern: Pattern, sample: [Word], place: Place) -> F64 {
  var dots = 0, here = 0, there = 0, both = 0
  for word in sample {
    seen = word.seen_at(pattern, place)
    dots += word.inside.count_ones()
    here += word.dots.count_ones()
    there += seen.count_ones()
    both += (seen & word.dots).count_ones()
  }

  if there == 0 or there == dots { return 0.0 }
  covariance = F64(dots) * F64(both) - F64(here) * F64(there)
  covariance * covariance / (F64(there) * F64(dots - there))
}

// Says how far the specks at a place agree with the sample's, or else are their opposites.
simd fn shared_specks(pattern: Pattern, sample: [Word], place: Place) -> F64 {
  var both = 0, opposite = 0
  for word in sample {
    seen = word.seen_at(pattern, place)
    shared = specks(word.dots, word.inside) & specks(seen, word.inside)
    both += shared.count_ones()
    opposite += (shared & (word.dots ^ seen)).count_ones()
  }

  F64(both - 2 * opposite).abs()
}

// A speck is a dot that's unlike both of those beside it. The dither makes them, whereas a bold
// shape makes none, even at its edge.
inline fn specks(dots: u64, inside: u64) -> u64 {
  (dots ^ (dots >> 1)) & (dots ^ (dots <<% 1)) & (inside >> 1) & (inside <<% 1)
}

// Takes each of the candidates that's worth taking, until a repeat is full.
fn choose(pattern: Pattern, sample: [Word], candidates: [Place]) -> Choice {
  var chosen = List<Place>()
  var groups = Groups(pattern, sample)
  for _ in 0..place_count {
    place = groups.best_place(pattern, candidates) else break
    groups.split(pattern, place)
    chosen.push(place)
  }

  Choice { places: chosen, cost: groups.cost() }
}

// A word, and the neighborhood so far of the dot at each of its bits, from the lowest.
data Member { word: Word, arounds: [Neighborhood; 64] }

// The sample's dots, grouped by their neighborhoods so far. `sizes` counts how often each comes.
type Groups { members: List<Member>, sizes: List<Size> } where sizes.size <= neighborhood.count

// A neighborhood starts as the dot and the two before it.
fn Groups.new(pattern: Pattern, sample: [Word]) -> Groups {
  var members = List<Member>(), sizes: List<Size> = List.filled(8, 0)
  for word in sample {
    var arounds: [Neighborhood; 64] = [0; 64]
    for back in 0..3 {
      each_bit(word_at(pattern.row(word.y), word.x - back), bit => {
        arounds[bit] |= u16(1) << back
      })
    }

    each_bit(word.inside, bit => { sizes[arounds[bit]] += 1 })
    members.push(Member { word, arounds })
  }

  Groups { members, sizes }
}

// Adds the dot at a place to each neighborhood, as its highest bit.
fn Groups.split(edit self, pattern: Pattern, place: Place) {
  new_bit = u16(@sizes.size)
  @sizes.grow_by(new_bit, 0)
  for i in 0..@members.size {
    seen = @members[i].word.seen_at(pattern, place)
    each_bit(seen, bit => {
      edit around = @members[i].arounds[bit]
      @sizes[around] -= 1
      around |= new_bit
      @sizes[around] += 1
    })
  }
}

// Returns the first of the candidates that save the most, if any saves anything.
fn Groups.best_place(self, pattern: Pattern, candidates: [Place]) -> Place? {
  claim terminates

  savings = parallel.map(candidates, place => (@saving(pattern, place), place))
  (saving, best) = try savings.max_by(((saved, _)) => saved)
  if saving > 0.0 { best } else { none }
}

// Returns how much `split` would lower the cost.
simd fn Groups.saving(self, pattern: Pattern, place: Place) -> F64 {
  var moved: [Size; neighborhood.count] = [0; neighborhood.count]
  for i, member in @members {
    var rest = member.word.seen_at(pattern, place)
    for done in 0..64 {
      invariant every around in 0..moved.size { moved[around] <= 64 * i + done }

      if rest == 0 { break }
      moved[member.arounds[masks.first_set_bit(rest)]] += 1
      rest = masks.clear_first_set_bit(rest)
    }
  }

  var saved = 0.0
  for at in 0..@sizes.size - 1 by 2 {
    (gaps, burns) = (@sizes[at], @sizes[at + 1])
    if 0 < moved[at] + moved[at + 1] < gaps + burns {
      stayed = cost_of(gaps - moved[at], burns - moved[at + 1])
      saved += cost_of(gaps, burns) - stayed - cost_of(moved[at], moved[at + 1])
    }
  }

  saved
}

fn Groups.cost(self) -> F64 {
  var total = 0.0
  for at in 0..@sizes.size by 2 { total += cost_of(@sizes[at], @sizes[at + 1]) }
  total
}

// What it costs to code these dots by one prediction that learns as it goes, as a natural logarithm
// (the Krichevsky-Trofimov estimate). The learning isn't free, so a useless place adds to the cost.
fn cost_of(gaps: Int, burns: Int) -> F64 {
  if gaps + burns == 0 { return 0.0 }
  by_kind = (F64(gaps) + 0.5).ln_gamma() + (F64(burns) + 0.5).ln_gamma()
  F64(gaps + burns + 1).ln_gamma() + pi.ln() - by_kind
}

inline fn each_bit(bits: u64, visit: fn(Int)) {
  var rest = bits
  for _ in 0..bits.count_ones() {
    visit(masks.first_set_bit(rest))
    rest = masks.clear_first_set_bit(rest)
  }
}
