// Turns an original into a packed file that's known to keep the rules.
import parallel
import ./finder
import ./nudge { Passes }
import ./packed
import ./pattern { Pattern }
import ./repeat { Repeat }
import ./rules { Limits }
import ./window { Job }

pub data Shrunk {
  file: List<u8>,
  pattern: Pattern,  // This is what the file unpacks to.
  lossless_size: Size,
  plain_size: Size,  // This is the size that `is_plain` would have given.
}

// The best file of one kind, either plain or with a repeat.
data Candidate {
  file: List<u8>,
  nudged: Pattern?,  // This is none if the file holds the original.
  lossless_size: Size,
}

// A burn in the mask protects that dot. With `is_plain`, no repeat is looked for.
pub fn shrink(
  original: Pattern,
  mask: Pattern,
  limits: Limits,
  passes: Passes,
  is_plain: Bool = false,
) -> Shrunk {
  require mask.is_same_size(original)
  claim if packed.pack(original, is_plain) returns lossless {
    result.lossless_size == lossless.size and result.file.size <= lossless.size
  }

  claim packed.unpack(result.file) == result.pattern
  claim rules.keeps_rules(original, result.pattern, mask, limits)

  // If nudging saves nothing, no dot moves.
  claim if result.file.size == result.lossless_size { result.pattern == original }
  claim if packed.pack(original, is_plain) returns lossless {
    if result.file.size == lossless.size { result.file == lossless }
  }

  // Shrinking never turns a pattern that the cloth can take into one that it can't.
  claim if rules.is_safe_for_cloth(original, limits.max_run) {
    rules.is_safe_for_cloth(result.pattern, limits.max_run)
  }

  // There's just one plain file for these inputs, and no result is larger.
  claim result.plain_size == plain_file(original, mask, limits, passes).size
  claim result.file.size <= result.plain_size
  claim if is_plain { not packed.uses_repeat(result.file) }
  claim packed.uses_repeat(result.file) or result.file == plain_file(original, mask, limits, passes)

  // A repeat that's only as small as that is used only to keep every dot in its place.
  claim if packed.uses_repeat(result.file) and result.file.size == result.plain_size {
    result.pattern == original and result.plain_size < packed.pack(original, true).size
  }

  var best = propose(original, mask, limits, passes, none)
  plain_size = best.file.size
  var lossless_size = best.lossless_size
  if not is_plain and finder.find_repeat(original) is some(repeat) {
    repeating = propose(original, mask, limits, passes, repeat)
    lossless_size = min(lossless_size, repeating.lossless_size)
    if repeating.beats(best) { best = repeating }
  }

  pattern = checked_dots(best, original, mask, limits)
  Shrunk { file: best.file, pattern, lossless_size, plain_size }
}

// For claims: the file that `shrink` makes with `is_plain`.
pub fn plain_file(original: Pattern, mask: Pattern, limits: Limits, passes: Passes) -> List<u8> {
  propose(original, mask, limits, passes, none).file
}

fn propose(
  original: Pattern,
  mask: Pattern,
  limits: Limits,
  passes: Passes,
  repeat: Repeat?,
) -> Candidate {
  claim result.lossless_size == packed.pack_with(original, repeat).size
  claim packed.uses_repeat(result.file) == (repeat is not none)
  claim if result.nudged is none {
    result.file == packed.pack_with(original, repeat)
  } else {
    result.file.size < result.lossless_size
  }

  pack_best(original, nudge.nudge(Job { original, mask, limits, repeat }, passes), repeat)
}

// Packs the proposed pattern if that saves anything, and otherwise the original.
fn pack_best(original: Pattern, take proposed: Pattern, repeat: Repeat?) -> Candidate {
  (lossless, nudged) = parallel.both_complete(
    () => packed.pack_with(original, repeat),
    () => packed.pack_with(proposed, repeat),
  )
  lossless_size = lossless.size
  if nudged.size < lossless_size {
    Candidate { file: nudged, nudged: proposed, lossless_size }
  } else {
    Candidate { file: lossless, nudged: none, lossless_size }
  }
}

// The smaller file wins, and between two of one size, one with no dot moved.
fn Candidate.beats(self, other: Candidate) -> Bool {
  (@file.size, @nudged is not none) < (other.file.size, other.nudged is not none)
}

// Cloth can't be unburned, so the rules are checked on the very dots that the laser will get.
fn checked_dots(chosen: Candidate, original: Pattern, mask: Pattern, limits: Limits) -> Pattern {
  claim result == packed.unpack(chosen.file) and result == (chosen.nudged else original)
  claim rules.keeps_rules(original, result, mask, limits)

  pattern = packed.unpack(chosen.file) catch problem {
    panic("the packed file is bad: {problem.name}")
  }

  if pattern != (chosen.nudged else original) { panic("packing changed a dot") }
  if rules.broken_rule(original, pattern, mask, limits) is some(rule) {
    panic("the search broke a rule: {rule.name}")
  }

  pattern
}
