// Turns an original into a packed file that's known to keep the rules.
import parallel
import ./nudge { Passes }
import ./packed
import ./pattern { Pattern }
import ./rules { Limits }
import ./window { Job }

pub data Shrunk {
  file: List<u8>,
  pattern: Pattern,  // This is what the file unpacks to.
  lossless_size: Size,
}

// A burn in the mask protects that dot.
pub fn shrink(original: Pattern, mask: Pattern, limits: Limits, passes: Passes) -> Shrunk {
  require mask.is_same_size(original)
  claim result.lossless_size == packed.pack_with(original, none).size
  claim result.file.size <= packed.pack_with(original, none).size
  claim packed.unpack(result.file) == result.pattern
  claim rules.keeps_rules(original, result.pattern, mask, limits)

  // If nudging saves nothing, no dot moves.
  claim if result.file.size == result.lossless_size { result.pattern == original }
  claim if result.file.size == result.lossless_size {
    result.file == packed.pack_with(original, none)
  }

  // Shrinking never turns a pattern that the cloth can take into one that it can't.
  claim if rules.is_safe_for_cloth(original, limits.max_run) {
    rules.is_safe_for_cloth(result.pattern, limits.max_run)
  }

  pack_best(original, nudge.nudge(Job { original, mask, limits }, passes), mask, limits)
}

// Packs the proposed pattern if that saves anything, and otherwise the original.
fn pack_best(original: Pattern, proposed: Pattern, mask: Pattern, limits: Limits) -> Shrunk {
  (lossless, nudged) = parallel.both_complete(
    () => packed.pack_with(original, none),
    () => packed.pack_with(proposed, none),
  )
  lossless_size = lossless.size
  is_smaller = nudged.size < lossless_size
  file = if is_smaller { nudged } else { lossless }

  // Cloth can't be unburned, so the rules are checked on the very dots that the laser will get.
  pattern = packed.unpack(file) catch problem { panic("the packed file is bad: {problem.name}") }
  if pattern != (if is_smaller { proposed } else { original }) { panic("packing changed a dot") }
  if rules.broken_rule(original, pattern, mask, limits) is some(rule) {
    panic("the search broke a rule: {rule.name}")
  }

  Shrunk { file, pattern, lossless_size }
}
