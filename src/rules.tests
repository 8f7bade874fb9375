import ./samples { drawn }

const loose = Limits { tile: 99, max_run: 99, tolerance: 100 }

fn verdict(original: Str, nudged: Str, limits: Limits) -> Rule? {
  was = drawn(original)
  broken_rule(was, drawn(nudged), Pattern.blank(was.width, was.height), limits)
}

test "a pattern can't change its size" {
  expect verdict("#. ..", each("#.", "#.. ..."), loose) == :same_size
}

test "a burn may move inside its tile, and not out of it" {
  limits = Limits { ..loose, tile: 2 }
  expect verdict(".#. ... ...", "... #.. ...", limits) is none
  expect verdict(".#. ... ...", "..# ... ...", limits) == :tile_counts
  expect verdict(".#. ... ...", "... ... .#.", limits) == :tile_counts

  // The tiles at the right and the bottom are cut short.
  expect verdict("... ... ..#", "... ... ...", limits) == :tile_counts
}

test "a new run may reach the limit, and not pass it" {
  (original, nudged) = each(("##.#", "###."), ("# . # #", ". # # #"), ("#.#. ...#", "###. ...."))
  expect verdict(original, nudged, Limits { ..loose, max_run: 3 }) is none
  expect verdict(original, nudged, Limits { ..loose, max_run: 2 }) == :run_limit
}

test "a run that was already too long may stay or shrink, and not grow or slide" {
  limits = Limits { ..loose, max_run: 2 }
  expect verdict("####..#", each("####..#", "###..##"), limits) is none
  expect verdict("####..#", each("#####..", ".####.#"), limits) == :run_limit
}

test "a protected dot can neither gain nor lose a burn" {
  (original, nudged) = (drawn("#.."), drawn(".#."))
  expect broken_rule(original, nudged, drawn("..#"), loose) is none
  expect broken_rule(original, nudged, drawn(each("#..", ".#.")), loose) == :protection
}

test "the blurred view may change by the tolerance, and no more" {
  // A burn that moves out of sight takes 25 of 625 with it, which is 4%.
  expect verdict("#.....", ".....#", Limits { ..loose, tolerance: 4 }) is none
  expect verdict("#.....", ".....#", Limits { ..loose, tolerance: 3 }) == :fading
}
