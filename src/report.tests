import ./samples { SmallSide, drawn, noise, plain_darkness }

test "the report, worked by hand" {
  shrunk = Shrunk {
    file: List.filled(1500, u8(0)),
    pattern: drawn(".#......#"),
    lossless_size: 2250,
    plain_size: 1500,
  }

  expect describe(drawn("#.......#"), drawn("......###"), shrunk) == """
    pattern    9 x 1 dots, 2 burned
    protected  3 dots
    moved      1 burn
    fading     changed by at most 0.8%
    lossless   2,250 bytes
    packed     1,500 bytes
    saved      750 bytes (33.3%)
    repeat     none
    """
}

test "the last line says what the repeat saved, even if that's nothing" {
  (plain_size, saving) = each((27_037, "27,033 bytes"), (5, "1 byte"), (4, "0 bytes"))
  dot = drawn("#")
  shrunk = Shrunk { file: copy "DBP2".bytes, pattern: dot, lossless_size: 4, plain_size }
  expect describe(dot, dot, shrunk).ends_with("(0.0%)\nrepeat     {saving} smaller than plain")
}

test "the fading's change isn't rounded down" {
  // The blurred view changes by 9 in 625, which is 1.44%.
  shrunk = Shrunk { file: [0], pattern: drawn(".#. .#."), lossless_size: 2, plain_size: 1 }
  expect describe(drawn("#.. ..#"), drawn("... ..."), shrunk).contains("at most 1.5%")
}

test "the report gives the least bound, in tenths, that the fading's change stays within" (
  width: SmallSide,
  height: SmallSide,
  darkness: u8,
  seed: u8,
) {
  (original, nudged) = (noise(width, height, 128, seed), noise(width, height, darkness, seed))
  var largest = 0
  for y in 0..height {
    for x in 0..width {
      largest = max(largest, (plain_darkness(nudged, x, y) - plain_darkness(original, x, y)).abs())
    }
  }

  report = describe(original, original, Shrunk {
    file: [0],
    pattern: nudged,
    lossless_size: 2,
    plain_size: 1,
  })

  figure = report.cut_text("at most ").1?.cut('%').0 else panic("the report has the fading's line")
  tenths = figure.replace(".", "").to_int() else panic("it has a number")
  expect (tenths - 1) * 625 < largest * 1000 <= tenths * 625
}
