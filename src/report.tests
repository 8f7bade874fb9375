import ./samples { drawn }

test "the report, worked by hand" {
  shrunk = Shrunk {
    file: List.filled(1500, u8(0)),
    pattern: drawn(".#......#"),
    lossless_size: 2250,
  }

  expect describe(drawn("#.......#"), drawn("......###"), shrunk) == """
    pattern    9 x 1 dots, 2 burned
    protected  3 dots
    moved      1 burn
    fading     changed by at most 0.8%
    lossless   2,250 bytes
    packed     1,500 bytes
    saved      750 bytes (33.3%)
    """
}

test "the fading's change isn't rounded down" {
  // The blurred view changes by 9 in 625, which is 1.44%.
  shrunk = Shrunk { file: [0], pattern: drawn(".#. .#."), lossless_size: 2 }
  expect describe(drawn("#.. ..#"), drawn("... ..."), shrunk).contains("at most 1.5%")
}
