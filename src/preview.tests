import ./samples { drawn, pattern_by }

test "the original is on the left, and the result is on the right" {
  sheet = compose(drawn("#."), drawn(".#"))
  row = sheet.pixels[(1 + 2 * gutter) * sheet.width..][..sheet.width]
  expect row.filter(pixel => pixel != background)
    == [faded, unburned, unburned, faded].flat_map(pixel => List.filled(zoom, pixel))
}

test "a large pattern is scaled down to fit, and keeps its shades" {
  thirds = pattern_by(1025, 30, (x, y) => x < 300 or (x < 600 and (x + y) % 2 == 0))
  picture = overview(thirds)
  expect picture.width == 342 and picture.height == 10
  row = picture.pixels[5 * 342..]
  expect row[50] == faded and row[150] is 126 | 127 and row[341] == unburned
}

test "a pattern of any shape fits on the sheet" {
  (width, height) = each((1, 1), (512, 1), (513, 3), (1, 640), (3, 1300))
  solid = pattern_by(width, height, (_, _) => true)
  expect compose(solid, solid).height <= 996
}

test "the close-up goes to the changes, and stays inside the pattern" {
  blank = Pattern.blank(300, 200)
  (x, y, expected) = each((5, 5, (0, 0)), (130, 90, (128, 80)), (299, 199, (172, 120)))
  var changed = copy blank
  changed.flip(x, y)
  expect most_changed_place(blank, changed) == expected
}
