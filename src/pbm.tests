import ./samples { SmallSide, drawn, noise }

test "the text form, with comments" {
  expect parse("P1 # a comment\n3 2# another\n1 0 1\n# a third\n010\n") == drawn("#.# .#.")
}

test "the binary form, whose dots may look like spaces or comments" {
  expect parse("P4\n8 2\n #") == drawn("..#..... ..#...##")
  expect parse("P4\n# a comment\n8 1\n#\n") == drawn("..#...##")
  expect format(drawn("..#..... ..#...##")) == "P4\n8 2\n #".bytes
}

test "what's written reads back" (width: SmallSide, height: SmallSide, seed: Int) {
  pattern = noise(width, height, 128, seed)
  expect parse(format(pattern)) == pattern
}

test "the text form gives the dots that it spells" (
  width: SmallSide,
  height: SmallSide,
  seed: Int,
) {
  pattern = noise(width, height, 128, seed)
  between = each("", " ", "\r\n", "# 1 0\n")
  var text = "P1 {width} {height}\n"
  for y in 0..height {
    for x in 0..width { text.add("{Int(pattern.is_burned(x, y))}{between}") }
  }

  expect parse(text) == pattern
}

test "bad files are refused" {
  expect parse(each("", "P", "P5 1 1 255 a")) fails :not_pbm
  expect parse(
    "P4 1 {each("", "0", "-1", "1x", "2147483648", "99999999999999999999")} a"
  ) fails :bad_size
  expect parse("P1 2 1 1 2") fails :bad_dot
}

test "a file has to have just the dots that its header gives" {
  expect parse(each("P4 9 1", "P4 9 1 a", "P1 2 1 1   ")) fails :truncated
  expect parse("P{each(1, 4)} 2147483647 2147483647 0") fails :truncated
  expect parse(each("P4 8 1 ab", "P4 8 1 a\n# a comment", "P1 1 1 1 0")) fails :extra_data
}

test "a binary header that ends in CR LF doesn't shift the dots" {
  // The last byte of dots looks like a space, so it could pass for white space after them.
  expect parse(concat(["P4\r\n8 3\r\n", [0xff, 0x81, 0x20]])) fails :unclear_start
}

type Blank = space | tab | line_feed | carriage_return | comment

fn spelled(blanks: [Blank]) -> Text {
  blanks.map(blank => [" ", "\t", "\n", "\r", "#\n"][Int(blank)]).join("")
}

// Most of these bytes of dots look like blanks.
type Lookalike = Int where 0 <= it < 6
const lookalikes = " \t\n\r#U"

test "whatever blanks surround a binary file's dots, it's read exactly or refused" (
  separator: Blank,
  more_blanks: List<Blank>,
  rows: (Lookalike, Lookalike, Lookalike),
  trailer: List<Blank>,
) {
  dots: List<u8> = [lookalikes[rows.0], lookalikes[rows.1], lookalikes[rows.2]]
  file = concat(["P4 8 3", spelled([separator]), spelled(more_blanks), dots, spelled(trailer)])
  pattern = parse(file) catch _ {
    // A well-formed file has to be read, and so does one whose dots plainly start at once.
    is_plain = trailer.is_empty() or (dots[0] == 'U' and not trailer.has(:comment))
    expect not (more_blanks.is_empty() and is_plain)
    return
  }

  expect pattern == Pattern.from_bits(8, 3, dots)
}
