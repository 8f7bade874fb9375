part of pbm

// The text starts with a side's digits, between two spaces.
spec fn starts_with_side(text: [u8], side: Side) -> Bool {
  end = 1 + decimal(side).size
  end < text.size
    and text[0] is ' ' | '\n'
    and text[1..end] == decimal(side)
    and text[end] is ' ' | '\n'
}

spec fn after_side(text: [u8], side: Side) -> [u8] {
  text[min(1 + decimal(side).size, text.size)..]
}

proof fn side_reads_back(text: [u8]) {
  claim every side: Side {
    if starts_with_side(text, side) {
      end = text[1..].skip(0, digits)
      text[1].is_digit() and end == decimal(side).size and text[1..][..end].parse_digits(10) == side
    }
  }
}
