// Reads and writes PBM, the one-bit format of Netpbm. A black pixel is a burn.
part proofs/pbm

import ./pattern { Pattern, Side, row_size }

pub table Problem | message: Str {
  not_pbm         | "it isn't a PBM file, which starts with P1 or P4"
  bad_size        | "its width and height have to be from 1 to 2,147,483,647"
  bad_dot         | "it has a dot that's neither 0 nor 1"
  truncated       | "it ends before its last dot"
  extra_data      | "it has more data after its last dot"
  unclear_start   | "its dots could start in two places, since its header may end in extra blanks"
}

const digits = ascii_set("0123456789")
const spaces = ascii_set(" \t\r\n\u{b}\u{c}")
const line_ends = ascii_set("\r\n")

spec fn binary_form(pattern: Pattern) -> [u8] {
  opaque

  "P4\n".bytes + decimal(pattern.width) + [' '] + decimal(pattern.height) + ['\n'] + pattern.bits
}

// Accepts both the binary form (P4) and the text form (P1).
pub fn parse(file: [u8]) -> Pattern fails Problem {
  claim never panics
  claim terminates
  claim every pattern: Pattern {
    if file == binary_form(pattern) { succeeds and result == pattern }
  }

  is_binary = file.starts_with("P4")
  if not is_binary and not file.starts_with("P1") { fail :not_pbm }
  (width, after_width) = parse_side(file[2..])
  (height, after_height) = parse_side(after_width)

  // Exactly one space ends the header, since the first dots may look like another.
  rest = skip_comment(after_height)
  separator = rest.first() else fail :truncated
  if not spaces.has(separator) { fail :bad_size }
  if is_binary { parse_binary(width, height, rest[1..]) } else { parse_text(width, height, rest) }
}

// Always writes the binary form.
pub fn format(pattern: Pattern) -> List<u8> {
  claim result == binary_form(pattern)
  claim parse(result) == pattern

  concat(["P4\n{pattern.width} {pattern.height}\n", pattern.bits])
}

fn parse_side(text: [u8]) -> (Side, [u8]) fails Problem {
  claim every side: Side {
    if starts_with_side(text, side) {
      succeeds and result.0 == side and result.1 == after_side(text, side)
    }
  }

  proof side_reads_back(text)
  rest = skip_blanks(text)
  end = rest.skip(0, digits)
  number = rest[..end].parse_digits(10) else fail :bad_size
  (Side.of(number) else fail :bad_size, rest[end..])
}

fn parse_binary(width: Side, height: Side, body: [u8]) -> Pattern fails Problem {
  claim every pattern: Pattern {
    if pattern.width == width and pattern.height == height and pattern.bits == body {
      succeeds and result == pattern
    }
  }

  size = row_size(width) * height
  if body.size < size { fail :truncated }
  if body.skip(size, spaces) < body.size { fail :extra_data }

  // If the dots would also fit after another blank, as in CR LF, a wrong guess would shift them.
  later = skip_comment(body)
  if later.size > size and spaces.has(later[0]) { fail :unclear_start }
  Pattern.from_bits(width, height, copy body[..size])
}

fn parse_text(width: Side, height: Side, body: [u8]) -> Pattern fails Problem {
  // This comes first, so that a false header can't ask for more memory than the file takes.
  if body.size < width * height { fail :truncated }

  var pattern = Pattern.blank(width, height), rest = body
  for y in 0..height {
    for x in 0..width {
      rest = skip_blanks(rest)
      dot = rest.first() else fail :truncated
      if dot is not '0' | '1' { fail :bad_dot }
      if dot == '1' { pattern.flip(x, y) }
      rest = rest[1..]
    }
  }

  if not skip_blanks(rest).is_empty() { fail :extra_data }
  pattern
}

// Skips spaces and comments.
fn skip_blanks(text: [u8]) -> [u8] {
  spec has_one_space = text.size >= 2 and text[0] is ' ' | '\n' and text[1].is_digit()
  claim if has_one_space { result == text[1..] }

  var rest = text
  loop {
    rest = rest[rest.skip(0, spaces)..]
    if not rest.starts_with("#") { return rest }
    rest = skip_comment(rest)
  }
}

// Skips to the end of the line, if the text starts with a comment.
fn skip_comment(text: [u8]) -> [u8] {
  if text.starts_with("#") { text[text.find_in_or_end(line_ends)..] } else { text }
}
