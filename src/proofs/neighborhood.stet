// The decoder only knows the dots before the one that it's reading. That's enough for it to see
// the same neighbors that the encoder did.
part of neighborhood

// The strip that the encoder sees.
pub spec fn strip_at(pattern: Pattern, repeat: Repeat?, y: Int, index: Int) -> Strip {
  opaque

  require 0 <= y < pattern.height, 0 <= index < row_size(pattern.width)

  rows_above(pattern, y).strip(repeat, pattern.row(y), index)
}

// Leaves out one of the middle byte's dots, and all that follow it in its row.
pub spec fn Strip.before(self, dot: Int) -> Strip {
  opaque

  require 0 <= dot <= 8

  Strip { ..self, own: @own & ~(u32(0xffff) >> dot) }
}

pub spec fn Strip.with_dot(self, dot: Int, is_burn: Bool) -> Strip {
  require 0 <= dot < 8

  Strip { ..self, own: @own | (u32(is_burn) <<% (15 - dot)) }
}

pub spec fn is_below(pattern: Pattern, y: Int, above: Above) -> Bool {
  0 <= y < pattern.height and above == rows_above(pattern, y)
}

pub proof fn later_dots_predict_nothing(whole: Strip, dot: Int) {
  require 0 <= dot < 8
  claim whole.before(dot).around(dot) >> 1 == whole.around(dot) >> 1 by bits
  claim whole.before(dot).with_dot(dot, whole.around(dot) & 1 == 1) == whole.before(dot + 1) by bits
}

pub proof fn strip_of_unfinished_row(repeat: Repeat?, above: Above, row: [u8]) {
  claim every pattern: Pattern {
    every y in 0..pattern.height {
      if is_below(pattern, y, above)
          and row.size < row_size(pattern.width)
          and row.is_prefix_of(pattern.row(y)) {
        above.strip(repeat, row, row.size) == strip_at(pattern, repeat, y, row.size).before(0)
      }
    }
  }
}

pub proof fn finished_strip_has_byte(repeat: Repeat?, strip: Strip, index: Size) {
  claim every pattern: Pattern {
    every y in 0..pattern.height {
      if index < row_size(pattern.width)
          and strip
            == strip_at(pattern, repeat, y, index).before(min(8, pattern.width - index * 8)) {
        strip.middle_byte() == byte_at(pattern.row(y), index)
      }
    }
  } by {
    row_is_padded(pattern, y)
    prove strip_at(pattern, repeat, y, index).middle_byte() == byte_at(pattern.row(y), index)
    gaps_can_be_left_out(strip_at(pattern, repeat, y, index), min(8, pattern.width - index * 8))
  }
}

proof fn gaps_can_be_left_out(whole: Strip, dot: Int) {
  require 0 < dot <= 8, dot == 8 or whole.middle_byte() & (u8(0xff) >> dot) == 0
  claim whole.before(dot).middle_byte() == whole.middle_byte() by bits
}
