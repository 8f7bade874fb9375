// Tells the user what shrinking saved, and what it changed.
import ./blur
import ./packed
import ./pattern { Pattern }
import ./shrink { Shrunk }

pub fn describe(original: Pattern, mask: Pattern, shrunk: Shrunk) -> Text {
  burns = original.burn_count()
  moved = moved_burns(original, shrunk.pattern)
  drift = blur.largest_drift(original, shrunk.pattern)
  saved = shrunk.lossless_size - shrunk.file.size
  """
    pattern    {original.size_text()} dots, {burns.with_commas()} burned
    protected  {amount(mask.burn_count(), "dot")}
    moved      {amount(moved, "burn")}
    fading     changed by at most {percent_rounded_up(drift, blur.full)}
    lossless   {amount(shrunk.lossless_size, "byte")}
    packed     {amount(shrunk.file.size, "byte")}
    saved      {amount(saved, "byte")} ({percent(saved, shrunk.lossless_size)})
    repeat     {repeat_saving(shrunk)}
    """
}

fn repeat_saving(shrunk: Shrunk) -> Text {
  if not packed.uses_repeat(shrunk.file) { return "none" }
  "{amount(shrunk.plain_size - shrunk.file.size, "byte")} smaller than plain"
}

// Counts the burns that are where the original had a gap.
fn moved_burns(original: Pattern, nudged: Pattern) -> Int {
  var moved = 0
  for at, byte in nudged.bits { moved += (byte & ~original.bits[at]).count_ones() }
  moved
}

fn amount(count: Int, noun: Str) -> Text {
  "{count.with_commas()} {noun}{if count == 1 { "" } else { "s" }}"
}

fn percent(part: Int, whole: Int) -> Text { "{(100.0 * F64(part) / F64(whole)).to_fixed(1)}%" }

fn percent_rounded_up(part: Int, whole: Int) -> Text {
  percent((part * 1000).ceil_div(whole), 1000)
}
