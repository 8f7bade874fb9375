// Draws the original on the left and the packed pattern on the right, in the colors of denim.
//
// The top pair shows the whole fading, blurred. The bottom pair is a close-up of the dots, at the
// place where the most were changed.
import parallel
import ./blur
import ./pattern { Pattern }
import ./png { Color, Picture }

const panel_width = 512
const most_overview_height = 640
const gutter = 12

// A preview is known by this width and the palette, so if either changed, `shrink` would no longer
// replace those that are already on a user's disk.
const sheet_width = 2 * panel_width + 3 * gutter

// The close-up shows this many dots, each as a square of pixels.
const zoom = 4
const close_up_width = panel_width / zoom
const close_up_height = 80

// The palette runs from unburned cloth to fully faded cloth, and its last color is the background.
const unburned: u8 = 0
const faded: u8 = 254
const background: u8 = 255
const palette = make_palette()

fn make_palette() -> [Color; 256] {
  var colors = [Color { red: 92, green: 84, blue: 76 }; 256]
  for shade in 0..=Int(faded) {
    colors[shade] = Color {
      red: u8(18 + 216 * shade / faded),
      green: u8(36 + 206 * shade / faded),
      blue: u8(84 + 166 * shade / faded),
    }
  }

  colors
}

// Returns a PNG file.
pub fn draw(original: Pattern, nudged: Pattern) -> List<u8> {
  png.encode(compose(original, nudged), palette)
}

pub fn starts_as_preview(file: [u8]) -> Bool { png.starts_like(file, u32(sheet_width), palette) }

fn compose(original: Pattern, nudged: Pattern) -> Picture {
  require nudged.is_same_size(original)

  (left, top) = most_changed_place(original, nudged)
  overviews = [overview(original), overview(nudged)]
  close_ups = [close_up(original, left, top), close_up(nudged, left, top)]

  width = sheet_width
  height = overviews[0].height + close_ups[0].height + 3 * gutter
  var sheet = Picture { width, height, pixels: List.filled(width * height, background) }
  for side in 0..2 {
    middle = gutter + side * (panel_width + gutter) + panel_width / 2
    paste(edit sheet, overviews[side], middle, gutter)
    paste(edit sheet, close_ups[side], middle, overviews[side].height + 2 * gutter)
  }

  sheet
}

fn paste(edit sheet: Picture, panel: Picture, middle: Int, top: Int) {
  for y in 0..panel.height {
    start = (top + y) * sheet.width + middle - panel.width / 2
    sheet.pixels[start..][..panel.width].copy_from(panel.pixels[y * panel.width..][..panel.width])
  }
}

// Scales the blurred view down to fit a panel, by averaging squares of dots.
fn overview(pattern: Pattern) -> Picture {
  scale = max(pattern.width.ceil_div(panel_width), pattern.height.ceil_div(most_overview_height))
  (width, height) = (pattern.width.ceil_div(scale), pattern.height.ceil_div(scale))
  rows = parallel.filled_by(height, y => overview_row(pattern, y * scale, scale))
  Picture { width, height, pixels: rows.flat_map(row => row) }
}

fn overview_row(pattern: Pattern, top: Int, scale: Int) -> List<u8> {
  row_count = min(scale, pattern.height - top)
  var by_column = List.filled(pattern.width, 0)
  for y in top..top + row_count {
    for x, darkness in blur.row(pattern, y, 0, pattern.width) { by_column[x] += darkness }
  }

  by_column.chunks(scale).map(columns => {
    u8(columns.sum() * faded / (blur.full * columns.size * row_count))
  })
}

fn close_up(pattern: Pattern, left: Int, top: Int) -> Picture {
  width = min(close_up_width, pattern.width) * zoom
  height = min(close_up_height, pattern.height) * zoom
  pixels = List.filled_by(width * height, at => {
    (x, y) = (left + at % width / zoom, top + at / width / zoom)
    if pattern.is_burned(x, y) { faded } else { unburned }
  })

  Picture { width, height, pixels }
}

// Cuts the pattern into close-ups, and returns the top left dot of the one with the most changes.
fn most_changed_place(original: Pattern, nudged: Pattern) -> (Int, Int) {
  across = original.width.ceil_div(close_up_width)
  var changes = List.filled(across * original.height.ceil_div(close_up_height), 0)
  for y in 0..original.height {
    was = original.row(y)
    for index, byte in nudged.row(y) {
      place = y / close_up_height * across + index * 8 / close_up_width
      changes[place] += (byte ^ was[index]).count_ones()
    }
  }

  // One that would hang over an edge is moved back inside.
  most = changes.find_max_by(count => count) else panic("a pattern has at least one dot")
  left = min(most % across * close_up_width, max(original.width - close_up_width, 0))
  top = min(most / across * close_up_height, max(original.height - close_up_height, 0))
  (left, top)
}
