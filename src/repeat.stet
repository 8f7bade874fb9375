// A repeat says where to look for earlier dots that are like the one that's being coded.
//
// It's a few places, and not a period and an angle. A screen that's slanted, or whose period isn't
// a whole number of dots, nearly repeats at many places, and between them they pin a dot down.

// A place is at most this many dots across, and this many up.
pub const reach = 64

pub const place_count = 10

// The way from one dot to another.
pub data Step { right: Int, down: Int }

// Returns how far a step goes, in cells that are laid out in rows of `stride`.
pub inline fn Step.in_cells(self, stride: Int) -> Int { @down * stride + @right }

// A step to an earlier dot that's in reach. One in the dot's own row is at least a byte back, so
// eight dots can be looked up at once.
pub type Place = Step
  where -reach <= it.right <= reach and -reach <= it.down <= 0 and (it.down < 0 or it.right <= -8)

// The same place may come more than once.
pub data Repeat { places: [Place; place_count] }
