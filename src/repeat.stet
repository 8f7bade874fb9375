// A repeat says where to look for earlier dots that are like the one that's being coded.
//
// It's a few places, and not a period and an angle. A screen that's slanted, or whose period isn't
// a whole number of dots, nearly repeats at many places, and between them they pin a dot down.

// A place is at most this many dots across, and this many up.
pub const reach = 64

pub const place_count = 10

// A step right and a step down, from a dot to an earlier one.
pub data Place { right: Int, down: Int } where is_place(right, down)

// The same place may come more than once.
pub data Repeat { places: [Place; place_count] }

// A place in the dot's own row is at least a byte back, so eight dots can be looked up at once.
pub fn is_place(right: Int, down: Int) -> Bool {
  -reach <= right <= reach and -reach <= down <= 0 and (down < 0 or right <= -8)
}
