// Where things are in the picture. The origin is in the middle of the snow's front edge, with the
// sky above it and the tunnel below.
import ../rules/word { Place, word_size }

pub const horizon = -78.0
pub const depth = 205.0
pub const tile_y = 98.0

const spacing = 94.0
const least_width = 530.0
const least_height = 530.0

// `scale` is how many pixels there are to one unit of the picture.
pub data Stage { scale: F64, width: F64, height: F64 }

// The lemmings and the owl always fit, and a wider or taller canvas shows more snow or sky.
pub fn Stage.fitting(pixels_wide: F64, pixels_high: F64) -> Stage {
  scale = min(pixels_wide / least_width, pixels_high / least_height)
  Stage { scale, width: pixels_wide / scale, height: pixels_high / scale }
}

pub fn Stage.left(self) -> F64 { -@width / 2.0 }

pub fn Stage.top(self) -> F64 { depth - @height }

pub fn place_x(place: Place) -> F64 { F64(place - word_size / 2) * spacing }

// The lemming at a point, which is in pixels from the top left corner of the canvas.
pub fn Stage.place_at(self, x: F64, y: F64) -> Place? {
  if y / @scale + @top() < 0.0 { return none }
  column = ((x / @scale + @left() - place_x(0)) / spacing).round()
  Place.of(try column.to_int())
}

// Where something that began at `start`, a fraction of the way across, has drifted to. It leaves
// on the left, and comes back on the right once it's out of sight.
pub fn Stage.drifted(self, start: F64, distance: F64) -> F64 {
  span = @width + 120.0
  (fraction(start - distance / span) - 0.5) * span
}

pub fn fraction(x: F64) -> F64 { x - x.floor() }

// A number from 0 to 1 that looks random, and is always the same for the same two arguments.
pub fn scatter(item: Int, channel: Int) -> F64 {
  fraction((F64(item) * 12.9898 + F64(channel) * 78.233).sin() * 43758.5453)
}
