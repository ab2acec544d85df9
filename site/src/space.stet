// Points in the garden, and where they fall in the picture.
import ./compass { Direction }

// In centimeters from the foot of the trunk.
pub data Spot { east: F64 = 0.0, north: F64 = 0.0, up: F64 = 0.0 }
pub Spot is vector

// In the picture's units, with y pointing down.
pub data Point { x: F64 = 0.0, y: F64 = 0.0 }
pub Point is vector

pub const width = 640.0
pub const height = 600.0
pub const foot = Point { x: 320.0, y: 520.0 }

// The eye is a little above the tree, so that what's further away is drawn higher up.
pub const tilt = 0.2

// A step of one centimeter, at a bearing from north and an angle above the level.
pub fn heading(bearing: F64, rise: F64) -> Spot {
  (around, above) = (bearing.to_radians(), rise.to_radians())
  Spot { east: around.sin() * above.cos(), north: around.cos() * above.cos(), up: above.sin() }
}

pub fn level(direction: Direction) -> Spot { heading(F64(direction.degrees()), 0.0) }

pub fn Spot.length(self) -> F64 { @east.hypot(@north).hypot(@up) }

pub fn Point.length(self) -> F64 { @x.hypot(@y) }

pub fn Point.unit(self) -> Point {
  if @length() == 0.0 { Point { y: -1.0 } } else { self / @length() }
}

pub fn Point.turned(self, degrees: F64) -> Point {
  (sin, cos) = (degrees.to_radians().sin(), degrees.to_radians().cos())
  Point { x: @x * cos - @y * sin, y: @x * sin + @y * cos }
}

// As it's written in an SVG path.
pub fn Point.pair(self) -> Text { "{@x.to_fixed(1)} {@y.to_fixed(1)}" }

// The viewer stands at `bearing` from the trunk, and faces it.
pub data Camera { bearing: Int, scale: F64 }

// How far behind the trunk a spot is.
pub fn Camera.depth(self, spot: Spot) -> F64 {
  toward_viewer = heading(F64(@bearing), 0.0)
  -(spot.east * toward_viewer.east + spot.north * toward_viewer.north)
}

pub fn Camera.see(self, spot: Spot) -> Point {
  right = heading(F64(@bearing - 90), 0.0)
  across = spot.east * right.east + spot.north * right.north
  foot + Point { x: across, y: -spot.up - @depth(spot) * tilt } * @scale
}

test "from the south, east is on the right, and from the west, north is on the left" {
  expect Camera { bearing: 180, scale: 2.0 }.see(Spot { east: 50.0, up: 10.0 }).pair()
    == "420.0 500.0"
  expect Camera { bearing: 270, scale: 2.0 }.see(Spot { north: 50.0 }).pair() == "220.0 520.0"
  expect Camera { bearing: 180, scale: 2.0 }.depth(Spot { north: 50.0 }) > 0.0
}
