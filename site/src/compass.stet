// The eight ways that a branch can point.

// `eastward` and `northward` are the parts of a step that way, in thousandths.
pub table Direction | label: Str   | short: Str | eastward: Int | northward: Int {
  north             | "north"      | "N"        | 0             | 1000
  north_east        | "north-east" | "NE"       | 707           | 707
  east              | "east"       | "E"        | 1000          | 0
  south_east        | "south-east" | "SE"       | 707           | -707
  south             | "south"      | "S"        | 0             | -1000
  south_west        | "south-west" | "SW"       | -707          | -707
  west              | "west"       | "W"        | -1000         | 0
  north_west        | "north-west" | "NW"       | -707          | 707
}

// Clockwise from north.
pub fn Direction.degrees(self) -> Int { Int(self) * 45 }

// The smaller angle between two directions, from 0 to 180.
pub fn Direction.degrees_from(self, other: Direction) -> Int {
  apart = (@degrees() - other.degrees()).abs()
  min(apart, 360 - apart)
}

pub fn nearest(degrees: Int) -> Direction { Direction.all[(degrees + 22).floor_mod(360) / 45] }

expect Direction.north.degrees_from(:north_west) == 45
expect Direction.east.degrees_from(:west) == 180

expect [-23, -22, 22, 23, 180, 359].map(nearest)
  == [:north_west, :north, :north, :north_east, :south, :north]
