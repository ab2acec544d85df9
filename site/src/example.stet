// A five-year-old apple tree with the usual troubles, for people to try the guide on.
import ./branch { Branch, Centimeters, Health, Millimeters, Slope }
import ./compass { Direction }
import ./tag { Tag }
import ./tree { Tree }

table Row | limb: tag.Place | side: tag.Place | start: Centimeters | direction: Direction
    | slope: Slope | length: Centimeters | thickness: Millimeters | health: Health {
  a  | 1 | 0 | 70  | :west       | :rising  | 150 | 34 | :sound
  a1 | 1 | 1 | 65  | :south_west | :level   | 65  | 14 | :dead
  a2 | 1 | 2 | 45  | :west       | :upright | 90  | 16 | :sound
  b  | 2 | 0 | 85  | :east       | :rising  | 155 | 34 | :sound
  b1 | 2 | 1 | 80  | :south_east | :level   | 70  | 18 | :sound
  c  | 3 | 0 | 100 | :east       | :level   | 135 | 24 | :sound
  d  | 4 | 0 | 115 | :north      | :rising  | 125 | 28 | :sound
  e  | 5 | 0 | 130 | :south_west | :rising  | 115 | 27 | :sound
  f  | 6 | 0 | 160 | :south_east | :rising  | 100 | 22 | :cankered
  g  | 7 | 0 | 185 | :north_west | :rising  | 85  | 19 | :sound
  h  | 8 | 0 | 200 | :north_west | :rising  | 70  | 16 | :sound
}

pub const apple = grow()

fn grow() -> Tree {
  var grown = Tree()
  for row in Row.all {
    branch = Branch {
      tag: Tag { limb: row.limb, side: row.side },
      start: row.start,
      direction: row.direction,
      slope: row.slope,
      length: row.length,
      thickness: row.thickness,
      health: row.health,
    }

    if not grown.put(branch) { panic("a side branch is listed after its main branch") }
  }

  grown.set_rubs(Tag { limb: 3 }, [Tag { limb: 2 }])
  grown
}
