// What a tree remembers of the years that are over.
import time { Date }
import ./branch { Branch, Centimeters }
import ./tag { Tag }

// A branch that was cut, or that fell with another.
pub data Loss {
  branch: Branch,
  // How much of it a shortening left. This is none if it all went.
  left: Centimeters?,
  on: Date,
  // From this day on, its tag may be another branch's, or it may have grown again.
  year_end: Date,
}

// Whether a cut took only wood that this loss did. Two phones can record one cut on different days,
// but a cut in a later year is of new wood.
pub fn Loss.covers(self, tag: Tag, to: Centimeters?, on: Date) -> Bool {
  tag == @branch.tag and (to else 0) >= (@left else 0) and on < @year_end
}
