// What a tree remembers of the years that are over.
import time { Date }
import ./branch { Branch, Centimeters }
import ./tag { Tag }

// A branch that was cut, or that fell with another.
pub data Loss {
  branch: Branch,
  // How much of it a shortening left. This is none if it all went.
  left: Centimeters?,
  on: Date,
  // From this day on, its tag may be another branch's, or it may have grown again.
  year_end: Date,
}

// Whether a cut took only wood that one of some losses did. Two phones can record one cut on
// different days, but once its year has ended on either, a later cut is of new wood.
pub fn is_among(losses: [Loss], tag: Tag, to: Centimeters?, on: Date) -> Bool {
  of_tag = losses.filter(loss => loss.branch.tag == tag)
  of_tag.any(loss => {
    (loss.left else 0) <= (to else 0)
      and on < loss.year_end
      and not of_tag.any(other => loss.on < other.year_end <= on)
  })
}
