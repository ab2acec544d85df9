// What a tree remembers of the years that are over, for going_back.stet to hold copies to.
import json { Json }
import time { Date }
import ./branch { Branch, Centimeters }

// A branch that was cut, or that fell with another.
pub data Loss {
  branch: Branch,
  // How much of it a shortening left, or none if it all went.
  to: Centimeters?,
  on: Date,
  // From this day on, its tag may be another branch's, or it may have grown again.
  year_end: Date,
}

// Saved gardens and copies already have this field under its old name.
pub Loss is Json { to as "left" }
