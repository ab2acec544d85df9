// What the owner says about one branch.
import json { Json }
import ./compass { Direction }
import ./tag { Tag }

// These are generous for a young tree, and are as far as the page's sliders go.
pub const most_centimeters = 300
pub const most_millimeters = 100

pub type Centimeters = Int where 5 <= it <= most_centimeters
pub type Distance = Int where 0 <= it <= most_centimeters
pub type Millimeters = Int where 3 <= it <= most_millimeters

pub table Health | label: Str      | sign: Str {
  sound          | "Sound"         | "Smooth bark and plump buds."
  broken         | "Split or torn" | "Cracked by wind or fruit, or stripped of bark."
  cankered       | "Cankered"      | "Sunken, flaking patches, often in rings."
  dead           | "Dead"          | "Brittle, and brown under the bark when you scratch it."
}

// Canker or a split starts somewhere along a branch, and the wood before that is sound.
pub fn Health.is_local(self) -> Bool { self is :cankered | :broken }

pub table Slope | label: Str | degrees: Int {
  drooping      | "Drooping" | -15
  level         | "Level"    | 10
  rising        | "Rising"   | 38
  upright       | "Upright"  | 72
}

pub data Branch {
  tag: Tag,
  // How far up the trunk it starts, or how far along the branch that it grows from.
  start: Centimeters,
  direction: Direction,
  slope: Slope,
  length: Centimeters,
  thickness: Millimeters,
  health: Health = :sound,
  // How far along it its canker or split starts.
  damage_at: Distance = 0,
  // The owner wants it whatever the advice, perhaps because it holds the bird feeder.
  is_kept: Bool = false,
} where damage_at < length

pub Branch is Json

// The living wood in each centimeter of the branch. This is in proportion to its volume, and is
// only ever compared with other wood, so it needs no unit.
pub fn Branch.wood_per_centimeter(self) -> Int {
  claim result >= 0
  claim (result == 0) == (@health == :dead)

  if @health == :dead { 0 } else { @thickness * @thickness }
}

// The branch's own living wood, without what grows from it.
pub fn Branch.live_wood(self) -> Int {
  claim result >= 0
  claim (result == 0) == (@health == :dead)

  @wood_per_centimeter() * @length
}

// Canker or a split is gone once the branch ends at or before its start.
pub fn Branch.shortened(self, length: Centimeters) -> Branch {
  claim result.tag == @tag and result.length == length and result.is_kept == @is_kept
  claim (result.start, result.direction, result.slope, result.thickness)
    == (@start, @direction, @slope, @thickness)
  claim result.wood_per_centimeter() == @wood_per_centimeter()
  claim if (@health == :cankered or @health == :broken) and length <= @damage_at {
    result.health == :sound
  } else {
    result.health == @health
  }

  claim if length > @damage_at { result.damage_at == @damage_at }

  if length > @damage_at { return Branch { ..self, length } }
  Branch { ..self, length, health: if @health.is_local() { :sound } else { @health }, damage_at: 0 }
}
