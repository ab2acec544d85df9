// The name of a branch, which also says what it grows from. B is the second main branch, B1 is a
// side branch on B, and B1a is a shoot on B1. An owner can write these on ribbons and tie them to
// the real tree, so a branch keeps its tag for life.
import json { Json }

// Main branches and shoots are named by one letter.
pub const most_siblings = 26

pub type Place = Int where 0 <= it <= most_siblings

// A place of 0 means that the tag stops before that level.
pub data Tag { limb: Place, side: Place = 0, shoot: Place = 0 }
  where limb > 0 and (side > 0 or shoot == 0)

pub Tag is Json
pub Tag is Ordered

// Returns none for a main branch, which grows from the trunk.
pub fn Tag.parent(self) -> Tag? {
  if @shoot > 0 { return Tag { limb: @limb, side: @side } }
  if @side > 0 { Tag { limb: @limb } } else { none }
}

pub fn Tag.is_main(self) -> Bool { @side == 0 }

// Whether `other` is this branch or grows from it, directly or through another.
pub fn Tag.carries(self, other: Tag) -> Bool {
  claim result == (other == self or other.parent() == self or other.parent()?.parent() == self)

  @limb == other.limb
    and (@side == 0 or @side == other.side)
    and (@shoot == 0 or @shoot == other.shoot)
}

// Every tag that a branch growing straight from `parent` could have. None stands for the trunk.
pub fn tags_on(parent: Tag?) -> List<Tag> {
  var tags = List<Tag>()
  for place in 1..=most_siblings {
    match parent {
      none => tags.push(Tag { limb: place })
      some(on) if on.side == 0 => tags.push(Tag { ..on, side: place })
      some(on) if on.shoot == 0 => tags.push(Tag { ..on, shoot: place })
      else => {}
    }
  }

  tags
}

pub fn Tag.label(self) -> Text {
  side = if @side > 0 { "{@side}" } else { "" }
  shoot = if @shoot > 0 { letter(@shoot) } else { "" }
  letter(@limb).upper_ascii() + side + shoot
}

fn letter(place: Place) -> Text { "{Char(u8(96 + place))}" }

expect Tag { limb: 1 }.label() == "A"
expect Tag { limb: 26, side: 12, shoot: 2 }.label() == "Z12b"
expect tags_on(Tag { limb: 1, side: 1, shoot: 1 }).is_empty()

test "the tags on a branch all have it as their parent" (parent: Tag?) {
  expect tags_on(parent).all(tag => tag.parent() == parent)
}

// The owner finds a branch by its label, so two that shared one could have the wrong one cut.
test "no two tags have the same label" {
  mains = tags_on(none)
  sides = mains.flat_map(tag => tags_on(tag))
  all = mains + sides + sides.flat_map(tag => tags_on(tag))
  expect Set.of(all.map(tag => tag.label())).size == 26 + 26 * 26 + 26 * 26 * 26
}
