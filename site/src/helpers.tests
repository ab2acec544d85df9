// Short ways to describe a tree in a test.
import time { Date }
import ./branch { Branch, Centimeters, Distance, Health, Slope }
import ./compass { Direction }
import ./cut { Cut }
import ./tag { Tag }
import ./tree { Tree }

pub const a = Tag { limb: 1 }
pub const a1 = Tag { limb: 1, side: 1 }
pub const a1a = Tag { limb: 1, side: 1, shoot: 1 }
pub const a2 = Tag { limb: 1, side: 2 }
pub const b = Tag { limb: 2 }
pub const b1 = Tag { limb: 2, side: 1 }
pub const c = Tag { limb: 3 }
pub const c1 = Tag { limb: 3, side: 1 }
pub const d = Tag { limb: 4 }
pub const e = Tag { limb: 5 }
pub const f = Tag { limb: 6 }

pub const pruning_day = Date.of(2027, 1, 9) else panic("that's a date")

// Each of these is 10 mm thick, so its wood is 100 times its length.
pub fn stick(
  tag: Tag,
  direction: Direction,
  length: Centimeters,
  health: Health = :sound,
  start: Centimeters = 100,
  slope: Slope = :rising,
  is_kept: Bool = false,
  damage_at: Distance = 0,
) -> Branch {
  Branch { tag, start, direction, slope, length, thickness: 10, health, damage_at, is_kept }
}

// Takes off a whole branch for a split.
pub fn broken(tag: Tag) -> Cut { Cut { tag, reason: :broken } }

// The owner's own shortening.
pub fn own(tag: Tag, to: Centimeters) -> Cut { Cut { tag, reason: :own, to } }

pub fn tree_of(branches: [Branch], rubs: [(Tag, Tag)] = []) -> Tree {
  var tree = Tree()
  for branch in branches { expect tree.put(branch) }
  for (one, other) in rubs { tree.set_rubs(one, tree.rubbed_by(one) + [other]) }
  tree
}

// Four equal main branches that point four ways, so that the tree starts out balanced.
pub fn with_frame(more: [Branch], rubs: [(Tag, Tag)] = []) -> Tree {
  frame = [stick(a, :north, 200), stick(b, :east, 200), stick(c, :south, 200), stick(d, :west, 200)]
  tree_of(frame + more, rubs: rubs)
}

// A generated tree. It draws on few tags, so that branches often grow from and rub each other.
pub data Sketch { branches: [Branch; 10], is_there: [Bool; 10], rubs: List<(Slot, Slot)> }

pub type Slot = Int where 0 <= it < 10

pub const sketch_tags = [a, a1, a1a, a2, b, b1, c, d, e, f]

pub fn Sketch.tree(self) -> Tree {
  tags = sketch_tags
  var tree = Tree()
  for slot, tag in tags {
    drawn = @branches[slot]

    // Half of all generated branches would be kept, and three quarters damaged.
    is_kept = drawn.is_kept and drawn.length % 4 == 0
    health = if drawn.thickness % 2 == 0 { drawn.health } else { :sound }
    if @is_there[slot] or tag.is_main() { _ = tree.put(Branch { ..drawn, tag, health, is_kept }) }
  }

  for (one, other) in @rubs {
    tree.set_rubs(tags[one], tree.rubbed_by(tags[one]) + [tags[other]])
  }

  tree
}
