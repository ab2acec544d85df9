// Finds what's wrong with a tree. A fault is written as the cut that would cure it, so a pair that
// rubs or crowds appears twice, once for each branch.
import ./branch { Branch, Centimeters }
import ./cut { Cut, Reason, least_left }
import ./tag { Tag }
import ./tree { Tree }

// Two branches on one stem crowd each other if they start closer together than this.
table room_needed(degrees_apart: Int) -> Int {
  0    => 40
  45   => 20
  else => 0
}

pub fn find(tree: Tree) -> List<Cut> {
  tree.branches.sorted_by(branch => branch.tag).flat_map(branch => {
    reasons_to_cut(tree, branch).map(reason => cure(tree, branch, reason))
  })
}

// Canker or a split is cut out with this much sound wood to spare.
const margin = 15

// The cut goes up to this much further, if it can then end at a side branch.
const reach_for_side = 30

fn cure(tree: Tree, branch: Branch, reason: Reason) -> Cut {
  clear = branch.damage_at - margin
  if reason is not :cankered | :broken or clear < least_left {
    return Cut { tag: branch.tag, reason }
  }

  starts = sound_sides(tree, branch.tag).map(side => side.start)
  near = starts.filter(start => max(clear - reach_for_side, least_left) <= start <= clear)
  shortening(tree, branch.tag, reason, near.max() else clear)
}

pub fn shortening(tree: Tree, tag: Tag, reason: Reason, to: Centimeters) -> Cut {
  Cut {
    tag,
    reason,
    to,
    back_to: sound_sides(tree, tag).first_where(side => side.start == to)?.tag,
  }
}

fn sound_sides(tree: Tree, tag: Tag) -> List<Branch> {
  tree.growing_on(tag).filter(side => side.health == :sound)
}

// The most pressing reason comes first.
pub fn reasons_to_cut(tree: Tree, branch: Branch) -> List<Reason> {
  var reasons = List<Reason>()
  match branch.health {
    :dead => return [:dead]
    :cankered => reasons.push(:cankered)
    :broken => reasons.push(:broken)
    :sound => {}
  }

  // If a branch rubs its own shoot, the fault is the shoot's, since cutting the branch takes both.
  rubbed = tree.rubbed_by(branch.tag).filter(other => not branch.tag.carries(other))
  for other in rubbed { reasons.push(:rubbing(other)) }
  for other in tree.growing_on(branch.tag.parent()) {
    if crowds(branch, other) and not rubbed.has(other.tag) { reasons.push(:crowding(other.tag)) }
  }

  if branch.direction.degrees_from(tree.main_branch(branch.tag).direction) > 90 {
    reasons.push(:inward)
  }

  if branch.slope == :upright { reasons.push(:upright) }
  reasons
}

// A dead branch has no leaves, so it shades nothing.
fn crowds(branch: Branch, sibling: Branch) -> Bool {
  gap = (branch.start - sibling.start).abs()
  sibling.tag != branch.tag
    and sibling.health != :dead
    and gap < room_needed(branch.direction.degrees_from(sibling.direction))
}
