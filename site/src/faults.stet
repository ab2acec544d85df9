// Finds what's wrong with a tree. A fault is written as the cut that would cure it, so a pair that
// rubs or crowds appears twice, once for each branch.
import ./branch { Branch }
import ./cut { Cut, Reason }
import ./tree { Tree }

// Two branches on one stem crowd each other if they start closer together than this.
table room_needed(degrees_apart: Int) -> Int {
  0    => 40
  45   => 20
  else => 0
}

pub fn find(tree: Tree) -> List<Cut> {
  tree.branches.sorted_by(branch => branch.tag).flat_map(branch => {
    reasons_to_cut(tree, branch).map(reason => Cut { tag: branch.tag, reason })
  })
}

// The most pressing reason comes first.
pub fn reasons_to_cut(tree: Tree, branch: Branch) -> List<Reason> {
  var reasons = List<Reason>()
  match branch.health {
    :dead => return [:dead]
    :cankered => reasons.push(:cankered)
    :broken => reasons.push(:broken)
    :sound => {}
  }

  // If a branch rubs its own shoot, the fault is the shoot's, since cutting the branch takes both.
  rubbed = tree.rubbed_by(branch.tag).filter(other => not branch.tag.carries(other))
  for other in rubbed { reasons.push(:rubbing(other)) }
  for other in tree.growing_on(branch.tag.parent()) {
    if crowds(branch, other) and not rubbed.has(other.tag) { reasons.push(:crowding(other.tag)) }
  }

  if branch.direction.degrees_from(tree.main_branch(branch.tag).direction) > 90 {
    reasons.push(:inward)
  }

  if branch.slope == :upright { reasons.push(:upright) }
  reasons
}

// A dead branch has no leaves, so it shades nothing.
fn crowds(branch: Branch, sibling: Branch) -> Bool {
  gap = (branch.start - sibling.start).abs()
  sibling.tag != branch.tag
    and sibling.health != :dead
    and gap < room_needed(branch.direction.degrees_from(sibling.direction))
}
