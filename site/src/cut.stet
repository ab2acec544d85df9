// What a list of cuts does to a tree.
import json { Json }
import ./branch { Branch }
import ./tag { Tag }
import ./tree { Tree }

// Rubbing and crowding name the other branch of the pair. The owner's `own` cut is for no fault,
// and is never advised.
pub type Reason = dead | cankered | broken | rubbing(Tag) | crowding(Tag) | inward | upright | own

pub fn Reason.other(self) -> Tag? {
  claim every tag: Tag {
    (result == tag) == (self == :rubbing(tag) or self == :crowding(tag))
  }

  match self {
    :rubbing(other) | :crowding(other) => other
    else => none
  }
}

pub fn Reason.is_damage(self) -> Bool {
  claim result == (self == :dead or self == :cankered or self == :broken)

  self is :dead | :cankered | :broken
}

pub data Cut { tag: Tag, reason: Reason }
pub Cut is Json

// A branch is gone if it was cut, or if anything that it grows from was.
pub fn is_gone(tag: Tag, cuts: [Cut]) -> Bool {
  claim result == any cut in cuts {
    cut.tag == tag or cut.tag == tag.parent() or cut.tag == tag.parent()?.parent()
  }

  cuts.any(cut => cut.tag.carries(tag))
}

// What claims mean by the live wood that some cuts remove. It goes over the branches and not the
// cuts, so cuts that overlap can't count a branch twice.
pub spec fn removed(tree: Tree, cuts: [Cut]) -> Int {
  tree.branches.sum(branch => if cuts.any(cut => cut.tag.carries(branch.tag)) {
    branch.live_wood()
  } else {
    0
  })
}

pub spec fn whole(tree: Tree) -> Int { tree.branches.sum(branch => branch.live_wood()) }

pub fn live_wood_gone(tree: Tree, cuts: [Cut]) -> Int {
  claim result == removed(tree, cuts)
  claim 0 <= result <= whole(tree)

  tree.branches.sum(branch => if is_gone(branch.tag, cuts) { branch.live_wood() } else { 0 })
}

// The branches that fall when `tag` is cut, after the earlier cuts have been made.
pub fn falling(tree: Tree, earlier: [Cut], tag: Tag) -> List<Branch> {
  tree.branches.filter(branch => tag.carries(branch.tag) and not is_gone(branch.tag, earlier))
}

pub fn live_wood_falling(tree: Tree, earlier: [Cut], next: Cut) -> Int {
  // Each cut adds just its own wood to the total, whatever was cut before.
  claim removed(tree, earlier + [next]) == removed(tree, earlier) + result

  falling(tree, earlier, next.tag).sum(branch => branch.live_wood())
}

pub fn tree_after(tree: Tree, cuts: [Cut]) -> Tree {
  claim result.branches == tree.branches.filter(branch => not is_gone(branch.tag, cuts))
  claim whole(result) + removed(tree, cuts) == whole(tree)
  claim every one: Tag {
    every other: Tag {
      result.are_rubbing(one, other)
        == (tree.are_rubbing(one, other) and not is_gone(one, cuts) and not is_gone(other, cuts))
    }
  }

  var remaining = copy tree
  remaining.remove(cuts.map(cut => cut.tag))
  remaining
}
