// What a list of cuts does to a tree.
import json { Json }
import ./branch { Branch, Centimeters }
import ./tag { Tag }
import ./tree { Tree }

// Rubbing and crowding name the other branch of the pair. The owner's `own` cut is for no fault,
// and is never advised.
pub type Reason = dead | cankered | broken | rubbing(Tag) | crowding(Tag) | inward | upright | own

pub fn Reason.other(self) -> Tag? {
  claim every tag: Tag {
    (result == tag) == (self == :rubbing(tag) or self == :crowding(tag))
  }

  match self {
    :rubbing(other) | :crowding(other) => other
    else => none
  }
}

pub fn Reason.is_damage(self) -> Bool {
  claim result == (self == :dead or self == :cankered or self == :broken)

  self is :dead | :cankered | :broken
}

pub data Cut {
  tag: Tag,
  reason: Reason,
  // How much of the branch a shortening leaves, or none if it comes off whole. That's what `to`
  // means everywhere, and it's never 0.
  to: Centimeters? = none,
  // The sound side branch that an advised shortening goes back to. If there's none, it's at a bud.
  back_to: Tag? = none,
  // It stops short of the cut to sound wood, which would be too much at once.
  is_stage: Bool = false,
}

pub Cut is Json

// No advised shortening leaves less than this.
pub const least_left = 20

pub fn Cut.own(tag: Tag, to: Centimeters?) -> Cut { Cut { tag, reason: :own, to } }

// Taking a branch off leaves less than any length.
pub fn leaves_less(to: Centimeters?, than: Centimeters?) -> Bool {
  claim result == ((to else 0) < (than else 0))

  length = than else return false
  (to else return true) < length
}

pub fn Cut.is_advised_shortening(self) -> Bool { @to is not none and @reason != :own }

// Whether only damage may take this branch for the rest of the winter.
pub fn Cut.spares(self, branch: Branch) -> Bool {
  claim if @reason == :rubbing(branch.tag) or @reason == :crowding(branch.tag) { result }
  claim if @reason == :own { not result }
  claim if @reason != :own and @to is some(to) {
    if branch.tag == @tag or (branch.tag.parent() == @tag and branch.start == to) { result }
  }

  is_at_cut = branch.tag == @back_to or (branch.tag.parent() == @tag and branch.start == @to)
  @reason.other() == branch.tag or (@is_advised_shortening() and (branch.tag == @tag or is_at_cut))
}

// Whether the whole of a branch falls with this cut. A shortening takes the side branches that
// start beyond it.
pub fn Cut.takes(self, tree: Tree, tag: Tag) -> Bool {
  claim result
    == if @to is some(to) {
      any side in tree.branches {
        side.tag.parent() == @tag
          and side.start > to
          and (side.tag == tag or side.tag == tag.parent())
      }
    } else {
      @tag == tag or @tag == tag.parent() or @tag == tag.parent()?.parent()
    }

  if not @tag.carries(tag) { return false }
  to = @to else return true
  tree.branches.any(side => side.start > to and side.tag.carries(tag) and side.tag.parent() == @tag)
}

pub fn Cut.takes_or_shortens(self, tree: Tree, tag: Tag) -> Bool {
  @tag == tag or @takes(tree, tag)
}

pub fn is_gone(tree: Tree, tag: Tag, cuts: [Cut]) -> Bool {
  claim result == any cut in cuts { cut.takes(tree, tag) }

  cuts.any(cut => cut.takes(tree, tag))
}

// Whether a branch has gone or been shortened. Either ends its rubs.
pub fn is_cut(tree: Tree, tag: Tag, cuts: [Cut]) -> Bool {
  claim result == any cut in cuts { cut.tag == tag or cut.takes(tree, tag) }

  cuts.any(cut => cut.takes_or_shortens(tree, tag))
}

// Whether a fault is that of crowding a branch that one of the cuts shortens.
pub fn Reason.crowds_shortened(self, cuts: [Cut]) -> Bool {
  claim result == any cut in cuts { cut.to is not none and self == :crowding(cut.tag) }

  self is :crowding(other) and cuts.any(cut => cut.tag == other and cut.to is not none)
}

// What claims mean by a branch's length after some cuts: the least that any of them leaves.
pub spec fn shortest(branch: Branch, cuts: [Cut]) -> Int {
  claim 5 <= result <= branch.length and every cut in cuts {
    if cut.tag == branch.tag and cut.to is some(to) { result <= to }
  }

  claim result == branch.length or any cut in cuts {
    cut.tag == branch.tag and cut.to is some(to) and to == result
  }

  last = cuts.last() else return branch.length
  before = shortest(branch, cuts[..cuts.size - 1])
  if last.tag == branch.tag and last.to is some(to) { min(before, to) } else { before }
}

// How long a branch is after some cuts, if it's still standing.
pub fn length_left(branch: Branch, cuts: [Cut]) -> Centimeters {
  claim result == shortest(branch, cuts)

  var length = branch.length
  for cut in cuts {
    if cut.tag == branch.tag and cut.to is some(to) { length = min(length, to) }
  }

  length
}

// A branch as some cuts leave it, or none if it isn't standing.
pub fn branch_after(tree: Tree, tag: Tag, cuts: [Cut]) -> Branch? {
  branch = try tree.get(tag)
  if is_gone(tree, tag, cuts) { none } else { branch.shortened(length_left(branch, cuts)) }
}

// Whether some cuts leave any wood to take by shortening a branch `to` a length, or else by taking
// it off.
pub fn can_cut(tree: Tree, earlier: [Cut], tag: Tag, to: Centimeters?) -> Bool {
  leaves_less(to, branch_after(tree, tag, earlier)?.length)
}

// Whether the wood that `next` is to take is still there after the earlier cuts.
pub fn is_there(tree: Tree, earlier: [Cut], next: Cut) -> Bool {
  claim result
    == (not is_gone(tree, next.tag, earlier) and any branch in tree.branches {
      branch.tag == next.tag and (next.to else 0) < shortest(branch, earlier)
    })

  can_cut(tree, earlier, next.tag, next.to)
}

pub fn live_wood_left(tree: Tree, branch: Branch, cuts: [Cut]) -> Int {
  claim result == branch.live_wood() - lost(tree, branch, cuts)

  if is_gone(tree, branch.tag, cuts) { return 0 }
  branch.wood_per_centimeter() * length_left(branch, cuts)
}

// What claims mean by the live wood that some cuts take from one branch.
pub spec fn lost(tree: Tree, branch: Branch, cuts: [Cut]) -> Int {
  claim 0 <= result <= branch.live_wood()

  if cuts.any(cut => cut.takes(tree, branch.tag)) {
    branch.live_wood()
  } else {
    branch.wood_per_centimeter() * (branch.length - shortest(branch, cuts))
  }
}

// What claims mean by the live wood that some cuts remove. It goes over the branches and not the
// cuts, so cuts that overlap can't count any wood twice.
pub spec fn removed(tree: Tree, cuts: [Cut]) -> Int {
  tree.branches.sum(branch => lost(tree, branch, cuts))
}

// What claims mean by the live wood of one branch that the earlier cuts leave beyond `next`.
pub spec fn beyond(tree: Tree, branch: Branch, earlier: [Cut], next: Cut) -> Int {
  claim result >= 0

  standing = shortest(branch, earlier)
  if earlier.any(cut => cut.takes(tree, branch.tag)) {
    0
  } else if next.takes(tree, branch.tag) {
    branch.wood_per_centimeter() * standing
  } else if next.tag == branch.tag and next.to is some(to) and to < standing {
    branch.wood_per_centimeter() * (standing - to)
  } else {
    0
  }
}

// However often a branch is shortened, each cut adds just the wood that was still beyond it.
pub proof fn each_cut_counts_once(tree: Tree, earlier: [Cut], next: Cut) {
  claim removed(tree, earlier + [next])
    == removed(tree, earlier) + tree.branches.sum(branch => beyond(tree, branch, earlier, next))
  claim removed(tree, earlier + [next]) >= removed(tree, earlier)

  prove every branch in tree.branches {
    lost(tree, branch, earlier + [next])
      == lost(tree, branch, earlier) + beyond(tree, branch, earlier, next)
  }
}

pub spec fn whole(tree: Tree) -> Int { tree.branches.sum(branch => branch.live_wood()) }

pub fn live_wood_gone(tree: Tree, cuts: [Cut]) -> Int {
  claim result == removed(tree, cuts)
  claim 0 <= result <= whole(tree)

  tree.branches.sum(branch => branch.live_wood() - live_wood_left(tree, branch, cuts))
}

// The branches that fall whole with `next`, after the earlier cuts have been made.
pub fn falling(tree: Tree, earlier: [Cut], next: Cut) -> List<Branch> {
  tree.branches.filter(
    branch => next.takes(tree, branch.tag) and not is_gone(tree, branch.tag, earlier)
  )
}

// The branches that lose cankered wood to `next`, whatever its reason is.
pub fn canker_falling(tree: Tree, earlier: [Cut], next: Cut) -> List<Tag> {
  claim every branch in tree.branches {
    has_canker = branch.health == :cankered and branch.damage_at < shortest(branch, earlier)
    result.has(branch.tag) == (has_canker and beyond(tree, branch, earlier, next) > 0)
  }

  cankered = tree.branches.filter(branch => {
    branch.shortened(length_left(branch, earlier)).health == :cankered
      and live_wood_beyond(tree, branch, earlier, next) > 0
  })

  cankered.map(branch => branch.tag).sorted()
}

pub fn live_wood_falling(tree: Tree, earlier: [Cut], next: Cut) -> Int {
  // Each cut adds just its own wood to the total, whatever was cut before.
  claim removed(tree, earlier + [next]) == removed(tree, earlier) + result
  claim result == tree.branches.sum(branch => beyond(tree, branch, earlier, next))

  proof each_cut_counts_once(tree, earlier, next)
  tree.branches.sum(branch => live_wood_beyond(tree, branch, earlier, next))
}

fn live_wood_beyond(tree: Tree, branch: Branch, earlier: [Cut], next: Cut) -> Int {
  claim result == beyond(tree, branch, earlier, next)

  if next.takes(tree, branch.tag) { return live_wood_left(tree, branch, earlier) }
  if next.tag == branch.tag and next.to is some(to) and not is_gone(tree, branch.tag, earlier) {
    return branch.wood_per_centimeter() * max(length_left(branch, earlier) - to, 0)
  }

  0
}

// What claims mean by the branches that some cuts leave.
pub spec fn branches_after(tree: Tree, cuts: [Cut]) -> [Branch] {
  standing = tree.branches.filter(branch => not is_gone(tree, branch.tag, cuts))
  standing.map(branch => branch.shortened(length_left(branch, cuts)))
}

pub fn tree_after(tree: Tree, cuts: [Cut]) -> Tree {
  claim result.branches == branches_after(tree, cuts)
  claim whole(result) + removed(tree, cuts) == whole(tree)
  claim every one: Tag {
    every other: Tag {
      result.are_rubbing(one, other)
        == (tree.are_rubbing(one, other)
          and not is_cut(tree, one, cuts)
          and not is_cut(tree, other, cuts))
    }
  }

  var remaining = copy tree
  gone = tree.branches.map(branch => branch.tag).filter(tag => is_gone(tree, tag, cuts))
  prove every branch in tree.branches {
    gone.any(tag => tag.carries(branch.tag)) == is_gone(tree, branch.tag, cuts)
  }

  remaining.remove(gone)
  prove remaining.branches == tree.branches.filter(branch => not is_gone(tree, branch.tag, cuts))
  shortened = cuts.map(cut => cut.tag)
  prove every tag: Tag {
    remaining.has(tag) == (tree.has(tag) and not is_gone(tree, tag, cuts))
  }

  prove every tag: Tag {
    is_cut(tree, tag, cuts) == (shortened.has(tag) or is_gone(tree, tag, cuts))
  }

  remaining.shorten(shortened, branch => length_left(branch, cuts))
  remaining
}
