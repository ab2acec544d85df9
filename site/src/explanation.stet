// The facts that the page gives about each cut of a plan.
import ./balance { Lean }
import ./branch { Branch }
import ./cut { Cut, Reason, is_cut, is_gone }
import ./limit { share }
import ./plan { Plan, Refusal }
import ./tag { Tag }

// What would have come of cutting the other branch of a pair.
pub data Alternative { tag: Tag, share: Int, lean: Lean, refusal: Refusal? }

// Shares are in tenths of a percent of the live wood that the tree had before any cut.
pub data Step {
  key number: Int,
  cut: Cut,
  branch: Branch,
  is_made: Bool,
  // The side branches that fall with it, and that no earlier cut has taken.
  carried: List<Tag>,
  // The branches whose canker it takes, which may include its own.
  cankered: List<Tag>,
  // The branches whose rubs with it a shortening ends, and that may touch it still.
  parted: List<Tag>,
  share: Int,
  lean_before: Lean,
  lean_after: Lean,
  alternative: Alternative?,
}

pub fn steps(plan: Plan) -> List<Step> { List.filled_by(plan.cuts.size, at => step(plan, at)) }

pub fn step(plan: Plan, at: Size) -> Step {
  next = plan.cuts[at]
  before = Plan(plan.tree, plan.limit, made: plan.cuts[..at])
  fallen = cut.falling(plan.tree, before.cuts, next).map(branch => branch.tag)
  Step {
    number: at + 1,
    cut: next,
    branch: plan.tree.get(next.tag) else panic("a branch that has been cut can't be erased"),
    is_made: at < plan.made_count,
    carried: fallen.filter(tag => tag != next.tag).sorted(),
    cankered: cut.canker_falling(plan.tree, before.cuts, next),
    parted: parted(plan, at),
    share: share_of(before, next),
    lean_before: balance.lean(plan.tree, before.cuts),
    lean_after: balance.lean(plan.tree, plan.cuts[..at + 1]),
    alternative: mirror(next).map(other => Alternative {
      tag: other.tag,
      share: share_of(before, other),
      lean: balance.lean(plan.tree, plan.cuts[..at] + [other]),
      refusal: before.refusal(other),
    }),
  }
}

fn parted(plan: Plan, at: Size) -> List<Tag> {
  (tree, tag, earlier) = (plan.tree, plan.cuts[at].tag, plan.cuts[..at])
  if is_gone(tree, tag, plan.cuts) or is_cut(tree, tag, earlier) { return [] }
  tree.rubbed_by(tag)
    .filter(other => not is_gone(tree, other, plan.cuts) and not is_cut(tree, other, earlier))
}

// What `next` would add to the plan's total. Taking one rounded total from the other makes the
// figures on the page add up, except that live wood is never shown as nothing.
pub fn share_of(plan: Plan, next: Cut) -> Int {
  whole = plan.tree.live_wood()
  gone = cut.live_wood_gone(plan.tree, plan.cuts)
  wood = cut.live_wood_falling(plan.tree, plan.cuts, next)
  max(share(gone + wood, whole) - share(gone, whole), min(wood, 1))
}

// The cut that would cure the same fault from its other side.
pub fn mirror(fault: Cut) -> Cut? {
  match fault.reason {
    :rubbing(other) => Cut { tag: other, reason: :rubbing(fault.tag) }
    :crowding(other) => Cut { tag: other, reason: :crowding(fault.tag) }
    else => none
  }
}
