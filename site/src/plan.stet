// One winter's cuts. The brief's rules are claims on the type, so no advice can break them,
// however it's worked out.
import ./cut { Cut, is_cut, is_gone, live_wood_gone, removed, whole }
import ./limit { Limit, is_within, share }
import ./tree { Tree }
import ./tag { Tag }

// `tree` is as it stood before any cut. The first `made_count` cuts have been made, and the rest
// are advice. Those that were made are facts, and stay even if the limit is lowered afterward.
pub type Plan {
  pub readonly tree: Tree,
  pub readonly limit: Limit,
  pub readonly cuts: List<Cut>,
  pub readonly made_count: Size,
} where made_count <= cuts.size
  // The year's cuts are within the limit, or else the advice adds no live wood to them at all.
  claim removed(@tree, @cuts) * 100 <= whole(@tree) * @limit
    or removed(@tree, @cuts) == removed(@tree, @cuts[..@made_count])
  // Nobody is told to cut wood that isn't there, or that an earlier cut has taken.
  claim every at in @made_count..@cuts.size { cut.is_there(@tree, @cuts[..at], @cuts[at]) }
  // A branch is cut for rubbing only against one that it does rub. No earlier cut has taken or
  // shortened either of them, and this one doesn't take the other.
  claim every at in @made_count..@cuts.size {
    if @cuts[at].reason is :rubbing(other) {
      @tree.are_rubbing(@cuts[at].tag, other)
        and every earlier in 0..at { @cuts[earlier].tag != @cuts[at].tag }
        and every earlier in 0..=at { not @cuts[earlier].takes_or_shortens(@tree, other) }
    }
  }
  // No advice takes or shortens a branch that the owner wants to keep, unless it has gone already.
  claim every at in @made_count..@cuts.size {
    every branch in @tree.branches {
      if branch.is_kept and @cuts[at].takes_or_shortens(@tree, branch.tag) {
        is_gone(@tree, branch.tag, @cuts[..@made_count])
      }
    }
  }
  // Once a cut has spared a branch, only damage takes it, or anything that it grows from.
  claim every at in @made_count..@cuts.size {
    every earlier in 0..at {
      every branch in @tree.branches {
        if @cuts[earlier].spares(branch) and @cuts[at].takes_or_shortens(@tree, branch.tag) {
          @cuts[at].reason.is_damage() or is_gone(@tree, branch.tag, @cuts[..at])
        }
      }
    }
  }
  // After an advised shortening, that branch gets no second cut.
  claim every at in @made_count..@cuts.size {
    every earlier in 0..at {
      if @cuts[earlier].is_advised_shortening() { @cuts[earlier].tag != @cuts[at].tag }
    }
  }
  claim every at in @made_count..@cuts.size { leaves_sound_wood(@tree, @cuts[at]) }
  // Once a branch is shortened, by advice or by the owner, no other is cut for crowding it.
  claim every at in @made_count..@cuts.size {
    every earlier in 0..at {
      if @cuts[earlier].to is not none { @cuts[at].reason != :crowding(@cuts[earlier].tag) }
    }
  }

pub type Refusal =
  | not_there
  | not_rubbing
  | kept
  // It's a shortening that leaves under 20 cm, or leaves damage without being a stage.
  | unsound
  // The branch has had its one cut for the winter, which was a shortening.
  | second_cut
  // The branch that it crowds is shortened this winter.
  | crowds_shortened(Tag)
  | over_limit
  // It would take a branch that an earlier cut made room for.
  | spared

// A shortening leaves at least 20 cm, and either leaves no damage or says that it's a stage. This
// has its own 20, so that it checks `least_left`.
pub spec fn leaves_sound_wood(tree: Tree, next: Cut) -> Bool {
  if next.to is some(to) {
    to >= 20 and every branch in tree.branches {
      if branch.tag == next.tag { next.is_stage or branch.shortened(to).health == :sound }
    }
  } else {
    true
  }
}

// What claims mean by a cut that breaks none of the rules, when it follows `cuts`.
pub spec fn is_fair(tree: Tree, limit: Limit, cuts: [Cut], next: Cut) -> Bool {
  is_standing = cut.is_there(tree, cuts, next)
  is_affordable = removed(tree, cuts + [next]) * 100 <= whole(tree) * limit
    or removed(tree, cuts + [next]) == removed(tree, cuts)
  is_rub_real = if next.reason is :rubbing(other) {
    tree.are_rubbing(next.tag, other)
      and not is_cut(tree, next.tag, cuts)
      and not is_cut(tree, other, cuts)
      and not next.takes_or_shortens(tree, other)
  } else {
    true
  }

  leaves_kept = every branch in tree.branches {
    if branch.is_kept and next.takes_or_shortens(tree, branch.tag) {
      is_gone(tree, branch.tag, cuts)
    }
  }

  leaves_spared = next.reason.is_damage() or every earlier in cuts {
    every branch in tree.branches {
      if earlier.spares(branch) and next.takes_or_shortens(tree, branch.tag) {
        is_gone(tree, branch.tag, cuts)
      }
    }
  }

  is_first = every earlier in cuts {
    earlier.tag != next.tag or not earlier.is_advised_shortening()
  }

  is_standing
    and is_affordable
    and is_rub_real
    and leaves_kept
    and leaves_spared
    and is_first
    and not next.reason.crowds_shortened(cuts)
    and leaves_sound_wood(tree, next)
}

pub fn Plan.new(tree: Tree, limit: Limit, made: [Cut] = []) -> Plan {
  claim identical(result.tree, tree) and result.limit == limit
  claim result.cuts == made and result.made_count == made.size

  Plan { tree, limit, cuts: made, made_count: made.size }
}

pub fn Plan.made(self) -> [Cut] {
  claim result.size == @made_count and @cuts.starts_with(result)

  @cuts[..@made_count]
}

pub fn Plan.next_cut(self) -> Cut? { @cuts.get(@made_count) }

pub fn Plan.remaining(self) -> Tree {
  claim result.branches == cut.branches_after(@tree, @cuts)
  claim whole(result) + removed(@tree, @cuts) == whole(@tree)

  cut.tree_after(@tree, @cuts)
}

// The share of the live wood that the first `count` cuts take together.
pub fn Plan.share_after(self, count: Size) -> Int {
  spec wood = removed(@tree, @cuts[..count])
  claim (result <= @limit * 10) == (wood * 100 <= whole(@tree) * @limit)
  claim (result == 0) == (wood == 0)

  share(live_wood_gone(@tree, @cuts[..count]), @tree.live_wood())
}

// Says why `next` can't follow the plan's cuts, or returns none if it can.
pub fn Plan.refusal(self, next: Cut) -> Refusal? {
  claim (result is none) == is_fair(@tree, @limit, @cuts, next)

  if not cut.is_there(@tree, @cuts, next) { return :not_there }
  if next.reason is :rubbing(other) {
    is_ended = is_cut(@tree, next.tag, @cuts) or is_cut(@tree, other, @cuts)
    if is_ended or next.takes(@tree, other) or not @tree.are_rubbing(next.tag, other) {
      return :not_rubbing
    }
  }

  if @tree.branches.any(branch => branch.is_kept and @reaches(next, branch.tag)) { return :kept }

  if next.to is some(to) {
    is_cured = @tree.get(next.tag)?.shortened(to).health == :sound
    if to < cut.least_left or not (is_cured or next.is_stage) { return :unsound }
  }

  if @has_advised_shortening(next.tag) { return :second_cut }
  if next.reason is :crowding(other) and next.reason.crowds_shortened(@cuts) {
    return :crowds_shortened(other)
  }

  wood = cut.live_wood_falling(@tree, @cuts, next)
  fits = wood == 0 or is_within(live_wood_gone(@tree, @cuts) + wood, @tree.live_wood(), @limit)
  if not fits { return :over_limit }
  if @is_spared_from(next) { :spared } else { none }
}

pub fn Plan.has_advised_shortening(self, tag: Tag) -> Bool {
  @cuts.any(earlier => earlier.tag == tag and earlier.is_advised_shortening())
}

// Whether `next` would take or shorten one of the tree's branches that's still standing.
fn Plan.reaches(self, next: Cut, tag: Tag) -> Bool {
  next.takes_or_shortens(@tree, tag) and not is_gone(@tree, tag, @cuts)
}

// Whether `next` would take a branch that an earlier cut has spared, and not for damage.
pub fn Plan.is_spared_from(self, next: Cut) -> Bool {
  not next.reason.is_damage()
    and @tree.branches.any(
      branch => @reaches(next, branch.tag) and @cuts.any(earlier => earlier.spares(branch))
    )
}

// Adds a cut to the advice, or returns false if the rules refuse it.
pub fn Plan.add(edit self, next: Cut) -> Bool {
  claim result == ((old self).refusal(next) is none)
  claim @cuts == if result { old @cuts + [next] } else { old @cuts }
  claim identical(@tree, old @tree) and @limit == old @limit and @made_count == old @made_count

  if @refusal(next) is not none { return false }
  @cuts.push(next)
  true
}

// The harm that the limit is there to stop is a tree left with too little to live on.
pub proof fn enough_is_left(plan: Plan) {
  require plan.made_count == 0
  claim whole(plan.remaining()) * 100 >= whole(plan.tree) * (100 - plan.limit)

  prove removed(plan.tree, plan.cuts[..0]) == 0
}

// The harm that the rule on rubbing is there to stop is losing both branches to one rub.
pub proof fn one_rub_costs_one_branch(plan: Plan, earlier: Size, later: Size) {
  require earlier < later < plan.cuts.size and later >= plan.made_count
  claim plan.cuts[later].reason != :rubbing(plan.cuts[earlier].tag)

  // Nor is a branch that's been shortened then cut for a rub of its own.
  claim if plan.cuts[later].reason is :rubbing(_) { plan.cuts[later].tag != plan.cuts[earlier].tag }
}

// The harm in a shortening is a useless stub, or damage that the owner believes has gone.
pub proof fn no_damage_is_hidden(plan: Plan, at: Size) {
  require plan.made_count <= at < plan.cuts.size and plan.cuts[at].to is not none
  claim every branch in plan.remaining().branches {
    if branch.tag == plan.cuts[at].tag and plan.cuts[at].reason != :own {
      branch.length >= 20 and (branch.health == :sound or plan.cuts[at].is_stage)
    }
  }
}

// However little of the limit is left, it never stops dead wood from being cleared.
pub proof fn dead_wood_is_free(plan: Plan, next: Cut) {
  require every branch in plan.tree.branches {
    if next.takes_or_shortens(plan.tree, branch.tag) { branch.health == :dead }
  }

  claim plan.refusal(next) != :over_limit

  prove every branch in plan.tree.branches { cut.beyond(plan.tree, branch, plan.cuts, next) == 0 }
  prove cut.live_wood_falling(plan.tree, plan.cuts, next) == 0
}
