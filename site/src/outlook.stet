// What's left to do once this winter's cuts are made.
import ./advice { Hold, Survey }
import ./cut { Cut, is_cut, removed, whole }
import ./explanation
import ./plan { Plan, leaves_sound_wood }
import ./tag { Tag }

// One of next winter's cuts. `hold` is why it isn't made now.
pub data Chore {
  cut: Cut,
  hold: Hold,
  // The branches whose canker it would take.
  cankered: List<Tag> = [],
  // It takes off what this winter's advised shortening leaves.
  takes_the_rest: Bool = false,
}

// A fault that even next winter's cuts would leave. `hold` is why they would.
pub data Worry {
  fault: Cut,
  hold: Hold,
  // Its cure is over the limit all by itself, so waiting won't help.
  is_too_large: Bool = false,
}

// `next_winter` has the cuts that a fresh limit would allow if the tree didn't grow.
pub data Outlook { next_winter: List<Chore>, watch: List<Worry> }

spec fn Outlook.next_cuts(self) -> [Cut] { @next_winter.map(chore => chore.cut) }

pub fn after(plan: Plan) -> Outlook {
  spec left = plan.remaining()

  // Next winter's cuts are within the same limit, on the tree that this winter leaves.
  claim removed(left, result.next_cuts()) * 100 <= whole(left) * plan.limit

  // None of them is on wood that has gone, reaches a kept branch, or is for a rub that's been
  // cured.
  claim every at, it in result.next_winter { cut.is_there(left, result.next_cuts()[..at], it.cut) }

  claim every it in result.next_winter {
    every branch in left.branches {
      if branch.is_kept { not it.cut.takes_or_shortens(left, branch.tag) }
    }
  }

  // Each lists all the canker that it takes.
  claim every at, it in result.next_winter {
    it.cankered == cut.canker_falling(left, result.next_cuts()[..at], it.cut)
  }

  claim every it in result.next_winter { leaves_sound_wood(left, it.cut) }
  claim every at, it in result.next_winter {
    if it.cut.reason is :rubbing(other) {
      plan.tree.are_rubbing(it.cut.tag, other)
        and not is_cut(plan.tree, it.cut.tag, plan.cuts)
        and not is_cut(plan.tree, other, plan.cuts)
        and every earlier in 0..at { result.next_winter[earlier].cut.tag != it.cut.tag }
        and every earlier in 0..=at {
          not result.next_winter[earlier].cut.takes_or_shortens(left, other)
        }
    }
  }

  claim every at, it in result.next_winter {
    not it.cut.reason.crowds_shortened(result.next_cuts()[..at])
  }

  following = advice.advise(plan.remaining(), plan.limit)
  prove following.made_count == 0 and identical(following.tree, left)
  prove removed(left, following.cuts[..0]) == 0
  prove every next in following.cuts {
    every branch in left.branches {
      if branch.is_kept { not next.takes_or_shortens(left, branch.tag) }
    }
  }

  prove every next in following.cuts {
    if next.reason is :rubbing(other) {
      plan.tree.are_rubbing(next.tag, other)
        and not is_cut(plan.tree, next.tag, plan.cuts)
        and not is_cut(plan.tree, other, plan.cuts)
    }
  }

  (now, later) = (Survey(plan), Survey(following))
  outlook = Outlook {
    next_winter: List.filled_by(following.cuts.size, at => chore(now, following, at)),
    watch: once_each(later.open.map(fault => worry(later, fault))),
  }

  prove outlook.next_cuts() == following.cuts
  prove every at, it in outlook.next_winter { it.cut == following.cuts[at] }
  outlook
}

fn chore(now: Survey, following: Plan, at: Size) -> Chore {
  next = following.cuts[at]
  Chore {
    cut: next,
    hold: hold_on(now, next),
    cankered: cut.canker_falling(following.tree, following.cuts[..at], next),
    takes_the_rest: next.to is none and now.plan.has_advised_shortening(next.tag),
  }
}

fn worry(later: Survey, fault: Cut) -> Worry {
  hold = hold_on(later, fault)
  is_too_large = hold == :refused(:over_limit)
    and Plan(later.left, later.plan.limit).refusal(fault) == :over_limit
  Worry { fault, hold, is_too_large }
}

// Next winter's cut for some damage may not be the one that's called for now. If nothing holds it
// back, then what does is whatever holds this winter's.
fn hold_on(survey: Survey, fault: Cut) -> Hold {
  if survey.hold(fault) is some(hold) { return hold }
  cuts_now = survey.open.filter(it => it.tag == fault.tag and it.reason == fault.reason)
  cuts_now.filter_map(it => survey.hold(it)).first()
    else panic("the advice stops only when every fault is held")
}

// Lists a branch only for its worst fault, and a pair from only one side. That's the side that the
// owner isn't keeping, since there may be something to do about it.
fn once_each(worries: [Worry]) -> List<Worry> {
  var listed = List<Worry>()
  for next in worries.sorted_by(
    it => (not it.fault.reason.is_damage(), it.hold == :refused(:kept))
  ) {
    mirror = explanation.mirror(next.fault)
    if not listed.any(it => it.fault.tag == next.fault.tag or it.fault == mirror) {
      listed.push(next)
    }
  }

  listed
}
