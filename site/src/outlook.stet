// What's left to do once this winter's cuts are made.
import ./advice { Hold, Survey }
import ./cut { Cut, is_cut, removed, whole }
import ./explanation
import ./plan { Plan, leaves_sound_wood }
import ./tag { Tag }

pub type Delay =
  | held(Hold)
  // It's over the limit all by itself, so waiting won't help.
  | too_large

// For one of next winter's cuts, `cankered` has the branches whose canker it would take.
pub data Leftover { fault: Cut, delay: Delay, cankered: List<Tag> = [] }

// `next_winter` has the cuts that a fresh limit would allow if the tree didn't grow, each with why
// it isn't made now. `watch` has the faults that even those would leave, and why they would.
pub data Outlook { next_winter: List<Leftover>, watch: List<Leftover> }

spec fn Outlook.next_cuts(self) -> [Cut] { @next_winter.map(leftover => leftover.fault) }

pub fn after(plan: Plan) -> Outlook {
  spec left = plan.remaining()

  // Next winter's cuts are within the same limit, on the tree that this winter leaves.
  claim removed(left, result.next_cuts()) * 100 <= whole(left) * plan.limit

  // None of them is on wood that has gone, reaches a kept branch, or is for a rub that's been
  // cured.
  claim every at, it in result.next_winter {
    cut.is_there(left, result.next_cuts()[..at], it.fault)
  }

  claim every it in result.next_winter {
    every branch in left.branches {
      if branch.is_kept { not it.fault.takes_or_shortens(left, branch.tag) }
    }
  }

  // Each lists all the canker that it takes.
  claim every at, it in result.next_winter {
    it.cankered == cut.canker_falling(left, result.next_cuts()[..at], it.fault)
  }

  claim every it in result.next_winter { leaves_sound_wood(left, it.fault) }
  claim every at, it in result.next_winter {
    if it.fault.reason is :rubbing(other) {
      plan.tree.are_rubbing(it.fault.tag, other)
        and not is_cut(plan.tree, it.fault.tag, plan.cuts)
        and not is_cut(plan.tree, other, plan.cuts)
        and every earlier in 0..at { result.next_winter[earlier].fault.tag != it.fault.tag }
        and every earlier in 0..=at {
          not result.next_winter[earlier].fault.takes_or_shortens(left, other)
        }
    }
  }

  claim every at, it in result.next_winter {
    not it.fault.reason.crowds_shortened(result.next_cuts()[..at])
  }

  following = advice.advise(plan.remaining(), plan.limit)
  prove following.made_count == 0 and identical(following.tree, left)
  prove removed(left, following.cuts[..0]) == 0
  prove every next in following.cuts {
    every branch in left.branches {
      if branch.is_kept { not next.takes_or_shortens(left, branch.tag) }
    }
  }

  prove every next in following.cuts {
    if next.reason is :rubbing(other) {
      plan.tree.are_rubbing(next.tag, other)
        and not is_cut(plan.tree, next.tag, plan.cuts)
        and not is_cut(plan.tree, other, plan.cuts)
    }
  }

  (now, later) = (Survey(plan), Survey(following))
  outlook = Outlook {
    next_winter: List.filled_by(following.cuts.size, at => Leftover {
      fault: following.cuts[at],
      delay: :held(hold_on(now, following.cuts[at])),
      cankered: cut.canker_falling(following.tree, following.cuts[..at], following.cuts[at]),
    }),
    watch: once_each(later.open.map(fault => Leftover { fault, delay: delay_of(later, fault) })),
  }

  prove outlook.next_cuts() == following.cuts
  prove every at, it in outlook.next_winter { it.fault == following.cuts[at] }
  outlook
}

// Next winter's cut for some damage may not be the one that's called for now. If nothing holds it
// back, then what does is whatever holds this winter's.
fn hold_on(survey: Survey, fault: Cut) -> Hold {
  if survey.hold(fault) is some(hold) { return hold }
  cuts_now = survey.open.filter(it => it.tag == fault.tag and it.reason == fault.reason)
  cuts_now.filter_map(it => survey.hold(it)).first()
    else panic("the advice stops only when every fault is held")
}

fn delay_of(survey: Survey, fault: Cut) -> Delay {
  hold = hold_on(survey, fault)
  is_too_large =
    hold == :over_limit and Plan(survey.left, survey.plan.limit).refusal(fault) == :over_limit
  if is_too_large { :too_large } else { :held(hold) }
}

// Lists a branch only for its worst fault, and a pair from only one side. That's the side that the
// owner isn't keeping, since there may be something to do about it.
fn once_each(leftovers: [Leftover]) -> List<Leftover> {
  var listed = List<Leftover>()
  for leftover in leftovers.sorted_by(
    it => (not it.fault.reason.is_damage(), it.delay == :held(:kept))
  ) {
    mirror = explanation.mirror(leftover.fault)
    if not listed.any(it => it.fault.tag == leftover.fault.tag or it.fault == mirror) {
      listed.push(leftover)
    }
  }

  listed
}
