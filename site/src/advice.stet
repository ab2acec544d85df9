// Chooses the cuts, one at a time. This is a gardener's judgment, and has no proofs: it only
// proposes, and `Plan.add` decides whether a cut is allowed.
import ./balance
import ./cut { Cut, Reason, is_gone }
import ./faults
import ./limit { Limit, share }
import ./plan { Plan }
import ./tag { Tag }
import ./tree { Tree }

// A cut earns points for each fault that it cures. It loses one for each percent of the live wood
// that it takes, and two for each percent that it adds to the lean.
table points(reason: Reason) -> Int {
  :dead or :cankered  => 150
  :broken             => 80
  :rubbing(_)         => 60
  :crowding(_)        => 30
  :inward or :upright => 25
  :own                => 0
}

const points_per_lean = 2

// The limit is spent on the worst faults first.
table turn(reason: Reason) -> Int {
  :dead       => 0
  :cankered   => 1
  :broken     => 2
  :rubbing(_) => 3
  else        => 4
}

// Why a fault is left alone for now.
pub type Hold =
  | kept
  | over_limit
  // The other branch of the pair is damaged, or is on damaged wood.
  | other_is_ailing
  // Another branch has just been cut to make room for this one.
  | spared
  | outweighed

// Returns the cuts that have been made, followed by those to make.
pub fn advise(tree: Tree, limit: Limit, made: [Cut] = []) -> Plan {
  claim identical(result.tree, tree) and result.limit == limit and result.made() == made

  all_faults = faults.find(tree)
  var plan = Plan(tree, limit, made: made)
  while best_cut(plan, still_open(all_faults, plan.cuts)) is some(next) {
    if not plan.add(next) { panic("a cut that nothing holds back is allowed") }
  }

  plan
}

// The faults that some cuts leave. A pair's fault is cured as soon as either branch has gone.
pub fn still_open(all_faults: [Cut], cuts: [Cut]) -> List<Cut> {
  all_faults.filter(fault => {
    not is_gone(fault.tag, cuts)
      and not (fault.reason.other() is some(other) and is_gone(other, cuts))
  })
}

fn best_cut(plan: Plan, open: [Cut]) -> Cut? {
  // Only the most urgent faults that can be cured need to be compared.
  for urgency in 0..=turn(:upright) {
    ready = open.filter(fault => turn(fault.reason) == urgency and is_ready(plan, open, fault))
    best = ready.min_by(fault => {
      (-worth(plan, open, fault), cut.live_wood_falling(plan.tree, plan.cuts, fault))
    })

    if best is not none { return best }
  }

  none
}

// There's no point in cutting a shoot from a damaged branch that's about to come off whole.
fn is_ready(plan: Plan, open: [Cut], fault: Cut) -> Bool {
  hold(plan, open, fault) is none and not open.any(other => {
    other.reason.is_damage()
      and other.tag != fault.tag
      and other.tag.carries(fault.tag)
      and hold(plan, open, other) is none
  })
}

// Says why one of the `open` faults shouldn't be cured after the plan's cuts, if there's a reason.
pub fn hold(plan: Plan, open: [Cut], fault: Cut) -> Hold? {
  refusal = plan.refusal(fault)
  if refusal == :kept { return :kept }
  if fault.reason.other() is some(other) and is_ailing(plan.tree, other) { return :other_is_ailing }
  if plan.is_spared_from(fault) { return :spared }
  if refusal == :over_limit { return :over_limit }
  if refusal is not none {
    panic("an open fault is on standing wood, and its rub is real")
  }

  if worth(plan, open, fault) <= 0 { :outweighed } else { none }
}

fn is_ailing(tree: Tree, tag: Tag) -> Bool {
  tree.branches.any(branch => branch.tag.carries(tag) and branch.health != :sound)
}

fn worth(plan: Plan, open: [Cut], next: Cut) -> Int {
  cured = open.filter(fault => is_cured_by(fault, next.tag)).sum(fault => points(fault.reason))
  wood = cut.live_wood_falling(plan.tree, plan.cuts, next)
  added_lean =
    balance.lean(plan.tree, plan.cuts + [next]).percent - balance.lean(plan.tree, plan.cuts).percent

  cured - share(wood, plan.tree.live_wood()) / 10 - added_lean * points_per_lean
}

// Two shoots that get in each other's way are no reason to cut the branch that carries both.
fn is_cured_by(fault: Cut, tag: Tag) -> Bool {
  tag.carries(fault.tag) and not (fault.reason.other() is some(other) and tag.carries(other))
}
