import ./cut { Reason }
import ./helpers { a, a1, a1a, b, b1, broken, c, own, stick, tree_of }

// Its live wood comes to 1,000 cm of sticks, so 10 cm is one percent.
fn sample() -> Tree {
  tree_of(
    [
      stick(a, :north, 120),
      stick(a1, :east, 50),
      stick(a1a, :east, 30),
      stick(b, :south, 250, health: :dead),
      stick(b1, :south, 10),
      stick(c, :east, 290),
      stick(helpers.d, :west, 250),
      stick(helpers.e, :west, 250, is_kept: true),
    ],
    rubs: [(a1, c), (a, a1a)],
  )
}

test "a cut takes all that grows from it, and what an earlier cut took isn't counted again" {
  var plan = Plan(sample(), 20)
  expect plan.add(broken(a1a)) and plan.add(broken(a))
  expect [0, 1, 2].map(count => plan.share_after(count)) == [0, 30, 200]
  expect cut.falling(plan.tree, plan.cuts[..1], broken(a)).map(branch => branch.tag) == [a, a1]
  expect plan.refusal(broken(a1)) == :not_there
  expect not plan.remaining().has(a1)
}

test "a cut may reach the limit, and may not pass it" {
  expect Plan(sample(), 20).refusal(broken(a)) is none
  expect Plan(sample(), 19).refusal(broken(a)) == :over_limit
}

test "a dead branch costs only the live shoot that grows from it" {
  dead = Cut { tag: b, reason: :dead }
  expect Plan(sample(), 1).refusal(dead) is none
  expect Plan(sample(), 0).refusal(dead) == :over_limit
}

test "dead wood can go even when the cuts that were made are over the limit" {
  plan = Plan(sample(), 5, made: [broken(c), broken(b1)])
  expect plan.refusal(Cut { tag: b, reason: :dead }) is none
  expect plan.refusal(broken(a1a)) == :over_limit
}

test "a branch isn't cut for rubbing against one that has gone" {
  rubbing = Cut { tag: c, reason: :rubbing(a1) }
  expect Plan(sample(), 50).refusal(rubbing) is none
  expect Plan(sample(), 50, made: [broken(a1)]).refusal(rubbing) == :not_rubbing
  expect Plan(sample(), 50, made: [broken(a)]).refusal(rubbing) == :not_rubbing
}

test "a branch isn't cut for rubbing against its own shoot, which would fall with it" {
  plan = Plan(sample(), 50)
  expect plan.refusal(Cut { tag: a, reason: :rubbing(a1a) }) == :not_rubbing
  expect plan.refusal(Cut { tag: a1a, reason: :rubbing(a) }) is none
}

test "a branch that the owner keeps isn't cut" {
  expect Plan(sample(), 50).refusal(broken(helpers.e)) == :kept
}

test "a branch that a cut made room for falls only for damage, even with its parent" {
  made = [Cut { tag: c, reason: each(Reason.rubbing(a1), Reason.crowding(a1)) }]
  plan = Plan(sample(), 50, made: made)
  expect plan.refusal(Cut { tag: a1, reason: :upright }) == :spared
  expect plan.refusal(Cut { tag: a, reason: :upright }) == :spared
  expect plan.refusal(Cut { tag: a1a, reason: :upright }) is none
  expect plan.refusal(broken(a1)) is none and plan.refusal(broken(a)) is none

  // Once damage has taken it, there's nothing left to spare.
  expect Plan(sample(), 50, made: made + [broken(a1)]).refusal(Cut { tag: a, reason: :upright })
    is none
}

test "a shortening is of wood that's there, and costs only what's beyond it" {
  // A is 120 cm, and A1, with 80 cm on it, starts at 100.
  expect Plan(sample(), 2).refusal(Cut { ..broken(a), to: 100 }) is none
  expect Plan(sample(), 10).refusal(Cut { ..broken(a), to: 95 }) == :over_limit
  expect Plan(sample(), 50).refusal(Cut { ..broken(a), to: 120 }) == :not_there
  expect Plan(sample(), 50, made: [own(a, 60)]).refusal(Cut { ..broken(a), to: 60 }) == :not_there
}

test "once either of a rubbing pair is shortened, neither is cut for that rub" {
  plan = Plan(sample(), 50, made: [own(each(a1, c), 45)])
  expect plan.refusal(Cut { tag: c, reason: :rubbing(a1) }) == :not_rubbing
  expect plan.refusal(Cut { tag: a1, reason: :rubbing(c) }) == :not_rubbing
}

test "a kept branch isn't shortened, and its parent is shortened only as far as its start" {
  expect Plan(sample(), 50).refusal(Cut { ..broken(helpers.e), to: 200 }) == :kept
  tree = tree_of([stick(a, :north, 120), stick(a1, :east, 5, is_kept: true)])
  expect Plan(tree, 50).refusal(Cut { ..broken(a), to: 100 }) is none
  expect Plan(tree, 50).refusal(Cut { ..broken(a), to: 95 }) == :kept
}

test "a shortening leaves 20 cm, and leaves no damage unless it's a stage" {
  plan =
    Plan(tree_of([stick(a, :north, 90, health: :broken, damage_at: 60), stick(b, :south, 300)]), 50)
  expect [15, 20, 60, 65].map(to => plan.refusal(Cut { ..broken(a), to }))
    == [some(Refusal.unsound), none, none, some(Refusal.unsound)]
  expect plan.refusal(Cut { ..broken(a), to: 65, is_stage: true }) is none
  expect plan.refusal(Cut { ..broken(a), to: 15, is_stage: true }) == :unsound
}

test "an advised shortening spares its branch and a side branch at the cut, and an own one doesn't" {
  advised = Plan(sample(), 50, made: [Cut { ..broken(a1), to: 45 }])
  expect advised.refusal(broken(a1)) == :second_cut
  expect advised.refusal(Cut { tag: a, reason: :upright }) == :spared
  expect advised.refusal(broken(a)) is none
  expect Plan(sample(), 50, made: [own(a1, 45)]).refusal(Cut { tag: a1, reason: :upright }) is none

  // A1 starts 100 cm along A. It's still spared if that's corrected after a cut back to it.
  (made, refusal) = each<(Cut, Refusal?)>(
    (Cut { ..broken(a), to: 100 }, some(Refusal.spared)),
    (Cut { ..broken(a), to: 105, back_to: a1 }, some(Refusal.spared)),
    (Cut { ..broken(a), to: 105 }, none),
    (own(a, 100), none),
  )
  expect Plan(sample(), 50, made: [made]).refusal(Cut { tag: a1, reason: :upright }) == refusal
}
