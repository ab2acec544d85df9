import ./helpers { a, a1, a2, b, c, stick, tree_of }

test "each step has only its own wood and side branches, and the balance either side of it" {
  tree = tree_of(
    [
      stick(a, :east, 100),
      stick(a1, :east, 20),
      stick(a2, :east, 80),
      stick(b, :east, 300),
      stick(c, :west, 300),
      stick(helpers.d, :west, 200),
    ],
    rubs: [(a, b)],
  )
  var plan = Plan(tree, 20, made: [Cut { tag: a1, reason: :broken }])
  expect plan.add(Cut { tag: a, reason: :rubbing(b) })
  [first, second] = steps(plan) else panic("there are two cuts")

  expect first.is_made and first.share == 20 and first.alternative is none
  expect not second.is_made and second.share == 180 and second.carried == [a2]

  // West has 500 throughout. East has 480 and then 300, or 180 if B went.
  expect (second.lean_before.percent, second.lean_after.percent) == (2, 25)
  expect second.alternative == Alternative {
    tag: b,
    share: 300,
    lean: Lean { percent: 47, toward: :west },
    refusal: :over_limit,
  }
}
