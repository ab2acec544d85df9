import ./helpers { a, a1, a2, b, c, stick, tree_of }

test "each step has only its own wood and side branches, and the balance either side of it" {
  tree = tree_of(
    [
      stick(a, :east, 100),
      stick(a1, :east, 20),
      stick(a2, :east, 80),
      stick(b, :east, 300),
      stick(c, :west, 300),
      stick(helpers.d, :west, 200),
    ],
    rubs: [(a, b)],
  )
  var plan = Plan(tree, 20, made: [Cut { tag: a1, reason: :broken }])
  expect plan.add(Cut { tag: a, reason: :rubbing(b) })
  [first, second] = steps(plan) else panic("there are two cuts")

  expect first.is_made and first.share == 20 and first.alternative is none
  expect not second.is_made and second.share == 180 and second.carried == [a2]

  // West has 500 throughout. East has 480 and then 300, or 180 if B went.
  expect (second.lean_before.percent, second.lean_after.percent) == (2, 25)
  expect second.alternative == Alternative {
    tag: b,
    share: 300,
    lean: Lean { percent: 47, toward: :west },
    refusal: :over_limit,
  }
}

test "live wood never shows as nothing, even if it's lost in the rounding of the total" {
  trunk_sized = Branch { ..stick(a, :north, 300), thickness: 100 }
  tree = tree_of([trunk_sized, stick(b, :east, 5), stick(c, :west, 5)])
  made = [b, c].map(tag => Cut { tag, reason: :broken })
  expect steps(Plan(tree, 20, made: made)).map(step => step.share) == [1, 1]
}
