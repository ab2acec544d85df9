import ./helpers { a, a1, b, c, stick, tree_of }

test "opposite branches cancel out, until one is cut" {
  tree = tree_of([stick(a, :east, 100), stick(b, :west, 100)])
  expect lean(tree, []).percent == 0
  expect lean(tree, [Cut { tag: a, reason: :broken }]) == Lean { percent: 100, toward: :west }
}

test "the lean is between the heavy sides, and dead wood doesn't weigh" {
  tree = tree_of([stick(a, :south, 30), stick(b, :east, 40), stick(c, :west, 300, health: :dead)])

  // 30 south and 40 east come to 50, out of 70.
  expect lean(tree, []) == Lean { percent: 71, toward: :south_east }
}

test "a side branch weighs on the side of its main branch" {
  tree = tree_of([stick(a, :north, 100), stick(a1, :south, 50), stick(b, :south, 100)])
  expect lean(tree, []) == Lean { percent: 20, toward: :north }
}

expect lean(Tree(), []).percent == 0
