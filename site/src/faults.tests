import ./compass { Direction }
import ./helpers { a, a1, a2, b, stick, tree_of }

fn is_crowded(direction: Direction, gap: Int) -> Bool {
  not find(tree_of([stick(a, :north, 100), stick(b, direction, 100, start: 100 + gap)])).is_empty()
}

test "branches need 40 cm if they point the same way, and 20 cm if they nearly do" {
  expect is_crowded(:north, 39) and not is_crowded(:north, 40)
  expect is_crowded(:north_west, -19) and not is_crowded(:north_west, -20)
  expect not is_crowded(:east, 0)
}

test "a pair that rubs is listed from both sides, and not as crowded too" {
  tree = tree_of([stick(a, :north, 100), stick(b, :north, 100)], rubs: [(b, a)])
  expect find(tree) == [Cut { tag: a, reason: :rubbing(b) }, Cut { tag: b, reason: :rubbing(a) }]
}

test "a dead branch is only dead, and crowds nothing" {
  tree = tree_of([stick(a, :north, 100, health: :dead, slope: :upright), stick(b, :north, 100)])
  expect find(tree) == [Cut { tag: a, reason: :dead }]
}

test "a side branch that turns back or goes straight up crowds the middle" {
  tree = tree_of([
    stick(a, :north, 100),
    stick(a1, :south_east, 40),
    stick(a2, :west, 40, health: :broken, slope: :upright),
  ])
  expect find(tree).map(fault => (fault.tag, fault.reason))
    == [(a1, :inward), (a2, :broken), (a2, :upright)]
}

test "a branch has a fault for each branch that it rubs" {
  sticks = [stick(a, :north, 100), stick(b, :east, 100), stick(helpers.c, :west, 100)]
  tree = tree_of(sticks, rubs: [(a, b), (helpers.c, a)])
  expect reasons_to_cut(tree, sticks[0]) == [:rubbing(b), :rubbing(helpers.c)]
}

fn cut_for(damage_at: branch.Distance, sides: [Branch] = []) -> (Centimeters?, Tag?) {
  next = find(tree_of([stick(a, :north, 200, health: :broken, damage_at: damage_at)] + sides))[0]
  (next.to, next.back_to)
}

test "the cut is 15 cm short of the damage, unless that leaves under 20 cm" {
  expect [0, 30, 35, 195].map(at => cut_for(at).0) == [none, none, 20, 180]
}

test "the cut goes back to the furthest sound side branch that's within 30 cm, and 20 cm along" {
  for (start, to) in [(50, 85), (55, 55), (85, 85), (90, 85)] {
    expect cut_for(100, sides: [stick(a1, :north, 20, start: start)])
      == (some(to), if start == to { some(a1) } else { none })
  }

  expect cut_for(50, sides: [stick(a1, :north, 20, start: 15)]).0 == 35
  expect cut_for(50, sides: [stick(a1, :north, 20, start: 20)]).0 == 20
  for health in branch.Health.all {
    sides = [stick(a1, :north, 20, start: 60), stick(a2, :east, 20, health: health, start: 80)]
    expect cut_for(100, sides: sides).1 == if health == :sound { a2 } else { a1 }
  }
}
