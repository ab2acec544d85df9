import ./helpers { a, a1, a1a, a2, b, own, stick, tree_of }

// A1 starts 65 cm along A, and A2 at 45.
fn forked() -> Tree {
  sticks = [
    stick(a, :north, 150, health: :cankered, damage_at: 60),
    stick(a1, :east, 40, start: 65),
    stick(a1a, :east, 10, start: 5),
    stick(a2, :west, 30, start: 45),
    stick(b, :south, 100),
  ]
  tree_of(sticks, rubs: [(a, b), (a2, b)])
}

fn lengths_after(cuts: [Cut]) -> List<(Tag, Int)> {
  tree_after(forked(), cuts).branches.map(branch => (branch.tag, Int(branch.length)))
}

test "a shortening takes the side branches that start beyond it, and not one that starts at it" {
  expect lengths_after([own(a, 45)]) == [(a, 45), (a2, 30), (b, 100)]
  expect lengths_after([own(a, 40)]) == [(a, 40), (b, 100)]
  expect lengths_after([own(a1, 5)]) == [(a, 150), (a1, 5), (a1a, 10), (a2, 30), (b, 100)]
}

test "each cut of a branch counts only the wood that was still there" {
  cuts = [own(a1, 20), own(a, 100), own(a, 45), Cut { tag: a, reason: :own }]
  expect [0, 1, 2, 3].map(at => live_wood_falling(forked(), cuts[..at], cuts[at]))
    == [2000, 5000, 8500, 7500]
  expect live_wood_gone(forked(), cuts) == 23_000
}

test "damage is gone once the branch ends at or before its start, and dead wood stays dead" {
  expect [55, 60, 65].map(to => branch_after(forked(), a, [own(a, to)])?.health)
    == [:sound, :sound, :cankered]
  expect stick(a, :north, 100, health: :dead, damage_at: 60).shortened(50).health == :dead
}

test "any shortening ends the branch's own rubs, and not those of a side branch that stays" {
  expect tree_after(forked(), [own(a, 145)]).rubbed_by(b) == [a2]
}
