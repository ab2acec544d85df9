import ./helpers { a, a1, b, pruning_day, stick, tree_of }

fn sample() -> Planting { Planting("Cox", tree: tree_of([stick(a, :north, 100)])) }

test "a new branch takes the next tag if another tab has used its own" {
  var planting = sample()
  unsaved = sprouting(Tree(), none) else panic("an empty tree has room")
  expect unsaved.save_to(edit planting) == b
  expect planting.tree.get(a) == stick(a, :north, 100)
}

test "saving old answers neither forgets a wish to keep the branch, nor brings back an erased one" {
  var planting = sample()
  revised = revising(planting.tree, a) else panic("A is there")
  side = sprouting(planting.tree, a) else panic("A has room")
  planting.set_kept(a, true)
  expect revised.save_to(edit planting) == a and planting.tree.get(a)?.is_kept == true
  planting.erase(a)
  expect revised.save_to(edit planting) is none and side.save_to(edit planting) is none
}

test "the first guess at a side branch fits on its parent" (parent: Branch) {
  side = sprouting(tree_of([Branch { ..parent, tag: a }]), a) else panic("A has room")
  expect side.branch.tag == a1 and side.branch.start <= parent.length
}

test "changing a branch keeps its rubs, and doesn't ask about one that has been cut" {
  sticks = [stick(a, :north, 100), stick(b, :east, 10), stick(helpers.c, :west, 100)]
  var planting = Planting("Cox", tree: tree_of(sticks, rubs: [(a, b), (a, helpers.c)]))
  expect planting.record(cut.Cut { tag: b, reason: :rubbing(a) }, 20, pruning_day) == :as_advised
  revised = revising(planting.tree, a) else panic("A is there")
  expect revised.neighbors(planting) == [helpers.c]
  expect revised.save_to(edit planting) == a

  // The rub with B has to be there still, in case that cut is taken back.
  expect planting.tree.rubbed_by(a) == [b, helpers.c]
}

test "a side branch on a dead one is first guessed to be dead" {
  (health, guess) =
    each((branch.Health.dead, branch.Health.dead), (branch.Health.cankered, branch.Health.sound))
  expect sprouting(tree_of([stick(a, :north, 100, health: health)]), a)?.branch.health == guess
}

test "answers that are open as the year turns don't undo a shortening" {
  var planting =
    Planting("Cox", tree: tree_of([stick(a, :north, 100), stick(b, :east, 100)], rubs: [(a, b)]))
  open = [revising(planting.tree, a), sprouting(planting.tree, a), revising(planting.tree, b)]
  expect planting.report(a, 20, pruning_day, to: 45)
  expect open.map(it => it?.carried_over(planting)?.rubs.size) == [none, none, 0]
}
