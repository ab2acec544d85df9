import ./helpers { a, a1, a1a, b, pruning_day, stick, tree_of }

fn sample() -> Planting { Planting("Cox", tree: tree_of([stick(a, :north, 100)])) }

test "a new branch takes the next tag if another tab has used its own" {
  var planting = sample()
  unsaved = sprouting(Tree(), none) else panic("an empty tree has room")
  expect unsaved.save_to(edit planting) == b
  expect planting.tree.get(a) == stick(a, :north, 100)
}

test "saving old answers neither forgets a wish to keep the branch, nor brings back an erased one" {
  var planting = sample()
  revised = revising(planting.tree, a) else panic("A is there")
  side = sprouting(planting.tree, a) else panic("A has room")
  planting.set_kept(a, true)
  expect revised.save_to(edit planting) == a and planting.tree.get(a)?.is_kept == true
  planting.erase(a)
  expect revised.save_to(edit planting) is none and side.save_to(edit planting) is none
}

test "the first guess at a side branch fits on its parent" (parent: Branch) {
  side = sprouting(tree_of([Branch { ..parent, tag: a }]), a) else panic("A has room")
  expect side.branch.tag == a1 and side.branch.start <= parent.length
}

test "changing a branch keeps its rubs, and doesn't ask about one that has been cut" {
  sticks = [stick(a, :north, 100), stick(b, :east, 10), stick(helpers.c, :west, 100)]
  var planting = Planting("Cox", tree: tree_of(sticks, rubs: [(a, b), (a, helpers.c)]))
  expect planting.record(cut.Cut { tag: b, reason: :rubbing(a) }, 20, pruning_day) == :as_advised
  revised = revising(planting.tree, a) else panic("A is there")
  expect revised.neighbors(planting) == [helpers.c]
  expect revised.save_to(edit planting) == a

  // The rub with B has to be there still, in case that cut is taken back.
  expect planting.tree.rubbed_by(a) == [b, helpers.c]
}

test "a side branch on a dead one is first guessed to be dead" {
  (health, guess) =
    each((branch.Health.dead, branch.Health.dead), (branch.Health.cankered, branch.Health.sound))
  expect sprouting(tree_of([stick(a, :north, 100, health: health)]), a)?.branch.health == guess
}

test "answers that are open as the year turns don't undo a shortening" {
  var planting =
    Planting("Cox", tree: tree_of([stick(a, :north, 100), stick(b, :east, 100)], rubs: [(a, b)]))
  open = [revising(planting.tree, a), sprouting(planting.tree, a), revising(planting.tree, b)]
  expect planting.report(a, 20, pruning_day, to: 45)
  expect open.map(it => it?.carried_over(planting)?.rubs.size) == [none, none, 0]
}

// A1 starts 100 cm along A, and A1a 30 cm along A1.
fn forked() -> Planting {
  sticks = [stick(a, :north, 150), stick(a1, :east, 50), stick(a1a, :east, 20, start: 30)]
  Planting("Cox", tree: tree_of(sticks))
}

test "a question is asked again only if another answer could be saved, and the length comes first" {
  var planting = forked()
  expect planting.report(a, 20, pruning_day, to: 120)
  far = Draft { branch: stick(a1, :east, 50, start: 130), is_new: false }
  both = Draft { ..far, branch: Branch { ..far.branch, length: 25 } }
  expect far.to_ask_again(planting) == (:beyond_end, :height)
  expect both.to_ask_again(planting) == (:too_short, :size)
  expect Draft { ..both, is_new: true }.to_ask_again(planting) == (:beyond_end, :height)
  expect planting.report(a1, 20, pruning_day)
  expect far.to_ask_again(planting) is none
}

test "a side branch may start as far out as its parent goes, or went" {
  var planting = forked()
  shoot = revising(planting.tree, a1a) else panic("A1a is there")
  expect planting.report(a1, 20, pruning_day, to: 40) and shoot.furthest_start(planting) == 40
  expect planting.report(a1, 20, pruning_day) and shoot.furthest_start(planting) == 50
  expect shoot.furthest_start(sample()) == 300
  expect revising(planting.tree, a)?.furthest_start(planting) == 300
}
