import ./helpers { a, a1, b, stick, tree_of }

fn sample() -> Planting { Planting("Cox", tree: tree_of([stick(a, :north, 100)])) }

test "a new branch takes the next tag if another tab has used its own" {
  var planting = sample()
  unsaved = sprouting(Tree(), none) else panic("an empty tree has room")
  expect unsaved.save_to(edit planting) == b
  expect planting.tree.get(a) == stick(a, :north, 100)
}

test "saving old answers neither forgets a wish to keep the branch, nor brings back an erased one" {
  var planting = sample()
  revised = revising(planting.tree, a) else panic("A is there")
  side = sprouting(planting.tree, a) else panic("A has room")
  planting.set_kept(a, true)
  expect revised.save_to(edit planting) == a and planting.tree.get(a)?.is_kept == true
  planting.erase(a)
  expect revised.save_to(edit planting) is none and side.save_to(edit planting) is none
}

test "the first guess at a side branch fits on its parent" (parent: Branch) {
  side = sprouting(tree_of([Branch { ..parent, tag: a }]), a) else panic("A has room")
  expect side.branch.tag == a1 and side.branch.start <= parent.length
}
