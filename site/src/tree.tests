import ./helpers { a, a1, a1a, a2, b, b1, c, stick, tree_of }

fn forked() -> Tree {
  tree_of([a, a1, a1a, a2, b].map(tag => stick(tag, :north, 100)), rubs: [(a1a, b), (a2, b)])
}

test "removing a branch removes what grows from it, and their rubs" {
  var tree = forked()
  tree.remove([a1])
  expect tree.branches.map(branch => branch.tag) == [a, a2, b]
  expect tree.rubs == [Rub { one: a2, other: b }]
}

test "live wood goes by length and the square of thickness, and leaves out the dead" {
  thick = Branch { ..stick(a, :north, 50), thickness: 20 }
  tree =
    tree_of([thick, stick(b, :east, 30, health: :cankered), stick(c, :west, 90, health: :dead)])
  expect tree.live_wood() == 20_000 + 3000
}

test "a side branch needs something to grow from" {
  var tree = Tree()
  expect not tree.put(stick(b1, :north, 50))
}

test "a new branch gets the first free tag" {
  expect forked().free_tag(none) == c
  expect forked().free_tag(b) == b1
  expect forked().free_tag(a1a) is none
}

test "a rub is seen from both branches, and either can take it back" {
  var tree = forked()
  expect tree.rubbed_by(b) == [a1a, a2]
  tree.set_rubs(b, [a2, b, c])
  expect tree.rubbed_by(b) == [a2] and tree.rubbed_by(a1a).is_empty()
}

test "a saved tree with a branch in the air isn't read" {
  saved = json.encode(forked())
  expect json.try_decode<Tree>(saved) == forked()
  expect json.try_decode<Tree>(saved.replace(`"limb":1,"side":2`, `"limb":9,"side":2`)) is none
}

test "a new branch that takes a removed one's tag doesn't take its rub" {
  var tree = forked()
  gone = each(a2, b)
  tree.remove([gone])
  expect tree.free_tag(gone.parent()) == gone
  expect tree.put(stick(gone, :east, 50))
  expect tree.rubbed_by(gone).is_empty()
}

test "a saved tree with a rub against a missing branch isn't read" {
  saved = json.encode(tree_of([stick(a, :north, 50), stick(b, :east, 50)], rubs: [(a, b)]))
  expect json.try_decode<Tree>(saved) is not none
  expect json.try_decode<Tree>(saved.replace(`"other":{"limb":2`, `"other":{"limb":3`)) is none
}
