import ./advice
import ./example
import ./helpers { Sketch, Slot, a, a1, a1a, a2, b, c, f, pruning_day, stick, tree_of }
import ./outlook

fn months_on(months: Int) -> Date {
  pruning_day.plus_months(months) else panic("it's not that late")
}

fn after_cutting(
  take planting: Planting,
  tag: Tag,
  month: Int,
  to: Centimeters? = none,
) -> Planting {
  expect planting.report(tag, 20, months_on(month), to: to)
  planting
}

fn restored(take here: Planting, saved: Planting, saved_in: Int, month: Int) -> Planting {
  copied = Backup { mark: "mark", saved_on: months_on(saved_in), limit: 20, planting: saved }
  restore(edit here, copied, months_on(month))
  here
}

// A rub can be listed either way round.
fn expect_alike(one: Planting, other: Planting) {
  expect one.made == other.made and one.tree.branches == other.tree.branches
  expect one.tree.branches.all(it => one.tree.rubbed_by(it.tag) == other.tree.rubbed_by(it.tag))
}

fn cut_tags(planting: Planting) -> List<Tag> { planting.cuts().map(cut => cut.tag) }

test "last year's copy neither spends this year's limit nor renews it" {
  saved = after_cutting(Planting("Cox", tree: example.apple), f, 0)
  var here = copy saved
  here.start_new_year(months_on(12))
  now = restored(after_cutting(here, c, 12), saved, 0, 13)
  expect cut_tags(now) == [c] and not now.tree.has(f) and now.renewal() == months_on(22)
}

test "a copy from a later year replaces cuts that have had their rest, and no others" {
  here = after_cutting(Planting("Cox", tree: example.apple), f, 0)
  var later = copy here
  later.start_new_year(months_on(12))
  expect later.describe(stick(f, :south, 30), [])
  expect restored(here, later, 12, 12) == later

  // The other phone's clock is a year fast.
  expect restored(here, later, 12, 1).made == here.made
}

test "a copy from before last year's cuts doesn't undo them while they're on record" {
  saved = Planting("Cox", tree: example.apple)
  here = after_cutting(saved, f, 1)
  expect_alike(restored(here, saved, 0, 12), here)
}

fn renewed(take planting: Planting, month: Int) -> Planting {
  planting.start_new_year(months_on(month))
  expect planting.made.is_empty()
  planting
}

fn with_branch(take planting: Planting, branch: Branch) -> Planting {
  expect planting.describe(branch, [])
  planting
}

test "a copy is refused for last year's shortening only if it has the old wood beyond the cut" {
  uncut = Planting("Cox", tree: example.apple)
  pruned = after_cutting(after_cutting(uncut, f, 0, to: 70), f, 0, to: 45)
  here = renewed(pruned, 11)
  for stale in [uncut, after_cutting(uncut, f, 0, to: 70)] {
    expect restored(here, stale, 0, 11) fails Flaw.outdated(_)
  }

  for (saved, length) in [
    (pruned, 45),
    (with_branch(uncut, stick(f, :south, 40)), 40),
    (with_branch(here, stick(f, :south, 90)), 90),
  ] {
    expect restored(here, saved, 11, 11).standing(f)?.length == length
  }
}

test "knowing of one cut under a tag doesn't stand for a later one" {
  health = each(branch.Health.sound, branch.Health.dead)
  first = renewed(after_cutting(Planting("Cox", tree: example.apple), f, 0), 10)
  saved = with_branch(first, stick(f, :south, 30, health: health))
  here = renewed(after_cutting(saved, f, 10), 20)
  expect restored(here, saved, 10, 20) fails Flaw.outdated(_)
}

test "a year that ran on late on one phone doesn't cover the next year's cut on the other" {
  pruned = after_cutting(Planting("Cox", tree: example.apple), f, 0)
  regrown = with_branch(renewed(pruned, 10), stick(f, :south, 30))
  here = renewed(after_cutting(regrown, f, 12), 22)
  trimmed = renewed(after_cutting(pruned, c, 9, to: 100), 19)
  phone = restored(trimmed, with_branch(regrown, stick(c, :east, 100)), 11, 19)
  expect restored(here, phone, 22, 22) fails Flaw.outdated(_)
}

test "a cut that two phones recorded on different days is known to both" {
  uncut = Planting("Cox", tree: example.apple)
  (mine, theirs) = each((0, 2), (2, 0))
  here = renewed(after_cutting(uncut, f, mine), 12)
  saved = with_branch(renewed(after_cutting(uncut, f, theirs), 12), stick(f, :south, 30))
  expect restored(here, saved, 12, 12).tree == saved.tree
}

test "a copy that never had a cut branch opens, and the cut is still remembered" {
  without = Planting("Cox", tree: tree_of([stick(a, :north, 100)]))
  with_b = with_branch(without, stick(b, :south, 100))
  now = restored(renewed(after_cutting(with_b, b, 0), 11), without, 0, 11)
  expect now.tree == without.tree
  expect restored(now, with_b, 0, 11) fails Flaw.outdated(_)
}

test "a copy carries earlier years' cuts to a tree that hadn't heard of them" {
  uncut = Planting("Cox", tree: example.apple)
  var saved = renewed(after_cutting(uncut, f, 0), 11)
  if each(true, false) { saved = with_branch(saved, stick(f, :north, 30)) }
  expect restored(restored(uncut, saved, 11, 11), uncut, 0, 11) fails Flaw.outdated(_)

  // If a cut here holds the old F in place, this tree's own copies don't pass it off as a new one.
  held = restored(after_cutting(uncut, f, 11, to: 50), saved, 11, 11)
  expect restored(saved, held, 11, 11) fails Flaw.outdated(_)
}

test "an early copy whose own rest is over doesn't end the year for a later cut" {
  saved = after_cutting(Planting("Cox", tree: example.apple), f, 0)
  here = after_cutting(saved, c, 3)
  expect_alike(restored(here, saved, 0, 11), here)
}

test "a cut branch that the copy never had stays, with what it grows from" {
  saved = Planting("Cox", tree: tree_of([stick(b, :south, 100)]))
  grown = [stick(a, :north, 200), stick(a1, :east, 50), stick(a2, :west, 50), stick(b, :east, 90)]
  here = after_cutting(Planting("Muddle", tree: tree_of(grown, rubs: [(a1, b)])), a1, 0)
  now = restored(here, saved, 0, 0)
  expect now.tree.branches == [grown[0], grown[1], stick(b, :south, 100)]
  expect now.made == here.made and now.name == "Cox" and now.tree.are_rubbing(a1, b)
}

test "a kept branch that the copy never had stays, with its rubs and what it grows from" {
  saved = Planting("Cox", tree: tree_of([stick(b, :south, 100), stick(c, :west, 100)]))
  grown = [
    stick(a, :north, 200),
    stick(a1, :east, 50, is_kept: true),
    stick(a1a, :east, 20),
    stick(a2, :west, 50),
    stick(b, :east, 90),
    stick(c, :west, 100),
  ]
  var here = Planting("Muddle", tree: tree_of(grown, rubs: [(a1, b), (b, c)]))
  if each(true, false) { here = after_cutting(here, c, 0, to: 50) }
  now = restored(here, saved, 0, 0)
  expect now.tree.branches == [grown[0], grown[1], stick(b, :south, 100), grown[5]]
  expect now.tree.rubbed_by(a1) == [b]
}

test "a copy's length gives way to a kept side branch beyond it" {
  sticks = [stick(a, :north, 200), stick(a1, :east, 50, start: 150, is_kept: true)]
  here = Planting("Cox", tree: tree_of(sticks))
  short = Planting("Cox", tree: tree_of([stick(a, :north, 100)]))
  expect restored(here, short, 0, 0).tree == here.tree
}

test "last year's cuts in a copy don't take a kept branch that has grown since" {
  (to, grown) = each<(Centimeters?, List<Branch>)>(
    (none, [stick(f, :north, 30, is_kept: true)]),
    (45, [stick(f, :south, 90), stick(Tag { ..f, side: 1 }, :east, 30, start: 80, is_kept: true)]),
  )

  var saved = after_cutting(Planting("Cox", tree: example.apple), f, 0, to: to)
  var here = renewed(saved, 11)
  match each("as saved", "forgotten here", "still in its year") {
    "forgotten here" => here = Planting("Cox", tree: here.tree)
    "still in its year" => saved = after_cutting(saved, c, 9, to: 100)
    else => {}
  }

  for branch in grown { here = with_branch(here, branch) }
  now = restored(here, saved, 9, 11)
  expect grown.all(branch => now.standing(branch.tag) == branch)
  expect now.made == saved.made[1..]
}

test "a kept branch that another phone has cut is gone, in that year or a later one" {
  uncut = Planting("Cox", tree: example.apple)
  pruned = after_cutting(uncut, c, 0)
  (saved, month) = each((pruned, 0), (pruned, 11), (renewed(pruned, 11), 11))
  here = with_branch(uncut, stick(helpers.c1, :east, 30, is_kept: true))
  expect restored(here, saved, month, month).standing(c) is none
}

test "a shoot that fell in a copy doesn't come back on a new side branch with its parent's tag" {
  sticks = [stick(a, :north, 100), stick(a1, :east, 50, start: 60), stick(a1a, :east, 20)]
  uncut = Planting("Cox", tree: tree_of(sticks))
  shortened = after_cutting(renewed(after_cutting(uncut, a1, 0), 11), a, 11, to: 40)
  here = with_branch(shortened, stick(a1, :west, 30, start: 40))
  expect restored(here, after_cutting(uncut, a, 11, to: 40), 11, 11) == here
}

test "a copy's answers give way where they'd leave a side branch in the air" {
  (long, side) = (stick(a, :north, 200), stick(a1, :east, 50, start: 150))
  here = Planting("Cox", tree: tree_of([long, side]))
  short = Planting("Cox", tree: tree_of([stick(a, :north, 100)]))
  expect restored(after_cutting(here, a1, 0), short, 0, 0).tree == here.tree

  far = Planting("Cox", tree: tree_of([long, Branch { ..side, start: 190 }]))
  expect restored(after_cutting(here, a, 0, to: 160), far, 0, 0).tree == here.tree
}

test "lengths that depend on each other all come back, past a cut elsewhere" {
  trees = [200, 50].map(length => tree_of([
    stick(a, :north, length),
    stick(a1, :east, length, start: length),
    stick(a1a, :east, length, start: length),
    stick(b, :south, 100),
  ]))
  (from, to) = each((0, 1), (1, 0))
  here = after_cutting(Planting("Cox", tree: trees[from]), b, 0)
  expect restored(here, Planting("Cox", tree: trees[to]), 0, 0).tree == trees[to]
}

// The two trees have nothing in common but their tags, which is the worst that two phones can do.
test "whatever a copy holds, going back to it hands back no wood and leaves advice to give" (
  sketches: [Sketch; 2],
  reported: [[(Slot, Centimeters?); 2]; 2],
) {
  var both = sketches.map(sketch => Planting("Cox", tree: sketch.tree()))
  for at in 0..2 {
    for (slot, to) in reported[at] {
      _ = both[at].report(helpers.sketch_tags[slot], 20, pruning_day, to: to)
    }
  }

  (here, saved) = (both[0], both[1])
  now = restored(here, saved, 0, 0)
  expect now.made.starts_with(here.made)
  expect cut.live_wood_gone(now.tree, here.cuts()) == cut.live_wood_gone(here.tree, here.cuts())
  expect saved.cuts().all(it => not now.can_cut(it.tag, it.to))
  expect_alike(restored(now, saved, 0, 0), now)
  _ = outlook.after(advice.advise(now.tree, 20, made: now.cuts()))
}
