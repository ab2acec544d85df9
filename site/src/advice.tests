import time
import ./branch { Branch }
import ./helpers { a, a1, a1a, a2, b, b1, c, c1, d, e, f, stick, tree_of }
import ./outlook
import ./planting { Planting }

// Four equal main branches that point four ways, so that the tree starts out balanced.
fn with_frame(more: [Branch], rubs: [(Tag, Tag)] = []) -> Tree {
  frame = [stick(a, :north, 200), stick(b, :east, 200), stick(c, :south, 200), stick(d, :west, 200)]
  tree_of(frame + more, rubs: rubs)
}

fn cuts_for(tree: Tree, limit: Limit) -> List<(Tag, Reason)> {
  advise(tree, limit).cuts.map(cut => (cut.tag, cut.reason))
}

expect cuts_for(Tree(), 20) == []
expect cuts_for(with_frame([]), 50) == []

test "dead wood comes first, then canker, then rubbing, for as long as the limit lasts" {
  tree = with_frame(
    [
      stick(a1, :north_east, 50),
      stick(b1, :east, 50, health: :cankered),
      stick(e, :south, 300, health: :dead),
    ],
    rubs: [(a1, b)],
  )
  expect cuts_for(tree, 12) == [(e, :dead), (b1, :cankered), (a1, :rubbing(b))]
  expect cuts_for(tree, 11) == [(e, :dead), (b1, :cankered)]
  expect cuts_for(tree, 0) == [(e, :dead)]
}

test "the worse fault comes first, even if a later cut would cure more" {
  tree = with_frame(
    [
      stick(c1, :south, 20),
      stick(b1, :east, 20, health: :broken, slope: :upright),
      stick(a1, :north, 20, health: :cankered, slope: :upright),
      stick(e, :west, 20, health: :dead),
    ],
    rubs: [(b1, c), (b1, d), (c1, a), (c1, b), (c1, d), (c1, c)],
  )
  expect cuts_for(tree, 50) == [(e, :dead), (a1, :cankered), (b1, :broken), (c1, :rubbing(a))]
}

test "of two equal branches that rub, the one on the heavy side goes" {
  pair = [stick(a1, :east, 60), stick(b1, :north, 60)]
  expect cuts_for(with_frame(pair + [stick(e, :east, 90, start: 200)], rubs: [(a1, b1)]), 50)
    == [(b1, :rubbing(a1))]
  expect cuts_for(with_frame(pair + [stick(e, :north, 90, start: 200)], rubs: [(a1, b1)]), 50)
    == [(a1, :rubbing(b1))]
}

test "one cut cures two rubs, if the same branch is in both" {
  tree = with_frame([stick(a1, :east, 30), stick(b1, :north, 40), stick(a2, :west, 30)], rubs: [
    (a1, b1),
    (a2, b1),
  ])
  expect cuts_for(tree, 50) == [(b1, :rubbing(a1))]
}

test "a sound branch isn't cut for rubbing against a cankered one that's too large to go" {
  tree = with_frame(
    [stick(a1, :east, 20), stick(e, :north_east, 300, health: :cankered, start: 200)],
    rubs: [(a1, e)],
  )
  expect cuts_for(tree, 20) == []
  expect cuts_for(tree, 30) == [(e, :cankered)]
}

test "a sound branch isn't cut for rubbing against a shoot on cankered wood" {
  shoots = [stick(a1, :east, 20), stick(b1, :north, 20, is_kept: true)]
  expect cuts_for(with_frame(shoots, rubs: [(a1, b1)]), 20) == [(a1, :rubbing(b1))]
  cankered = stick(b, :east, 200, health: :cankered)
  expect cuts_for(with_frame([cankered] + shoots[..], rubs: [(a1, b1)]), 20) == []
}

test "two shoots that crowd each other cost one shoot, and not the branch that carries both" {
  a1b = Tag { ..a1, shoot: 2 }
  tree = with_frame([
    stick(a1, :north, 20, slope: :upright),
    stick(a1a, :north, 10),
    stick(a1b, :north, 10),
    stick(e, :south, 40, start: 200),
  ])
  expect cuts_for(tree, 20) == [(a1a, :crowding(a1b))]
}

test "if the owner keeps one of a rubbing pair, the other goes" {
  tree = with_frame([stick(a1, :east, 20, is_kept: true), stick(b1, :north, 60)], rubs: [(a1, b1)])
  expect cuts_for(tree, 20) == [(b1, :rubbing(a1))]
}

test "a small fault is left if curing it would make the tree lopsided" {
  steep = stick(c, :south, 200, slope: :upright)
  expect cuts_for(with_frame([steep]), 50) == []
  expect cuts_for(with_frame([steep, stick(e, :south, 200, start: 200)]), 50) == [(c, :upright)]
}

test "a damaged branch comes off whole, and its shoots aren't cut first" {
  tree = with_frame([stick(a1, :north, 50, health: :broken), stick(a1a, :east, 20, health: :dead)])
  expect cuts_for(tree, 20) == [(a1, :broken)]
  expect cuts_for(tree, 1) == [(a1a, :dead)]
}

test "a branch that another was cut for isn't then cut for crowding" {
  tree = with_frame(
    [
      stick(e, :north, 50, start: 200),
      stick(f, :north, 90, start: 210, is_kept: true),
      stick(a1, :north, 20),
    ],
    rubs: [(a1, e)],
  )
  made = [Cut { tag: a1, reason: :rubbing(e) }]
  expect advise(tree, 50, made: made).cuts == made
}

test "a branch that another was cut for doesn't then fall with its parent" {
  steep = stick(c, :south, 200, slope: :upright)
  shoots = [stick(e, :south, 200, start: 200), stick(b1, :south, 20), stick(c1, :east, 20)]
  tree = with_frame([steep] + shoots, rubs: [(b1, c1)])
  for_damage = [Cut { tag: b1, reason: :broken }]
  expect advise(tree, 50, made: for_damage).cuts
    == for_damage[..] + [Cut { tag: c, reason: :upright }]
  for_room = [Cut { tag: b1, reason: :rubbing(c1) }]
  expect advise(tree, 50, made: for_room).cuts == for_room
}

// These tests work out what's gone from each branch's line of parents, and not by `Tag.carries`.
fn falls(tag: Tag, cuts: [Cut]) -> Bool {
  cuts.any(cut => cut.tag == tag) or (tag.parent() is some(parent) and falls(parent, cuts))
}

test "on any tree, the advice keeps the brief's rules" (sketch: helpers.Sketch, limit: Limit) {
  tree = sketch.tree()
  cuts = advise(tree, limit).cuts
  var (taken, all) = (0, 0)
  for branch in tree.branches {
    volume = if branch.health == :dead { 0 } else { branch.thickness.pow(2) * branch.length }
    all += volume
    if falls(branch.tag, cuts) { taken += volume }
  }

  expect taken * 100 <= all * limit
  for at, cut in cuts {
    if cut.reason.other() is some(other) { expect not falls(other, cuts[..at + 1]) }
  }
}

test "whatever the owner has cut herself, the advice keeps the brief's rules" (
  sketch: helpers.Sketch,
  limit: Limit,
  reported: [helpers.Slot; 3],
) {
  tree = sketch.tree()
  today = time.Date.of(2027, 1, 9) else panic("that's a date")
  var planting = Planting("Cox", tree: tree)
  for slot in reported {
    tag = helpers.sketch_tags[slot]
    is_standing = tree.has(tag) and not falls(tag, planting.cuts())
    expect planting.report(tag, limit, today) == is_standing

    made = planting.cuts()
    plan = advise(tree, limit, made: made)
    [cut_so_far, taken] = [made, plan.cuts].map(cuts => {
      tree.branches.filter(branch => falls(branch.tag, cuts)).sum(branch => branch.live_wood())
    }) else panic("there are two")

    expect taken == cut_so_far or taken * 100 <= tree.live_wood() * limit
    for at in made.size..plan.cuts.size {
      if plan.cuts[at].reason.other() is some(other) {
        expect not falls(other, plan.cuts[..at + 1])
      }
    }

    for later in outlook.after(plan).next_winter {
      if later.fault.reason.other() is some(other) { expect not falls(other, plan.cuts) }
    }
  }
}

test "on any tree, dead wood goes unless it carries something live or kept" (
  sketch: helpers.Sketch,
  limit: Limit,
) {
  left = advise(sketch.tree(), limit).remaining().branches
  for branch in left {
    expect left.any(
      other => branch.tag.carries(other.tag) and (other.health != :dead or other.is_kept)
    )
  }
}

test "on any tree, each cut's reason is true of its branch" (sketch: helpers.Sketch, limit: Limit) {
  tree = sketch.tree()
  for next in advise(tree, limit).cuts {
    branch = tree.get(next.tag) else panic("an advised branch is there")
    expect match next.reason {
      :dead => branch.health == :dead
      :cankered => branch.health == :cankered
      :broken => branch.health == :broken
      :rubbing(other) => sketch.rubs.any(
        ((one, two)) => [helpers.sketch_tags[one], helpers.sketch_tags[two]].sorted()
          == [next.tag, other].sorted()
      )
      :crowding(other) => other.parent() == next.tag.parent()
        and tree.get(other) is some(sibling)
        and (sibling.start - branch.start).abs() < 40
      :inward => branch.tag.parent() is not none
      :upright => branch.slope == :upright
      :own => false
    }
  }
}

test "making a cut doesn't change the rest of the advice" (sketch: helpers.Sketch, limit: Limit) {
  tree = sketch.tree()
  cuts = advise(tree, limit).cuts
  for count in 1..=cuts.size { expect advise(tree, limit, made: cuts[..count]).cuts == cuts }
}
