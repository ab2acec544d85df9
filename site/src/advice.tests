import ./branch { Branch }
import ./compass
import ./helpers { a, a1, a1a, a2, b, b1, c, c1, d, e, f, pruning_day, stick, tree_of, with_frame }
import ./outlook
import ./planting { Planting }

fn cuts_for(tree: Tree, limit: Limit) -> List<(Tag, Reason)> {
  advise(tree, limit).cuts.map(cut => (cut.tag, cut.reason))
}

expect cuts_for(Tree(), 20) == []
expect cuts_for(with_frame([]), 50) == []

test "dead wood comes first, then canker, then rubbing, for as long as the limit lasts" {
  tree = with_frame(
    [
      stick(a1, :north_east, 50),
      stick(b1, :east, 50, health: :cankered),
      stick(e, :south, 300, health: :dead),
    ],
    rubs: [(a1, b)],
  )
  expect cuts_for(tree, 12) == [(e, :dead), (b1, :cankered), (a1, :rubbing(b))]
  expect cuts_for(tree, 11) == [(e, :dead), (b1, :cankered)]
  expect cuts_for(tree, 0) == [(e, :dead)]
}

test "the worse fault comes first, even if a later cut would cure more" {
  tree = with_frame(
    [
      stick(c1, :south, 20),
      stick(b1, :east, 20, health: :broken, slope: :upright),
      stick(a1, :north, 20, health: :cankered, slope: :upright),
      stick(e, :west, 20, health: :dead),
    ],
    rubs: [(b1, c), (b1, d), (c1, a), (c1, b), (c1, d), (c1, c)],
  )
  expect cuts_for(tree, 50) == [(e, :dead), (a1, :cankered), (b1, :broken), (c1, :rubbing(a))]
}

test "of two equal branches that rub, the one on the heavy side goes" {
  pair = [stick(a1, :east, 60), stick(b1, :north, 60)]
  expect cuts_for(with_frame(pair + [stick(e, :east, 90, start: 200)], rubs: [(a1, b1)]), 50)
    == [(b1, :rubbing(a1))]
  expect cuts_for(with_frame(pair + [stick(e, :north, 90, start: 200)], rubs: [(a1, b1)]), 50)
    == [(a1, :rubbing(b1))]
}

test "one cut cures two rubs, if the same branch is in both" {
  tree = with_frame([stick(a1, :east, 30), stick(b1, :north, 40), stick(a2, :west, 30)], rubs: [
    (a1, b1),
    (a2, b1),
  ])
  expect cuts_for(tree, 50) == [(b1, :rubbing(a1))]
}

test "a sound branch isn't cut for rubbing against a cankered one that's too large to go" {
  tree = with_frame(
    [stick(a1, :east, 10), stick(e, :north_east, 300, health: :cankered, start: 200)],
    rubs: [(a1, e)],
  )

  // At 1%, A1 would fit, and no stage does.
  expect cuts_for(tree, 1) == []
  expect advise(tree, 20).cuts == [Cut { tag: e, reason: :cankered, to: 80, is_stage: true }]
  expect advise(tree, 30).cuts == [Cut { tag: e, reason: :cankered }]
}

test "a sound branch isn't cut for rubbing against a shoot on cankered wood" {
  shoots = [stick(a1, :east, 20), stick(b1, :north, 20, is_kept: true)]
  expect cuts_for(with_frame(shoots, rubs: [(a1, b1)]), 20) == [(a1, :rubbing(b1))]
  cankered = stick(b, :east, 200, health: :cankered)
  expect advise(with_frame([cankered] + shoots[..], rubs: [(a1, b1)]), 20).cuts
    == [Cut { tag: b, reason: :cankered, to: 100, back_to: b1, is_stage: true }]
}

test "two shoots that crowd each other cost one shoot, and not the branch that carries both" {
  a1b = Tag { ..a1, shoot: 2 }
  tree = with_frame([
    stick(a1, :north, 20, slope: :upright),
    stick(a1a, :north, 10),
    stick(a1b, :north, 10),
    stick(e, :south, 40, start: 200),
  ])
  expect cuts_for(tree, 20) == [(a1a, :crowding(a1b))]
}

test "if the owner keeps one of a rubbing pair, the other goes" {
  tree = with_frame([stick(a1, :east, 20, is_kept: true), stick(b1, :north, 60)], rubs: [(a1, b1)])
  expect cuts_for(tree, 20) == [(b1, :rubbing(a1))]
}

test "a small fault is left if curing it would make the tree lopsided" {
  steep = stick(c, :south, 200, slope: :upright)
  expect cuts_for(with_frame([steep]), 50) == []
  expect cuts_for(with_frame([steep, stick(e, :south, 200, start: 200)]), 50) == [(c, :upright)]
}

test "a damaged branch comes off whole, and its shoots aren't cut first" {
  tree = with_frame([stick(a1, :north, 50, health: :broken), stick(a1a, :east, 20, health: :dead)])
  expect cuts_for(tree, 20) == [(a1, :broken)]
  expect cuts_for(tree, 1) == [(a1a, :dead)]
}

test "a branch that another was cut for isn't then cut for crowding" {
  tree = with_frame(
    [
      stick(e, :north, 50, start: 200),
      stick(f, :north, 90, start: 210, is_kept: true),
      stick(a1, :north, 20),
    ],
    rubs: [(a1, e)],
  )
  made = [Cut { tag: a1, reason: :rubbing(e) }]
  expect advise(tree, 50, made: made).cuts == made
}

test "a branch that another was cut for doesn't then fall with its parent" {
  steep = stick(c, :south, 200, slope: :upright)
  shoots = [stick(e, :south, 200, start: 200), stick(b1, :south, 20), stick(c1, :east, 20)]
  tree = with_frame([steep] + shoots, rubs: [(b1, c1)])
  for_damage = [Cut { tag: b1, reason: :broken }]
  expect advise(tree, 50, made: for_damage).cuts
    == for_damage[..] + [Cut { tag: c, reason: :upright }]
  for_room = [Cut { tag: b1, reason: :rubbing(c1) }]
  expect advise(tree, 50, made: for_room).cuts == for_room
}

// These tests work out what's left from each branch's line of parents, and not by `Cut.takes`.
fn length_after(tree: Tree, tag: Tag, cuts: [Cut]) -> Int {
  branch = tree.get(tag) else return 0
  if tag.parent() is some(parent) {
    is_beyond = cuts.any(cut => cut.tag == parent and branch.start > (cut.to else 0))
    if is_beyond or length_after(tree, parent, cuts) == 0 { return 0 }
  }

  cuts.filter(cut => cut.tag == tag).map(cut => Int(cut.to else 0)).min() else branch.length
}

fn volume_after(tree: Tree, cuts: [Cut]) -> Int {
  live_branches = tree.branches.filter(branch => branch.health != :dead)
  live_branches.sum(branch => branch.thickness.pow(2) * length_after(tree, branch.tag, cuts))
}

fn expect_the_rules(plan: Plan) {
  (tree, cuts) = (plan.tree, plan.cuts)
  (all, left) = (volume_after(tree, []), volume_after(tree, cuts))
  expect plan.remaining().live_wood() == left and cut.live_wood_gone(tree, cuts) == all - left
  expect left == volume_after(tree, plan.made()) or (all - left) * 100 <= all * plan.limit
  for at in plan.made_count..cuts.size {
    next = cuts[at]
    if next.reason.other() is some(other) { expect length_after(tree, other, cuts[..at + 1]) > 0 }
    if next.reason is :rubbing(other) {
      expect cuts[..at].all(earlier => earlier.tag != next.tag and earlier.tag != other)
    }

    // Nor is it shortened later in the list.
    if next.reason is :crowding(other) { expect cuts.all(any_cut => any_cut.tag != other) }

    if next.to is some(to) {
      expect to >= 20 and (next.is_stage or to + 15 <= (tree.get(next.tag)?.damage_at else 0))
      expect cuts[at + 1..].all(later => later.tag != next.tag)
    }
  }

  for later in outlook.after(plan).next_winter {
    if later.cut.reason.other() is some(other) { expect length_after(tree, other, cuts) > 0 }
    if later.cut.reason is :rubbing(other) {
      expect cuts.all(made => made.tag != later.cut.tag and made.tag != other)
    }
  }
}

test "on any tree, the advice keeps the brief's rules" (sketch: helpers.Sketch, limit: Limit) {
  expect_the_rules(advise(sketch.tree(), limit))
}

test "whatever the owner has cut herself, the advice keeps the brief's rules" (
  sketch: helpers.Sketch,
  limit: Limit,
  reported: [(helpers.Slot, branch.Centimeters?); 3],
) {
  tree = sketch.tree()
  var planting = Planting("Cox", tree: tree)
  for (slot, to) in reported {
    tag = helpers.sketch_tags[slot]
    is_standing = length_after(tree, tag, planting.cuts()) > (to else 0)
    expect planting.report(tag, limit, pruning_day, to: to) == is_standing
    expect_the_rules(advise(tree, limit, made: planting.cuts()))
  }
}

test "on any tree, dead wood goes unless it carries something live or kept" (
  sketch: helpers.Sketch,
  limit: Limit,
) {
  left = advise(sketch.tree(), limit).remaining().branches
  for branch in left {
    expect left.any(
      other => branch.tag.carries(other.tag) and (other.health != :dead or other.is_kept)
    )
  }
}

test "on any tree, each cut's reason is true of its branch" (sketch: helpers.Sketch, limit: Limit) {
  tree = sketch.tree()
  for next in advise(tree, limit).cuts {
    branch = tree.get(next.tag) else panic("an advised branch is there")
    expect match next.reason {
      :dead => branch.health == :dead
      :cankered => branch.health == :cankered
      :broken => branch.health == :broken
      :rubbing(other) => sketch.rubs.any(
        ((one, two)) => [helpers.sketch_tags[one], helpers.sketch_tags[two]].sorted()
          == [next.tag, other].sorted()
      )
      :crowding(other) => other.parent() == next.tag.parent()
        and tree.get(other) is some(sibling)
        and (sibling.start - branch.start).abs() < 40
      :inward => branch.tag.parent() is not none
      :upright => branch.slope == :upright
      :own => false
    }
  }
}

test "making a cut doesn't change the rest of the advice" (sketch: helpers.Sketch, limit: Limit) {
  tree = sketch.tree()
  cuts = advise(tree, limit).cuts
  for count in 1..=cuts.size { expect advise(tree, limit, made: cuts[..count]).cuts == cuts }
}

test "a shoot is cut first if it's on the wood that stays, and not if it's beyond the cut" {
  cankered = stick(a, :north, 200, health: :cankered, damage_at: 165)
  shoots = [
    stick(a1, :east, 20, health: :dead, start: 150),
    stick(a2, :west, 20, health: :dead, start: 155),
  ]
  expect cuts_for(with_frame([cankered] + shoots[..]), 20) == [(a1, :dead), (a, :cankered)]
}

test "once its parent is cut back to sound wood, a shoot's rub is dealt with" {
  cankered = stick(b, :east, 200, health: :cankered, damage_at: 195)
  shoots = [stick(a1, :east, 20), stick(b1, :north, 20, is_kept: true)]
  expect cuts_for(with_frame([cankered] + shoots[..], rubs: [(a1, b1)]), 20)
    == [(b, :cankered), (a1, :rubbing(b1))]
}

fn stages_for(more: [Branch], limit: Limit, rubs: [(Tag, Tag)] = []) -> List<(Tag, Int)> {
  cuts = advise(with_frame(more, rubs: rubs), limit).cuts
  cuts.map(cut => (cut.tag, if cut.is_stage { cut.to else 0 } else { 0 }))
}

test "stages come after other cuts for damage and before rubbing, canker first and then by tag" {
  // The limit is 172 of 860 cm, and B1 takes 10 of that. A stage takes 160, and A1 would take 50.
  shoots = [stick(a1, :north, 50, start: 20), stick(b1, :east, 10, health: :broken)]
  split = [stick(b, :east, 200, health: :broken), stick(c, :south, 200, health: :broken)]
  expect stages_for(shoots + split[..], 20, rubs: [(a1, d)]) == [(b1, 0), (b, 40)]
  cankered = stick(d, :west, 200, health: :cankered)
  expect stages_for(shoots + split[..] + [cankered], 20) == [(b1, 0), (d, 40)]
}

test "a stage takes at least 20 cm, and can clear the damage" {
  // The cut to sound wood takes 45 of 800 cm.
  cankered = stick(a, :north, 200, health: :cankered, damage_at: 170)
  expect [2, 3, 4, 6].map(limit => stages_for([cankered], limit))
    == [[], [(a, 180)], [(a, 170)], [(a, 0)]]
}

test "a stage is no deeper than is worth making, and stops at a kept side branch" {
  split = stick(a, :north, 300, health: :broken)
  expect stages_for([split, stick(a1, :east, 5, start: 150, is_kept: true)], 30) == [(a, 150)]

  // Taking 40 cm costs 20 points for wood and 50 for lean, and 45 cm would cost all 80.
  lopsided = tree_of([stick(a, :north, 100, health: :broken), stick(b, :south, 100)])
  expect advise(lopsided, 50).cuts.map(cut => cut.to) == [60]
}

test "on any tree, a stage is advised only where the full cut is too much, and is less" (
  sketch: helpers.Sketch,
  limit: Limit,
) {
  plan = advise(sketch.tree(), limit)
  for at, next in plan.cuts {
    if not next.is_stage { continue }
    before = Survey(Plan(plan.tree, limit, made: plan.cuts[..at]))
    full = before.open.first_where(it => it.tag == next.tag) else panic("it's damaged")
    to = next.to else panic("a stage is a shortening")
    expect full.reason == next.reason and to > (full.to else 0) and to % 5 == 0
    expect length_after(plan.tree, next.tag, before.plan.cuts) - to >= 20
    wood = before.left.live_wood() - volume_after(before.left, [full])
    expect wood * 100 > plan.tree.live_wood() * limit or before.worth(full) <= 0
    expect before.hold(next) is none
    for deeper in 20..to by 5 {
      expect deeper <= (full.to else 0) or before.hold(Cut { ..next, to: deeper }) is not none
    }
  }
}

test "no branch is cut for crowding one that's shortened, whoever shortens it" {
  small = stick(e, :north, 30, start: 110)
  expect cuts_for(with_frame([small]), 20) == [(e, :crowding(a))]
  split = stick(a, :north, 200, health: :broken, damage_at: 195)
  expect cuts_for(with_frame([small, split]), 20) == [(a, :broken)]
  made = [helpers.own(a, 180)]
  expect advise(with_frame([small]), 20, made: made).cuts == made
}

test "crowding a shortened branch doesn't tip the scales for another fault" {
  // E costs 12 points for wood and about 28 for lean. It earns 25 for being upright, and 30 more
  // for crowding.
  pair = [stick(a, :north, 100, is_kept: true), stick(e, :north, 100, start: 110, slope: :upright)]
  expect cuts_for(with_frame(pair), 20) == [(e, :crowding(a))]
  made = [helpers.own(a, 95)]
  expect advise(with_frame(pair), 20, made: made).cuts == made
}

test "canker on split wood goes with it if that leaves the other canker its room, or else alone" {
  // Of 1,000 cm, each split branch is 40, and the canker on it is 60.
  pairs = [
    stick(a1, :north, 40, health: :broken),
    stick(a1a, :north, 60, health: :cankered),
    stick(b1, :east, 40, health: :broken),
    stick(Tag { ..b1, shoot: 1 }, :east, 60, health: :cankered),
  ]
  reasons = [12, 16, 20].map(limit => cuts_for(with_frame(pairs), limit).map(cut => cut.1))
  expect reasons == [[:cankered, :cankered], [:broken, :cankered], [:broken, :broken]]
}

test "a later cut doesn't tip the balance against one that's waiting to fall with another" {
  // Without C, taking A1 and its live shoot would cost as much in wood and lean as it cures.
  (shoot, opposite) = each<(Length, Length)>((61, 66), (59, 61))
  tree = Ailing {
    healths: [:broken, :dead, :sound, :dead, :sound, :sound, :cankered, :dead, :dead, :dead],
    lengths: [20, 20, shoot, 20, opposite, 20, 20, 20, 20, 20],
    places: [0; 10],
  }.tree()

  left = advise(tree, 44).remaining()
  expect not left.has(a1) and not left.has(c)
}

table place_in_readme(reason: Reason, is_stage: Bool) -> Int {
  _         | true => 3
  :dead     | _    => 0
  :cankered | _    => 1
  :broken   | _    => 2
  _         | _    => 4
}

// Every branch is damaged or nearly, and of a like size, so the limit is tight and lean hardly
// counts.
data Ailing { healths: [branch.Health; 10], lengths: [Length; 10], places: [helpers.Slot; 10] }

type Length = Int where 20 <= it <= 120

fn Ailing.tree(self) -> Tree {
  tree_of(
    List.filled_by(
      10,
      at => stick(
        helpers.sketch_tags[at],
        compass.Direction.all[at * 3 % 8],
        @lengths[at],
        health: @healths[at],
        start: 20,
        damage_at: if @places[at] < 5 { 0 } else { @lengths[at] * @places[at] / 10 },
      ),
    )
  )
}

fn expect_the_order(plan: Plan) {
  at_the_end = Survey(plan)
  for fault in at_the_end.open {
    place = place_in_readme(fault.reason, false)
    if place > 1 or at_the_end.hold(fault) != :refused(:over_limit) { continue }

    // Without the cuts for later faults, it would have to wait all the same. Any wood that fell
    // with them and is as urgent as this is still counted.
    later = plan.cuts.filter(next => place_in_readme(next.reason, next.is_stage) > place)
    as_urgent = Survey(Plan(plan.tree, plan.limit)).open.filter(other => {
      place_in_readme(other.reason, false) <= place and cut.is_gone(plan.tree, other.tag, later)
    })

    rest = plan.cuts.filter(next => not later.has(next)) + as_urgent
    without = Survey(Plan(plan.tree, plan.limit, made: rest))
    cure = without.open.first_where(it => it.tag == fault.tag) else panic("it's still damaged")
    expect without.hold(cure) is not none
  }
}

test "on any tree, no canker or dead branch waits because a later fault took its room" (
  sketch: helpers.Sketch,
  ailing: Ailing,
  limit: Limit,
) {
  for tree in [sketch.tree(), ailing.tree()] { expect_the_order(advise(tree, limit)) }
}
