import ./branch { Branch }
import ./helpers { Sketch, a, a1, b, b1, c, d, e, stick, tree_of, with_frame }
import ./limit { Limit }
import ./plan { Refusal }
import ./tag { Tag }

fn outlook_for(more: [Branch], limit: Limit, rubs: [(Tag, Tag)] = []) -> Outlook {
  after(advice.advise(with_frame(more, rubs: rubs), limit))
}

test "a cut that doesn't fit this year is next winter's" {
  outlook = outlook_for(
    [stick(a1, :north, 60, health: :cankered), stick(b1, :east, 60, health: :broken)],
    10,
  )
  expect outlook.next_winter
    == [Chore { cut: Cut { tag: b1, reason: :broken }, hold: :refused(:over_limit) }]
  expect outlook.watch.is_empty()
}

test "next winter's limit is a share of what this winter leaves" {
  // A1 is 100 of 1,000 cm, and B1 is then 100 of 900, or 11.1%.
  shoots = [stick(a1, :north, 100, health: :cankered), stick(b1, :east, 100, health: :broken)]
  split = Cut { tag: b1, reason: :broken }
  expect outlook_for(shoots, 11) == Outlook {
    next_winter: [
      Chore { cut: Cut { ..split, to: 20, is_stage: true }, hold: :refused(:over_limit) },
    ],
    watch: [Worry { fault: split, hold: :refused(:second_cut) }],
  }

  expect outlook_for(shoots, 12)
    == Outlook { next_winter: [Chore { cut: split, hold: :refused(:over_limit) }], watch: [] }
}

test "a branch that no year's limit could cover, even in stages, isn't promised for next winter" {
  outlook = outlook_for([stick(e, :north, 300, health: :cankered, start: 200, slope: :upright)], 1)
  expect outlook.next_winter.is_empty()
  expect outlook.watch == [
    Worry {
      fault: Cut { tag: e, reason: :cankered },
      hold: :refused(:over_limit),
      is_too_large: true,
    },
  ]
}

test "the survivor of a rubbing pair isn't cut next winter either" {
  outlook = outlook_for([stick(a1, :east, 20), stick(b1, :north, 30)], 20, rubs: [(a1, b1)])
  expect outlook == Outlook { next_winter: [], watch: [] }
}

test "a fault that's held back says why" {
  kept = outlook_for([stick(a1, :north, 20, slope: :upright, is_kept: true)], 20)
  expect kept.watch == [Worry { fault: Cut { tag: a1, reason: :upright }, hold: :refused(:kept) }]

  shoots = [stick(a1, :north, 20, slope: :upright), stick(b1, :east, 20)]
  tree = with_frame(shoots, rubs: [(a1, b1)])
  spared = after(advice.advise(tree, 20, made: [Cut { tag: b1, reason: :rubbing(a1) }]))
  expect spared.next_winter
    == [Chore { cut: Cut { tag: a1, reason: :upright }, hold: :refused(:spared) }]
}

test "a cut that has to wait two winters isn't called too large" {
  shoots = [a1, b1, helpers.c1].map(tag => stick(tag, :north, 60, health: :cankered))
  outlook = outlook_for(shoots, 10)
  expect outlook.next_winter.size == 1
  expect outlook.watch.map(it => (it.hold, it.is_too_large)) == [(:refused(:over_limit), false)]
}

test "a pair is listed once, from the side that isn't kept" {
  outlook = outlook_for([stick(a1, :east, 20, is_kept: true)], 20, rubs: [(a1, b)])
  expect outlook.watch == [
    Worry {
      fault: Cut { tag: b, reason: :rubbing(a1) },
      hold: :refused(:over_limit),
      is_too_large: true,
    },
  ]
}

test "on any tree, every damaged branch is cut, left for next winter or watched" (
  sketch: Sketch,
  limit: Limit,
) {
  plan = advice.advise(sketch.tree(), limit)
  outlook = after(plan)
  both_winters = plan.cuts + outlook.next_winter.map(chore => chore.cut)
  for branch in plan.tree.branches {
    if cut.branch_after(plan.tree, branch.tag, both_winters)?.health is none | some(:sound) {
      continue
    }

    expect outlook.watch.any(it => it.fault.tag == branch.tag and it.fault.reason.is_damage())
  }
}

test "a kept branch is watched for its canker, and not just for its rub" {
  shoots = [
    stick(a1, :east, 20, health: :cankered, is_kept: true),
    stick(b1, :north, 30, health: :broken),
  ]
  outlook = outlook_for(shoots, 0, rubs: [(a1, b1)])
  expect outlook.watch.map(it => (it.fault.tag, it.fault.reason))
    == [(b1, :broken), (a1, :cankered)]
}

test "a shoot that rubs its own parent is watched for the real reason that it stays" {
  // A1 is 100 of 900 cm, so it's over a limit of 5%.
  (is_kept, limit, refusal) = each((true, 20, Refusal.kept), (false, 5, Refusal.over_limit))
  outlook = outlook_for([stick(a1, :north, 100, is_kept: is_kept)], limit, rubs: [(a, a1)])
  fault = Cut { tag: a1, reason: :rubbing(a) }
  expect outlook.watch == [Worry { fault, hold: :refused(refusal), is_too_large: not is_kept }]
}

// Whether the words for a delay are true of a fault, once the cuts of `winter` have been made.
fn is_true_after(winter: Plan, fault: Cut, hold: Hold, is_too_large: Bool = false) -> Bool {
  left = winter.remaining()
  after = cut.tree_after(left, [fault])
  falling = left.branches.filter(branch => not after.branches.has(branch))
  wood = left.live_wood() - after.live_wood()
  spent = winter.tree.live_wood() - left.live_wood()
  if is_too_large { return wood * 100 > left.live_wood() * winter.limit }
  match hold {
    :refused(:over_limit) =>
      spent > 0 and (spent + wood) * 100 > winter.tree.live_wood() * winter.limit
    :refused(:kept) => falling.any(branch => branch.is_kept)
    :other_is_ailing => fault.reason.other() is some(other)
      and left.branches.any(branch => branch.tag.carries(other) and branch.health != :sound)
    :refused(:spared) => falling.any(branch => winter.cuts.any(it => it.spares(branch)))
    :refused(:crowds_shortened(other)) => fault.reason == :crowding(other)
      and left.has(other)
      and winter.cuts.any(it => it.tag == other)
    :refused(:second_cut) => winter.cuts.any(it => it.tag == fault.tag and it.reason.is_damage())
    :refused(:not_there | :not_rubbing | :unsound) => false

    // Only a cut that the rules allow has been weighed.
    :outweighed => winter.refusal(fault) is none
  }
}

test "on any tree, the reason that's given for leaving a fault is true" (
  sketch: Sketch,
  limit: Limit,
) {
  plan = advice.advise(sketch.tree(), limit)
  outlook = after(plan)
  following = Plan(plan.remaining(), limit, made: outlook.next_winter.map(it => it.cut))
  for next in outlook.next_winter {
    // A stage that only next winter calls for waits because this winter's full cut has to.
    is_free = Survey(plan).hold(next.cut) is none
    full = Survey(plan).open.first_where(it => it.tag == next.cut.tag and it.reason.is_damage())
    fault = if is_free { full else panic("only a cut for damage can differ") } else { next.cut }

    expect is_true_after(plan, fault, next.hold)
    expect next.takes_the_rest == (next.cut.to is none and next.hold == :refused(:second_cut))
  }

  for it in outlook.watch {
    expect is_true_after(following, it.fault, it.hold, is_too_large: it.is_too_large)
  }
}

test "a cut that waits for the limit can be too large for the smaller tree, and become a stage" {
  // At 25%, A's 201 cm are within this year's 204, and over next year's 200.
  outlook = outlook_for(
    [stick(a, :north, 201, health: :cankered), stick(b1, :east, 15, health: :cankered)],
    25,
  )
  stage = Cut { tag: a, reason: :cankered, to: 20, is_stage: true }
  expect outlook.next_winter == [Chore { cut: stage, hold: :refused(:over_limit), cankered: [a] }]
}

test "a branch that crowds a shortened one waits a winter, whether or not they rubbed" {
  pair = [stick(a, :north, 200, health: :broken, damage_at: 195), stick(e, :north, 30, start: 110)]
  tree = with_frame(pair, rubs: if each(true, false) { [(a, e)] } else { [] })
  shortening = Cut { tag: a, reason: :broken, to: 180 }
  crowding = Cut { tag: e, reason: :crowding(a) }
  waiting = Chore { cut: crowding, hold: :refused(:crowds_shortened(a)) }
  expect advice.advise(tree, 20).cuts == [shortening]
  expect after(advice.advise(tree, 20)).next_winter == [waiting]

  // If her own cut has spent the limit, the shortening is next winter's, and the other waits again.
  outlook = after(advice.advise(tree, 20, made: [helpers.own(b, 30)]))
  expect outlook.next_winter.map(it => it.cut) == [shortening]
  expect outlook.watch
    == [Worry { fault: Cut { tag: a, reason: :crowding(e) }, hold: :refused(:second_cut) }]
}
