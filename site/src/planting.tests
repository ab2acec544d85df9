import ./helpers { a, a1, b, broken, c, d, pruning_day, stick, tree_of }

fn day(text: Str) -> Date { Date.parse(text) else panic("not a date") }

// A1 is a tenth of the live wood, and B is a fifth.
fn sample() -> Planting {
  sticks = [
    stick(a, :north, 200),
    stick(a1, :east, 50, start: 150),
    stick(b, :south, 100),
    stick(c, :west, 150),
    stick(d, :east, 100, health: :dead),
  ]
  Planting("Cox", tree: tree_of(sticks))
}

fn pruned() -> Planting {
  var planting = sample()
  expect planting.record(broken(a1), 25, pruning_day) == :as_advised
  planting
}

test "a cut isn't recorded twice, and past the limit it's the owner's own" {
  var planting = pruned()
  expect planting.record(broken(a1), 25, day("2027-01-10")) == :not_standing
  expect planting.record(broken(b), 25, day("2027-03-01")) == :as_own
  expect planting.cuts() == [broken(a1), Cut { tag: b, reason: :own }]
}

test "the limit renews ten months after the last cut of live wood, and no sooner" {
  var planting = pruned()
  expect planting.record(broken(b), 30, day("2027-02-20")) == :as_advised
  expect planting.record(Cut { tag: d, reason: :dead }, 30, day("2027-08-01")) == :as_advised
  planting.start_new_year(day("2027-12-19"))
  expect planting.made.size == 3
  planting.start_new_year(day("2027-12-20"))
  expect planting.made.is_empty() and planting.tree.branches.map(branch => branch.tag) == [a, c]
}

test "if only dead wood was taken, the year ends ten months after the first cut" {
  var planting = sample()
  expect planting.describe(stick(c, :west, 150, health: :dead), [])
  expect planting.renewal() is none and not planting.is_rested(day("9999-12-31"))
  expect planting.record(Cut { tag: d, reason: :dead }, 0, day("2027-04-30")) == :as_advised
  expect planting.record(Cut { tag: c, reason: :dead }, 0, day("2027-08-01")) == :as_advised
  expect planting.renewal() == day("2028-02-29")
}

test "if the clock is put back, the year still ends ten months after the latest live wood" {
  var planting = sample()
  expect planting.record(Cut { tag: d, reason: :dead }, 30, day("2037-01-09")) == :as_advised
  expect planting.record(broken(a1), 30, day("2027-02-20")) == :as_advised
  expect planting.record(broken(b), 30, day("2027-01-09")) == :as_advised
  expect planting.renewal() == day("2027-12-20")
}

test "a cut can't be hidden by changing or erasing its branch" {
  var planting = pruned()
  expect not planting.describe(stick(a1, :east, 5), [])
  planting.erase(a1)
  planting.erase(a)
  expect planting == pruned()
}

test "only the latest cut is taken back" {
  var planting = pruned()
  planting.take_back(b)
  expect planting == pruned()
  planting.take_back(a1)
  expect planting == sample()
}

test "taking back the second of two cuts leaves the first one counted" {
  var planting = pruned()
  expect planting.record(broken(b), 30, day("2027-01-10")) == :as_advised
  planting.take_back(a1)
  expect planting.cuts() == [broken(a1), broken(b)]
  planting.take_back(b)
  expect planting == pruned()
  expect planting.record(broken(b), 25, day("2027-01-10")) == :as_own
}

test "once one of a rubbing pair is ticked off, the other can't be for that rub" {
  var planting = sample()
  expect planting.describe(stick(b, :south, 100), [a1])
  (first, second) = each((a1, b), (b, a1))
  expect planting.record(Cut { tag: first, reason: :rubbing(second) }, 50, pruning_day)
    == :as_advised
  for reason in [cut.Reason.rubbing(first), :upright] {
    expect planting.record(Cut { tag: second, reason }, 50, pruning_day) == :as_own
    planting.take_back(second)
  }

  expect planting.record(broken(second), 50, pruning_day) == :as_advised
}

test "a branch can be shortened as far as its furthest side branch, even one that's been cut" {
  var planting = each(sample(), pruned())
  expect planting.describe(stick(helpers.a2, :west, 20, start: 40), [])
  expect not planting.describe(stick(a, :north, 145), [])
  expect planting.describe(stick(a, :north, 150), [])
  expect planting.tree.get(a1)?.start == 150
}

test "a branch that's erased and described again has lost its rubs, but is still spared" {
  var planting = sample()
  expect planting.describe(stick(b, :south, 100), [a1, c])
  expect planting.record(Cut { tag: a1, reason: :rubbing(b) }, 50, pruning_day) == :as_advised
  planting.erase(b)
  expect planting.describe(stick(b, :south, 100, slope: :upright), [])
  expect planting.tree.rubs.is_empty()
  expect planting.record(Cut { tag: b, reason: :upright }, 50, pruning_day) == :as_own
}

test "a spared branch that's erased no longer shields its parent" {
  var planting = sample()
  expect planting.describe(stick(helpers.a2, :east, 10), [a1])
  expect planting.record(Cut { tag: helpers.a2, reason: :rubbing(a1) }, 50, pruning_day)
    == :as_advised
  expect planting.record(Cut { tag: a, reason: :upright }, 50, pruning_day) == :as_own
  planting.take_back(a)
  planting.erase(a1)
  expect planting.record(Cut { tag: a, reason: :upright }, 50, pruning_day) == :as_advised
}

test "a reported cut spares what its advice would have, and an own cut spares nothing" {
  // B is a fifth of the live wood, and A1, which rubs it, is a tenth.
  (limit, reason, then) =
    each((10, cut.Reason.rubbing(b), Recorded.as_own), (9, cut.Reason.own, Recorded.as_advised))
  var planting = sample()
  expect planting.describe(stick(b, :south, 100), [a1])
  expect planting.report(a1, limit, pruning_day)
  expect planting.cuts() == [Cut { tag: a1, reason }]
  expect planting.record(Cut { tag: b, reason: :upright }, 50, pruning_day) == then
}

test "a report counts once, and dates the fresh limit as any cut does" {
  var planting = pruned()
  expect planting.report(a, 0, day("2027-02-20"))
  for tag in [a, a1, helpers.e] { expect not planting.report(tag, 0, day("2027-03-01")) }
  expect planting.cuts() == [broken(a1), Cut { tag: a, reason: :own }]
  expect planting.renewal() == day("2027-12-20")
}

test "a branch is shortened again and then taken, and Undo takes back only the cut that it names" {
  var planting = sample()
  for to in [some(branch.Centimeters(100)), some(50), none] {
    expect planting.report(c, 0, pruning_day, to: to)
    expect not planting.report(c, 0, pruning_day, to: to else 50)
  }

  planting.take_back(c, to: 50)
  expect planting.standing(c) is none
  for _ in 0..2 { planting.take_back(c) }
  expect planting.standing(c)?.length == 50
}

test "a shortened branch is fixed until the new year, when it stands at its new length" {
  var planting = sample()
  expect planting.report(a, 0, pruning_day, to: 150)
  shortened = copy planting
  expect not planting.describe(stick(a, :north, 300), [])
  expect not planting.describe(stick(a1, :east, 50, start: 155), [])
  expect not planting.describe(stick(helpers.a2, :east, 50, start: 155), [])
  planting.erase(a)
  expect planting == shortened

  // The side branch that stays is as free as any other.
  expect planting.describe(stick(helpers.a2, :east, 50, start: 150), [])
  planting.erase(a1)
  expect not planting.tree.has(a1)

  planting.start_new_year(day("2027-11-09"))
  expect planting.tree.get(a) == stick(a, :north, 150)
  expect planting.describe(stick(a, :north, 300), [])
}
