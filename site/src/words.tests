import messages
import ./advice
import ./helpers { a, a1, a2, stick }
import ./limit { Limit }
import ./tree { Tree }

with Intl = messages.English {}

fn method_for(thickness: branch.Millimeters, cankered: [Tag] = []) -> Text {
  method(Branch { ..stick(a, :north, 100), thickness }, Cut { tag: a, reason: :dead }, cankered)
}

test "the tool suits the thickness, and canker calls for a clean blade" {
  expect method_for(15).starts_with("Use secateurs.")
  expect method_for(16).starts_with("Use loppers") and method_for(30).starts_with("Use loppers")
  expect method_for(31).starts_with("Use a pruning saw. Take off most of its length first")
  expect method_for(20, cankered: [a]).contains("Disinfect")
    and not method_for(20).contains("Disinfect")
}

test "a lean is put into words" {
  [even, slight, heavy] = [19, 20, 40].map(size => poise(Lean { percent: size, toward: :west }))
    else panic("there are three")
  expect even == "What’s left is well balanced."
  expect slight == "What’s left is a little heavy to the west."
  expect heavy.starts_with("What’s left is heavy to the west.")
}

test "nobody is told to take most of the length off a thick branch that's only to be shortened" {
  expect method(
    Branch { ..stick(a, :north, 100), thickness: 40 },
    Cut { tag: a, reason: :broken, to: 80 },
    [],
  )
    == "Use a pruning saw. Take the weight off the end first, so that it can’t tear the bark. "
      + "Leave 80 cm, and cut just beyond an outward bud."
}

test "a stage says whether any damage stays" {
  split = stick(a, :north, 100, health: :broken, damage_at: 60)
  said =
    [60, 65].map(to => stage(split, Cut { tag: a, reason: :broken, to, is_stage: true }) else "")
  expect said.map(text => text.contains("damage stays")) == [false, true]
  expect said.all(text => text.starts_with("This is a stage"))
}

test "canker is named unless it's the cut's own reason" {
  for_canker = Cut { tag: a, reason: :cankered }
  expect canker(for_canker, [a]) is none
  expect canker(for_canker, [a, a1, a2]) == "A1 and A2 have canker, which comes off with this cut."
  expect canker(Cut { tag: a, reason: :upright }, [a])
    == "A has canker, which comes off with this cut."
}

fn cankered_length(tree: Tree) -> Int {
  tree.branches.filter(it => it.health == :cankered).sum(it => it.length - it.damage_at)
}

test "on any tree, an advised cut calls for a clean blade just if it lessens the cankered wood" (
  sketch: helpers.Sketch,
  limit: Limit,
) {
  plan = advice.advise(sketch.tree(), limit)
  for at, step in explanation.steps(plan) {
    before = cut.tree_after(plan.tree, plan.cuts[..at])
    is_cankered = cankered_length(cut.tree_after(before, [step.cut])) < cankered_length(before)
    expect method(step.branch, step.cut, step.cankered).contains("Disinfect") == is_cankered
    expect (title(step.cut) + (canker(step.cut, step.cankered) else "")).contains("canker")
      == is_cankered
  }
}
