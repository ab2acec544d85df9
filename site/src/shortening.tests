// Advised shortenings on the example tree, whose wood is given in cutting.tests. A centimeter of F
// has 484, and one of A or B has 1,156.
import test_tabs { BrowserTab, css, wait }
import ./steps { damage, listed, make_cuts, next_winter, open_example, set_limit, shares, totals }

with test_tabs

test "canker near a tip costs only the end of the branch, which is sound in the new year" {
  tab = open_example()
  damage(tab, "F", "Cankered", 60)
  expect listed(tab)
    == ["A1 is dead", "F has canker: shorten to 45 cm", "C rubs against B", "G crowds H"]
  expect shares(tab)[1] == "3.6%" and totals(tab)[1] == "17.9%"
  make_cuts(tab, 1)
  expect tab.is_visible("Shorten F to 45 cm. It has canker.")
  expect tab.has_text(
    css(".advice dl"),
    "Leave 45 cm, and cut just beyond an outward bud. Disinfect",
  )
  expect tab.count(css(".limb[data-tag=F]")) == 2 and tab.count(css(".limb.marked .canker")) == 3

  make_cuts(tab, 3)
  expect tab.is_visible("Put the saw away.") and tab.count(css(".limb:not(.gone) .canker")) == 0
  expect tab.count(css(".damage")) == 0
  wait(310 * 24h)
  tab.reload()
  tab.click("Start this winter’s pruning")
  steps.select(tab, "F")
  expect tab.has_text(css(".selected"), "22 mm thick and 45 cm long") and tab.is_visible("Change")
  expect tab.texts(test_tabs.role(:treeitem)).has("F · 160 cm, south-east")
}

test "a branch comes off whole once a shortening would leave under 20 cm" {
  tab = open_example()
  damage(tab, "F", "Cankered", 35)
  expect listed(tab)[1] == "F has canker: shorten to 20 cm" and shares(tab)[1] == "5.2%"
  damage(tab, "F", "Cankered", 30)
  expect listed(tab) == ["A1 is dead", "F has canker", "C rubs against B", "H crowds G"]
  expect totals(tab)[1] == "19.1%"
}

test "a split is cut back to a side branch, which ends the rub" {
  tab = open_example()
  damage(tab, "B", "Split or torn", 120)
  expect listed(tab) == ["A1 is dead", "F has canker", "B is split or torn: shorten to 80 cm"]
  expect totals(tab)[1] == "17.9%"
  tab.click("Result")
  expect tab.texts(css(".now .point")) == ["Leave 80 cm, and cut just beyond B1."]
  expect tab.texts(css(".check")) == ["Check that B no longer touches C."]
  expect tab.count(css(".after .limb:not(.gone)[data-tag=B1]")) == 1

  set_limit(tab, 50)
  expect not tab.has_text(css(".notes"), "rubs")

  // They still crowd, though neither is worth losing for that.
  expect tab.texts(css(".watch li"))
    == ["B crowds C For now, the cut would cost more in wood and balance than it would cure."]
  damage(tab, "B", "Split or torn", 130)
  tab.click("Result")
  expect tab.texts(css(".now .point")) == ["Leave 115 cm, and cut just beyond an outward bud."]
}

test "a shortening counts the side branch that it takes, and waits if it doesn't fit" {
  tab = open_example()
  damage(tab, "B", "Split or torn", 90)
  expect listed(tab) == ["A1 is dead", "F has canker", "H crowds G", "A2 shoots straight up"]
  expect totals(tab)[1] == "11.9%"
  expect next_winter(tab) == ["B is split or torn: shorten to 75 cm"]
  expect tab.count(css(".after .limb[data-tag=B]")) == 2 and tab.count(css(".after .later")) == 2

  set_limit(tab, 25)
  expect listed(tab)[2] == "B is split or torn: shorten to 75 cm"
  make_cuts(tab, 2)
  expect tab.texts(css(".advice dd"))[0] == "15.2% of the live wood, including B1"
}

test "a shortening that would take a kept shoot isn't made, and a dead shoot isn't cut back to" {
  tab = steps.open_example_cuts()
  steps.choose(tab, "I’d rather keep A1")
  damage(tab, "A", "Cankered", 75)
  expect listed(tab) == ["F has canker", "C rubs against B", "H crowds G"]
  damage(tab, "A", "Cankered", 95)
  expect listed(tab) == ["F has canker", "A has canker: shorten to 80 cm", "H crowds G"]
  expect totals(tab)[1] == "19.6%"
  tab.click("Result")
  expect tab.texts(css(".now .point")) == ["Leave 80 cm, and cut just beyond an outward bud."]
}

test "a reported shortening keeps its reason only if it's exactly the advised cut" {
  tab = open_example()
  damage(tab, "F", "Cankered", 60)
  left = each(45, 70, 60, 0)
  steps.report(tab, "F", left: left)
  expected: List<Text> = match left {
    45 => ["F has canker: shorten to 45 cm"]
    70 => ["F was your own cut: shortened to 70 cm", "F has canker: shorten to 45 cm"]
    60 => ["F was your own cut: shortened to 60 cm"]
    else => ["F was your own cut"]
  }

  expect listed(tab).filter(cut => cut.starts_with("F")) == expected
  if left == 70 {
    expect shares(tab)[..3] == ["2.0%", "0.0%", "1.6%"]

    // She can't change it now, but she can still keep what's left.
    make_cuts(tab, 1)
    steps.choose(tab, "I’d rather keep F")
    expect tab.is_visible("You’re keeping F.")
      and listed(tab).count(cut => cut.starts_with("F")) == 1
  }
}

test "no branch is cut to make room for a stub, and next winter's list says why it waits" {
  tab = open_example()
  damage(tab, "G", "Split or torn", 40)
  set_limit(tab, 25)
  expect listed(tab) == [
    "A1 is dead",
    "F has canker",
    "G is split or torn: shorten to 25 cm",
    "C rubs against B",
    "A2 shoots straight up",
  ]
  expect totals(tab)[1] == "22.7%"
  tab.click("Result")
  expect tab.texts(css(".next-winter li")) == ["H crowds G It waits because G is being shortened."]
}

test "a branch that the owner has shortened may itself go for crowding, and the page says why" {
  tab = open_example()
  steps.report(tab, "G", left: 25)
  set_limit(tab, 25)
  expect listed(tab).filter(cut => cut.contains("crowds")) == ["G crowds H"]
  make_cuts(tab, 3)
  expect tab.has_text(css(".why"), "H isn’t cut to make room for a branch that’s been shortened.")
}

// Four equal main branches that point four ways. A is split at its base.
fn open_split_tree() -> BrowserTab {
  tab = steps.open_first_question()
  steps.answer(tab, 60, "north", 30, 100, health: "Split or torn")
  tab.click("Save A")
  for (name, height, direction) in [("B", 80, "east"), ("C", 100, "south"), ("D", 120, "west")] {
    tab.click("Next main branch")
    steps.answer(tab, height, direction, 30, 100)
    tab.click("Next")
    tab.click("Save {name}")
  }

  tab
}

test "damage on a large branch is treated in stages, and next winter carries the work on" {
  set_time_limit(120s)
  tab = open_split_tree()
  for percent in [20, 30] {
    set_limit(tab, percent)
    expect listed(tab) == ["A is split or torn: shorten to 20 cm, as a stage"]
      and totals(tab)[1] == "20.0%"
    expect tab.has_text(css(".why"), "This is a stage")
      and tab.has_text(css(".why"), "damage stays")
    expect next_winter(tab) == ["A is split or torn: take off the rest"]
    expect tab.has_text(css(".now"), "This is a stage")
  }

  set_limit(tab, 4)
  expect listed(tab).is_empty() and tab.is_visible("Nothing to cut this winter.")
  expect tab.texts(css(".damage")) == ["Some damage stays. A is split or torn."]

  set_limit(tab, 10)
  expect listed(tab) == ["A is split or torn: shorten to 60 cm, as a stage"]
  make_cuts(tab, 1)
  set_limit(tab, 50)
  tab.reload()
  expect listed(tab) == ["A is split or torn: shorten to 60 cm, as a stage"]
  expect tab.texts(css(".damage")) == ["Some damage stays. A is split or torn."]
  set_limit(tab, 10)
  expect next_winter(tab) == ["A is split or torn: shorten to 25 cm, as a stage"]
}

// Makes the advised cut of F to 45 cm, while answers are open about it or about a new side branch.
fn shorten_under(button: Str) -> BrowserTab {
  tab = open_example()
  damage(tab, "F", "Cankered", 60)
  for next in [button, "Rubbing", "Cut"] { tab.click(next) }
  make_cuts(tab, 2)
  tab
}

test "answers that a shortening has overtaken aren't saved" {
  tab = shorten_under("Change")
  for button in ["Finish them", "Save F"] { tab.click(button) }
  expect tab.is_visible("That wasn’t saved, since the branch has been cut or erased.")
}

test "a side branch that a shortening has left in the air is asked about again" {
  tab = shorten_under("Add a side branch")
  for button in ["Finish them", "Save F1"] { tab.click(button) }
  expect tab.is_visible("That wasn’t saved, since it starts beyond the end of a shortened branch.")
  tab.type("Distance from its base", "40")
  for button in ["Rubbing", "Save F1"] { tab.click(button) }
  expect tab.has_text(css(".selected"), "40 cm along F")
}

test "answers that a shortening has overtaken don't come back in the new year" {
  tab = shorten_under(each("Change", "Add a side branch"))
  wait(310 * 24h)
  tab.reload()
  tab.click("Start this winter’s pruning")
  expect tab.is_visible("8 main branches so far")
}
