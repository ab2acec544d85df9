// The example has 754,900 of live wood, as thickness squared times length. F has 48,400 of that,
// C 77,760, H 17,920, A2 23,040, and B 179,180, with another 22,680 in B1.
import test_tabs { BrowserTab, css, open_tab }
import ./steps { listed, make_cuts, open_example_cuts, shares, totals }

with test_tabs

test "the example's cuts are listed with their shares, and numbered on the right branches" {
  tab = open_example_cuts()
  expect listed(tab) == ["A1 is dead", "F has canker", "C rubs against B", "H crowds G"]
  expect shares(tab) == ["0.0%", "6.5%", "10.3%", "2.3%"]
  expect totals(tab) == ["0.0%", "19.1%", "20%"]
  expect tab.attribute(css(".planned"), "style") is some(style) and style.contains("95%")
  for at, name in ["A1", "F", "C", "H"] {
    expect tab.texts(css(".cut-mark[data-tag={name}]")) == ["{at + 1}"]
  }
}

test "each cut is explained in turn, and its branch leaves the drawing" {
  tab = open_example_cuts()
  expect tab.is_visible("Find it 65 cm along A, pointing south-west.")
  make_cuts(tab, 2)
  expect tab.is_visible("Cut 3 of 4") and tab.is_visible("Take off C. It rubs against B.")
  expect tab.attribute(css(".limb.marked"), "data-tag") == "C"
  expect tab.has_text(
    css(".why"),
    "Cutting B instead would take 26.7% of the live wood, and pass the limit.",
  )
  expect tab.texts(css(".advice dd"))[..2]
    == ["10.3% of the live wood", "goes from 10% north to 18% north-west"]
  expect totals(tab) == ["6.5%", "19.1%", "20%"]

  make_cuts(tab, 2)
  tab.reload()
  expect tab.is_visible("Put the saw away.") and totals(tab) == ["19.1%", "19.1%", "20%"]
  expect tab.texts(css(".tag")) == ["A", "A2", "B", "B1", "D", "E", "G"]
  expect tab.count(css(".limb:not(.gone)")) == 7 and tab.count(css(".rub")) == 0
}

test "a double click makes one cut, and Undo takes it back" {
  tab = open_example_cuts()
  tab.double_click("I’ve made this cut")
  expect tab.is_visible("Cut 2 of 4")
  test_tabs.wait(1s)
  steps.choose(tab, "Undo cut 1")
  expect tab.is_visible("Cut 1 of 4")
}

test "Undo hands back only the latest cut's wood" {
  tab = open_example_cuts()
  make_cuts(tab, 3)
  expect totals(tab) == ["16.8%", "19.1%", "20%"]
  steps.choose(tab, "Undo cut 3")
  tab.reload()
  expect tab.is_visible("Cut 3 of 4") and totals(tab) == ["6.5%", "19.1%", "20%"]
}

test "keeping a branch spends the limit elsewhere, until the owner reconsiders" {
  tab = open_example_cuts()
  make_cuts(tab, 2)
  steps.choose(tab, "I’d rather keep C")
  expect listed(tab) == ["A1 is dead", "F has canker", "H crowds G", "A2 shoots straight up"]
  steps.choose(tab, "Reconsider C")
  expect tab.is_visible("Take off C. It rubs against B.")
}

test "a cut says what comes off with it, and counts it" {
  tab = open_example_cuts()
  tab.click("Describe")
  tab.click(css(".tag", text: "F"))
  tab.click("Add a side branch")
  tab.click("Rubbing")
  tab.click("Save F1")
  tab.click("Cut")
  make_cuts(tab, 1)

  // F1 is 11 mm by 50 cm, which adds 6,050 to both F and the tree.
  expect tab.texts(css(".advice dd"))[0] == "7.2% of the live wood, including F1"
}

test "two tabs share one list of cuts, and one limit" {
  tab = open_example_cuts()
  other = open_tab("/?tree=0&stage=cuts")
  tab.click("I’ve made this cut")
  other.click("I’ve made this cut")
  expect tab.is_visible("Cut 3 of 4") and totals(tab) == totals(other)
}

test "a tab that hasn't heard of a cut can't record it again" {
  tab = open_example_cuts()
  steps.behind_its_back(tab, () => make_cuts(tab, 1))
  make_cuts(tab, 1)
  expect tab.is_visible("A1 is no longer standing, so nothing was recorded.")
  expect tab.is_visible("Cut 2 of 4")
}

test "a cut shows on the gauge, in the list of branches and on the first screen" {
  tab = open_example_cuts()
  make_cuts(tab, 2)
  expect tab.attribute(css(".used"), "style") is some(style) and style.contains("32%")
  tab.click("Describe")
  expect tab.texts(test_tabs.role(:treeitem)).filter(row => row.ends_with(" cut"))
    == ["A1 · 65 cm, south-west cut", "F · 160 cm, south-east cut"]
  tab.click("Which Branch to Cut")
  expect tab.texts(css(".caption small")) == ["9 branches, after 2 cuts"]
}

test "each tag hangs from its own branch's tip, and each number from its cut" {
  tab = open_example_cuts()
  for name in ["A", "B1", "C", "H"] {
    tip = steps.spine(tab, ".limb[data-tag={name}]")[10]
    string = tab.attribute(css(".tag[data-tag={name}] .string"), "d") else ""
    expect string.starts_with("M{tip}L")
  }

  for at, name in ["A1", "F", "C", "H"] {
    pointer = tab.attribute(css(".cutting-line[data-tag={name}] .pointer"), "d") else ""
    expect tab.attribute(css(".cut-mark", text: "{at + 1}"), "transform")
      == "translate({pointer.cut('L').1 else "nowhere"})"
  }
}

// G1 has 32,400 of live wood, which makes 787,300 in all, and G has 30,685.
fn open_with_cankered_g1(split_at: Int) -> BrowserTab {
  tab = steps.open_example()
  steps.damage(tab, "G", "Split or torn", split_at)
  steps.add_side(tab, "G", "Cankered", size: (18, 100))
  tab.click("Cut")
  tab
}

test "a split doesn't take the room of canker that's on another split branch" {
  tab = open_with_cankered_g1(0)
  steps.damage(tab, "C", "Split or torn", 0)
  steps.add_side(tab, "C", "Dead")
  tab.click("Cut")
  expect listed(tab)
    == ["A1 is dead", "F has canker", "G is split or torn", "C1 is dead", "A2 shoots straight up"]
  expect totals(tab)[1] == "17.1%"
  tab.click("Result")
  expect tab.has_text(css(".now li", showing: "G is split"), "8.0% of the live wood, including G1")
  expect steps.next_winter(tab).has("C is split or torn")
}

const hygiene = "Disinfect the blade afterward, and don’t compost the wood."

test "a cut that takes canker with it names it on Cut and Result, and calls for a clean blade" {
  (split_at, order, total) = each((0, "Take off G.", "17.1%"), (50, "Shorten G to 35 cm.", "15.5%"))
  tab = open_with_cankered_g1(split_at)
  expect listed(tab).map(title => title.cut(' ').0) == ["A1", "F", "G", "A2"]
  expect totals(tab)[1] == total
  make_cuts(tab, 2)
  expect tab.is_visible("{order} It is split or torn.")
  expect tab.has_text(css(".advice"), "G1 has canker") and tab.has_text(css(".advice"), hygiene)

  // It's still said once the cut has been made.
  for _ in 0..2 {
    tab.click("Result")
    expect tab.has_text(css(".now li", showing: "G is split"), "G1 has canker")
    tab.click("Cut")
    make_cuts(tab, 1)
  }
}

test "a cut that leaves canker to another gives no warning" {
  tab = open_with_cankered_g1(70)
  expect listed(tab)[1..4].sorted()
    == ["F has canker", "G is split or torn: shorten to 55 cm", "G1 has canker"]
  expect totals(tab)[1] == "14.6%"
  make_cuts(tab, 1)
  for _ in 0..2 {
    expect tab.has_text(css(".advice"), hygiene)
    make_cuts(tab, 1)
  }

  expect tab.is_visible("Shorten G to 55 cm. It is split or torn.")
  expect not tab.has_text(css(".advice"), "canker") and not tab.has_text(css(".advice"), hygiene)
}

test "next winter's list names canker that's to fall with another cut" {
  tab = open_with_cankered_g1(0)
  steps.report(tab, "A")
  tab.click("Result")
  expect tab.has_text(css(".next-winter li", showing: "G is split"), "G1 has canker")
}

test "a split doesn't take the room of a dead branch with a live shoot, and no canker is named" {
  set_time_limit(120s)
  tab = steps.open_example()
  for name in ["C", "G"] { steps.damage(tab, name, "Split or torn", 0) }
  steps.add_side(tab, "C", "Dead")
  steps.add_side(tab, "G", "Dead", size: (9, 100))
  steps.add_side(tab, "G1", "Sound", size: (18, 100))
  expect listed(tab)
    == ["A1 is dead", "F has canker", "G is split or torn", "C1 is dead", "A2 shoots straight up"]
  expect totals(tab)[1] == "17.1%"
  make_cuts(tab, 2)
  expect tab.texts(css(".advice dd"))[0] == "8.0% of the live wood, including G1 and G1a"
  expect not tab.has_text(css(".advice"), "canker") and not tab.has_text(css(".advice"), hygiene)
  expect steps.next_winter(tab).has("C is split or torn")
}

test "a kept dead shoot rules out the branch that carries it, and is watched" {
  tab = steps.open_example()
  steps.select(tab, "B1")
  for button in ["Change", "Health", "Dead", "Save B1", "Cut"] { tab.click(button) }
  make_cuts(tab, 1)
  steps.choose(tab, "I’d rather keep B1")
  make_cuts(tab, 1)
  expect tab.is_visible("Take off C. It rubs against B.") and totals(tab)[1] == "19.7%"
  expect tab.has_text(css(".why"), "Cutting B instead would take a branch that you’re keeping.")
  tab.click("Result")
  expect tab.texts(css(".watch li"))
    == ["B1 is dead You’ve chosen to keep it, or something that grows from it."]
}
