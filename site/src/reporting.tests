import test_tabs { BrowserTab, css, open_tab }
import ./steps { listed, make_cuts, next_winter, open_example_cuts, report, shares, spine, totals }

with test_tabs

// Presses "I've cut this" for a branch, and returns what the question then says.
fn ask(tab: BrowserTab, name: Str, left: Int? = none) -> ignorable Text {
  steps.select(tab, name)
  tab.click("I’ve cut this")
  if left is some(centimeters) { tab.type("How much is left", "{centimeters}") }
  tab.texts(css("dialog p")).join(" ")
}

test "a cut that a lower limit has dropped from the advice can still be counted" {
  tab = open_example_cuts()
  make_cuts(tab, 1)
  tab.visit("/?limit=6")
  tab.click("The example tree")
  report(tab, "F")
  expect listed(tab) == ["A1 is dead", "F was your own cut"]
  expect totals(tab) == ["6.5%", "6.5%", "6%"] and tab.is_visible("Put the saw away.")
  expect tab.has_text(css(".gauge .alert"), "over the limit")
  expect next_winter(tab) == ["H crowds G", "A2 shoots straight up"]
}

// Each of the example's branches, with its own live wood. They come to 754,900.
const woods: List<(Text, Int)> = [
  ("A", 173_400), ("A1", 0), ("A2", 23_040), ("B", 179_180), ("B1", 22_680), ("C", 77_760),
  ("D", 98_000), ("E", 83_835), ("F", 48_400), ("G", 30_685), ("H", 17_920),
]

test "whichever standing branch is cut, it can be counted, once and with all that grew from it" {
  set_time_limit(120s)
  (name, is_late) = (each(woods).0, each(false, true))
  tab = open_example_cuts()

  // Late in the work, B and G are spared, A2 is kept, and nearly all the limit is spent.
  earlier: List<Text> = if is_late { ["A1", "F", "C", "H"] } else { [] }
  if is_late {
    make_cuts(tab, 4)
    steps.set_limit(tab, 30)
    steps.choose(tab, "I’d rather keep A2")
    steps.set_limit(tab, 20)
  }

  if not earlier.has(name) { report(tab, name) }
  steps.select(tab, name)
  expect not tab.is_visible("I’ve cut this")
  gone = woods.filter(((other, _)) => other.starts_with(name) or earlier.has(other))
  tenths = (gone.sum(((_, wood)) => wood) * 1000).ceil_div(754_900)
  tab.click("Cut")
  expect totals(tab)[0] == "{tenths / 10}.{tenths % 10}%"
}

test "an own cut is numbered, drawn, printed and undone like any other" {
  tab = open_example_cuts()
  report(tab, "D")
  for _ in 0..2 {
    expect listed(tab) == ["D was your own cut", "A1 is dead", "F has canker"]
    expect shares(tab) == ["13.0%", "0.0%", "6.4%"]
    expect totals(tab) == ["13.0%", "19.4%", "20%"] and tab.is_visible("Cut 2 of 3")
    expect tab.count(css(".limb:not(.gone)[data-tag=D]")) == 0
    expect next_winter(tab) == ["C rubs against B", "H crowds G", "A2 shoots straight up"]
    expect tab.texts(css(".now li"))[0]
      == "1 D was your own cut Done 115 cm up the trunk, pointing north. Takes 13.0% of the live wood."
    expect tab.texts(css(".before .cut-mark[data-tag=D]")) == ["1"]
    expect tab.has_text(css(".renewal"), "January 1, 2028")
    tab.reload()
  }

  tab.click("Cut")
  steps.choose(tab, "Undo cut 1")
  expect listed(tab) == ["A1 is dead", "F has canker", "C rubs against B", "H crowds G"]
  expect totals(tab) == ["0.0%", "19.1%", "20%"]
}

test "an advised cut that's made out of order keeps its reason" {
  tab = open_example_cuts()
  report(tab, "C")
  expect listed(tab) == ["C rubs against B", "A1 is dead", "F has canker", "H crowds G"]
  expect tab.texts(css(".made .what")) == ["C rubs against B"]
  expect totals(tab) == ["10.4%", "19.1%", "20%"]
}

test "a cut past the limit is asked about first, and its rub then costs no other branch" {
  tab = open_example_cuts()
  saved = tab.stored(:unsent, "garden")
  expect ask(tab, "B")
    == "It starts 85 cm up the trunk, pointing east. Cutting it takes 26.8% of the live wood, "
      + "including B1. That makes 26.8% this year, which passes the limit of 20%."
  if each(true, false) { tab.click("No") } else { tab.press("escape") }
  expect tab.stored(:unsent, "garden") == saved

  report(tab, "B")
  expect listed(tab) == ["B was your own cut", "A1 is dead"]
  steps.set_limit(tab, 50)
  expect listed(tab)[1..] == ["A1 is dead", "F has canker", "H crowds G", "A2 shoots straight up"]
  expect totals(tab) == ["26.8%", "38.6%", "50%"]
  expect next_winter(tab).is_empty() and tab.count(css(".watch")) == 0
}

test "a kept shoot falls with its branch, and an earlier cut isn't counted again" {
  tab = open_example_cuts()
  steps.choose(tab, "I’d rather keep A1")
  report(tab, "A2")
  expect ask(tab, "A").ends_with(
    "23.0% of the live wood, including A1. That makes 26.1% this year, which passes the limit of 20%."
  )
  tab.click("Yes, I’ve cut it")
  expect listed(tab) == ["A2 was your own cut", "A was your own cut"]
  expect shares(tab) == ["3.1%", "23.0%"] and totals(tab) == ["26.1%", "26.1%", "20%"]
  for name in ["A", "A1", "A2", "B"] {
    steps.select(tab, name)
    expect tab.is_visible("I’ve cut this") == (name == "B")
  }
}

test "the question speaks of the limit only if this cut's live wood passes it" {
  tab = open_example_cuts()
  report(tab, "D")

  // With D, F makes 19.4% and C 23.3%. D alone is over 5%, but A1 is dead.
  (percent, name, passes) =
    each((20, "F", false), (20, "C", true), (5, "A1", false), (5, "H", true))
  steps.set_limit(tab, percent)
  expect ask(tab, name).contains("passes the limit") == passes
}

test "a yes counts a standing branch once, whatever another tab has done meanwhile" {
  tab = open_example_cuts()
  ask(tab, "F")
  other = open_tab("/?tree=0&stage=cuts")
  (cuts_elsewhere, percent, recorded) =
    each((1, 20, "F has canker"), (1, 6, "F was your own cut"), (2, 20, "F has canker"))
  make_cuts(other, cuts_elsewhere)
  steps.set_limit(other, percent)
  tab.click("Yes, I’ve cut it")
  expect tab.is_visible("F is no longer standing, so nothing was recorded.")
    == (cuts_elsewhere == 2)
  tab.click("Cut")
  expect totals(tab)[0] == "6.5%" and tab.texts(css(".made .what")) == ["A1 is dead", recorded]
}

test "a branch is shortened twice and then taken off, and Undo takes back one cut" {
  tab = open_example_cuts()
  whole = spine(tab, ".limb[data-tag=D]")
  for (left, share) in [(75, "5.2%"), (25, "10.4%"), (0, "13.0%")] {
    report(tab, "D", left: left)
    tab.click("Cut")
    expect totals(tab)[0] == share
  }

  expect tab.texts(css(".made .numeral")) == ["1", "2", "3"]
  expect tab.texts(css(".made .what")) == [
    "D was your own cut: shortened to 75 cm",
    "D was your own cut: shortened to 25 cm",
    "D was your own cut",
  ]

  steps.choose(tab, "Undo cut 3")
  tab.reload()
  expect totals(tab)[0] == "10.4%" and tab.count(css(".made")) == 2

  // 25 cm is two tenths of D.
  expect spine(tab, ".limb:not(.gone)[data-tag=D]").last() == whole[2]
  ask(tab, "D", left: 0)
  expect tab.attribute("How much is left", "max") == "20"
}

test "the question names what a shortening takes, and nothing is saved without a yes" {
  tab = open_example_cuts()
  saved = tab.stored(:unsent, "garden")
  ask(tab, "A", left: 45)
  expect tab.texts(css("dialog p")) == [
    "It starts 70 cm up the trunk, pointing west. Shortening it to 45 cm takes 16.1% of the live wood, including A1.",
  ]

  match each("No", "escape", "back") {
    "No" => tab.click("No")
    "escape" => tab.press("escape")
    else => tab.back()
  }

  expect tab.count(css("dialog")) == 0 and tab.stored(:unsent, "garden") == saved

  // The next question starts afresh.
  report(tab, "A")
  tab.click("Cut")
  expect totals(tab)[0] == "26.1%"
}

test "a yes counts only the wood that another tab has left" {
  (elsewhere, share) = each((75, "7.8%"), (50, "7.8%"), (25, "10.4%"))
  tab = open_example_cuts()
  ask(tab, "D", left: 50)
  report(open_tab("/?tree=0"), "D", left: elsewhere)
  tab.click("Yes, I’ve cut it")
  expect tab.is_visible("Nothing of D is standing beyond 50 cm, so nothing was recorded.")
    == (elsewhere <= 50)
  tab.click("Cut")
  expect totals(tab)[0] == share
}

test "a shortening ends a rub, and Result asks for it to be checked while both branches stand" {
  tab = open_example_cuts()
  report(tab, "C", left: 30)
  steps.set_limit(tab, 0)
  expect tab.count(css(".rub")) == 0
  tab.click("Result")
  expect tab.texts(css(".check")) == ["Check that C no longer touches B."]
  expect not tab.has_text(css(".notes"), "rubs")
  report(tab, each("B", "C"))
  tab.click("Result")
  expect tab.count(css(".check")) == 0
}

test "an own cut names the side branch that it takes, and not its canker" {
  tab = steps.open_example()
  steps.damage(tab, "B1", "Cankered", 0)
  report(tab, "B")
  expect listed(tab) == ["B was your own cut", "A1 is dead"]
  expect next_winter(tab) == ["F has canker", "H crowds G", "A2 shoots straight up"]
  expect tab.texts(css(".now li"))[0]
    == "1 B was your own cut Done 85 cm up the trunk, pointing east. "
      + "Takes 26.8% of the live wood, including B1."
}
