import test_tabs { BrowserTab, css }
import ./steps { make_cuts, open_example_cuts, report }

with test_tabs

fn listed(tab: BrowserTab) -> List<Text> {
  tab.click("Cut")
  tab.texts(css(".checklist .what"))
}

fn totals(tab: BrowserTab) -> List<Text> {
  tab.click("Cut")
  tab.texts(css(".gauge dd"))
}

fn next_winter(tab: BrowserTab) -> List<Text> {
  tab.click("Result")
  tab.texts(css(".next-winter strong"))
}

test "a cut that a lower limit has dropped from the advice can still be counted" {
  tab = open_example_cuts()
  make_cuts(tab, 1)
  tab.visit("/?limit=6")
  tab.click("The example tree")
  report(tab, "F")
  expect listed(tab) == ["A1 is dead", "F was your own cut"]
  expect totals(tab) == ["6.5%", "6.5%", "6%"] and tab.is_visible("Put the saw away.")
  expect tab.has_text(css(".gauge .alert"), "over the limit")
  expect next_winter(tab) == ["H crowds G", "A2 shoots straight up"]
}

// Each of the example's branches, with its own live wood. They come to 754,900.
const woods: List<(Text, Int)> = [
  ("A", 173_400), ("A1", 0), ("A2", 23_040), ("B", 179_180), ("B1", 22_680), ("C", 77_760),
  ("D", 98_000), ("E", 83_835), ("F", 48_400), ("G", 30_685), ("H", 17_920),
]

test "whichever standing branch is cut, it can be counted, once and with all that grew from it" {
  set_time_limit(120s)
  (name, is_late) = (each(woods).0, each(false, true))
  tab = open_example_cuts()

  // Late in the work, B and G are spared, A2 is kept, and nearly all the limit is spent.
  earlier: List<Text> = if is_late { ["A1", "F", "C", "H"] } else { [] }
  if is_late {
    make_cuts(tab, 4)
    steps.set_limit(tab, 30)
    steps.choose(tab, "I’d rather keep A2")
    steps.set_limit(tab, 20)
  }

  if not earlier.has(name) { report(tab, name) }
  steps.select(tab, name)
  expect not tab.is_visible("I’ve cut this")
  gone = woods.filter(((other, _)) => other.starts_with(name) or earlier.has(other))
  tenths = (gone.sum(((_, wood)) => wood) * 1000).ceil_div(754_900)
  expect totals(tab)[0] == "{tenths / 10}.{tenths % 10}%"
}
