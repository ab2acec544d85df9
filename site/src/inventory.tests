import test_tabs { BrowserTab, css }
import ./steps { make_cuts, open_example_cuts, report }

with test_tabs

fn listed(tab: BrowserTab) -> List<Text> {
  tab.click("Cut")
  tab.texts(css(".checklist .what"))
}

fn totals(tab: BrowserTab) -> List<Text> {
  tab.click("Cut")
  tab.texts(css(".gauge dd"))
}

fn next_winter(tab: BrowserTab) -> List<Text> {
  tab.click("Result")
  tab.texts(css(".next-winter strong"))
}

test "a cut that a lower limit has dropped from the advice can still be counted" {
  tab = open_example_cuts()
  make_cuts(tab, 1)
  tab.visit("/?limit=6")
  tab.click("The example tree")
  report(tab, "F")
  expect listed(tab) == ["A1 is dead", "F was your own cut"]
  expect totals(tab) == ["6.5%", "6.5%", "6%"] and tab.is_visible("Put the saw away.")
  expect tab.has_text(css(".gauge .alert"), "over the limit")
  expect next_winter(tab) == ["H crowds G", "A2 shoots straight up"]
}
