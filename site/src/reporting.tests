import test_tabs { BrowserTab, css, open_tab }
import ./steps { open_example_cuts, report, spine, totals }

with test_tabs

fn ask(tab: BrowserTab, name: Str, left: Int) {
  steps.select(tab, name)
  tab.click("I’ve cut this")
  tab.type("How much is left", "{left}")
}

test "a branch is shortened twice and then taken off, and Undo takes back one cut" {
  tab = open_example_cuts()
  whole = spine(tab, ".limb[data-tag=D]")
  for (left, share) in [(75, "5.2%"), (25, "10.4%"), (0, "13.0%")] {
    report(tab, "D", left: left)
    tab.click("Cut")
    expect totals(tab)[0] == share
  }

  expect tab.texts(css(".made .numeral")) == ["1", "2", "3"]
  expect tab.texts(css(".made .what")) == [
    "D was your own cut: shortened to 75 cm",
    "D was your own cut: shortened to 25 cm",
    "D was your own cut",
  ]

  steps.choose(tab, "Undo cut 3")
  tab.reload()
  expect totals(tab)[0] == "10.4%" and tab.count(css(".made")) == 2

  // 25 cm is two tenths of D.
  expect spine(tab, ".limb:not(.gone)[data-tag=D]").last() == whole[2]
  ask(tab, "D", 0)
  expect tab.attribute("How much is left", "max") == "20"
}

test "the question names what a shortening takes, and nothing is saved without a yes" {
  tab = open_example_cuts()
  saved = tab.stored(:unsent, "garden")
  ask(tab, "A", 45)
  expect tab.texts(css("dialog p")) == [
    "It starts 70 cm up the trunk, pointing west. Shortening it to 45 cm takes 16.1% of the live wood, including A1.",
  ]

  match each("No", "escape", "back") {
    "No" => tab.click("No")
    "escape" => tab.press("escape")
    else => tab.back()
  }

  expect tab.count(css("dialog")) == 0 and tab.stored(:unsent, "garden") == saved

  // The next question starts afresh.
  report(tab, "A")
  tab.click("Cut")
  expect totals(tab)[0] == "26.1%"
}

test "a yes counts only the wood that another tab has left" {
  (elsewhere, share) = each((75, "7.8%"), (50, "7.8%"), (25, "10.4%"))
  tab = open_example_cuts()
  ask(tab, "D", 50)
  report(open_tab("/?tree=0"), "D", left: elsewhere)
  tab.click("Yes, I’ve cut it")
  expect tab.is_visible("Nothing of D is standing beyond 50 cm, so nothing was recorded.")
    == (elsewhere <= 50)
  tab.click("Cut")
  expect totals(tab)[0] == share
}

test "a shortening ends a rub, and Result asks for it to be checked while both branches stand" {
  tab = open_example_cuts()
  report(tab, "C", left: 30)
  steps.set_limit(tab, 0)
  expect tab.count(css(".rub")) == 0
  tab.click("Result")
  expect tab.texts(css(".check")) == ["Check that C no longer touches B."]
  expect not tab.has_text(css(".notes"), "rubs")
  report(tab, each("B", "C"))
  tab.click("Result")
  expect tab.count(css(".check")) == 0
}
