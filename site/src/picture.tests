import test_tabs { BrowserTab, css }
import ./steps { open_example_cuts, spine }

with test_tabs

test "a shortened branch is drawn as far as its cut, which is marked, and the rest has fallen" {
  tab = open_example_cuts()
  whole = spine(tab, ".limb[data-tag=A]")
  steps.report(tab, "A", left: 45)
  tab.click("Cut")
  stub = spine(tab, ".limb:not(.gone)[data-tag=A]")
  expect (stub[0], stub[10]) == (whole[0], whole[3])
  expect spine(tab, ".limb.gone[data-tag=A]")[0] == whole[3] and tab.count(css(".wound")) == 1
  expect tab.count(css(".limb.gone")) == 2 and tab.texts(css(".tag"))[..2] == ["A", "A2"]
  expect tab.attribute(css(".tag[data-tag=A] .string"), "d")?.starts_with("M{whole[3]}L") == true
  expect tab.count(css(".cut-mark[data-tag=A]")) == 0

  tab.click("Result")
  expect spine(tab, ".before .limb.marked[data-tag=A]")[0] == whole[3]
  expect tab.count(css(".before .limb.marked[data-tag=A2]")) == 0
  expect tab.attribute(css(".before .cutting-line[data-tag=A] g"), "transform")
      ?.starts_with("translate({whole[3]})")
    == true
}
