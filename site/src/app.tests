import test_tabs { css, open_tab }

test "every branch of the example is drawn, in each season" with test_tabs {
  tab = open_tab("/")
  expect tab.count(css(".limb")) == 3 * example.apple.branches.size
}
