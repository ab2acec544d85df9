import test_tabs { css, wait }
import time
import ./steps { listed, make_cuts, open_example_cuts, totals }

with test_tabs

test "the limit stays spent for ten months, and then next winter's work comes due" {
  tab = open_example_cuts()
  make_cuts(tab, 4)
  day = time.date(Clock.now()).plus_months(10) else panic("it's not that late")
  expect tab.has_text(css(".renewal"), " {day.day}, {day.year}, after 10 months’ rest.")
  wait(day.start_of_day() - Clock.now() - 1h)
  tab.reload()
  expect tab.is_visible("Put the saw away.")

  wait(2h)
  tab.reload()
  expect tab.count(css(".limb:not(.gone)")) == 7
  tab.click("Start this winter’s pruning")
  expect tab.is_visible("5 main branches so far")

  // A2 is 23,040 of the 610,820 that's left.
  expect listed(tab) == ["A2 shoots straight up"]
  expect totals(tab) == ["0.0%", "3.8%", "20%"]
}

test "a cut is dated by the owner's own calendar" {
  // The test's clock says 09:00 UTC on March 1, which is still February 28 in Honolulu.
  tab = test_tabs.open_blank_tab()
  tab.set_time_zone("Pacific/Honolulu")
  tab.visit("/")
  for button in ["Try an example", "Cut"] { tab.click(button) }
  make_cuts(tab, 4)
  expect tab.has_text(css(".renewal"), "opens on December 28, 2027,")
}

test "a tab that's left open until next winter offers the fresh limit" {
  tab = open_example_cuts()
  make_cuts(tab, 2)
  tab.hide()
  wait(310 * 24h)
  tab.show()
  expect tab.is_visible("Start this winter’s pruning")
}

test "however long a tab is left, it shows what it would after a reload" {
  tab = open_example_cuts()
  make_cuts(tab, 2)
  tab.click(each("Describe", "Cut", "Result"))

  // The cuts are made on March 1, and the fresh limit opens 306 days later.
  wait(each(305, 306) * 24h)
  left_open = tab.screen()
  tab.reload()
  expect tab.screen() == left_open
}

test "a tab that's brought back looks at the date at once" {
  tab = test_tabs.open_blank_tab()
  tab.set_time_zone("Asia/Kolkata")
  tab.visit("/")
  for button in ["Try an example", "Cut"] { tab.click(button) }
  make_cuts(tab, 2)
  tab.hide()

  // It's then ten past midnight on the day, and twenty minutes before the page's hourly look.
  wait(305 * 24h + 9h + 40m)
  tab.show()
  expect tab.is_visible("Start this winter’s pruning")
}
