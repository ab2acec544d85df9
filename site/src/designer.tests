import test_tabs { BrowserTab, css, open_tab }
import ./steps { listed, make_cuts, open_example_cuts, set_limit, totals }

with test_tabs

test "the designer's link sets the limit in a client's browser, once" {
  tab = open_tab("/")
  tab.click("Limit 20%")
  tab.type("Yearly limit", "12")
  tab.click("Copy")
  link = tab.copied() else ""
  expect link.starts_with("http") and link.ends_with("/?limit=12")
  tab.click("Cancel")
  expect tab.is_visible("Limit 20%")

  client = open_tab("/?limit=12", browser: "client")
  expect client.is_visible("Limit 12%")
    and client.is_visible("Your designer’s yearly limit is 12%.")
  set_limit(client, 15)
  client.reload()
  expect client.is_visible("Limit 15%")
}

test "a link with a bad limit changes nothing" {
  tab = open_tab("/?limit={each("51", "90", "-5", "lots", "")}")
  expect tab.is_visible("That link’s limit couldn’t be read, so it stays at 20%.")
}

test "a link can set either end of the range" {
  percent = each(0, 50)
  expect open_tab("/?limit={percent}").is_visible("Limit {percent}%")
}

test "cuts that just reach the limit aren't said to be over it" {
  tab = open_example_cuts()
  set_limit(tab, 0)
  make_cuts(tab, 1)
  expect totals(tab) == ["0.0%", "0.0%", "0%"]
  expect tab.count(css(".gauge .alert")) == 0
}

test "the advice follows the limit" {
  tab = open_example_cuts()
  set_limit(tab, 10)
  expect listed(tab) == ["A1 is dead", "F has canker", "H crowds G"]
  set_limit(tab, 0)
  expect listed(tab) == ["A1 is dead"]
}

test "if the limit drops below what has been cut, the page says so and advises no more" {
  tab = open_example_cuts()
  make_cuts(tab, 2)
  expect tab.count(css(".gauge .alert")) == 0
  set_limit(tab, 5)
  expect totals(tab) == ["6.5%", "6.5%", "5%"]
  expect tab.count(css(".gauge .alert")) == 1 and tab.is_visible("Put the saw away.")
}

test "with room for either branch of a rub, the advice says what the other would do" {
  tab = open_example_cuts()
  set_limit(tab, 40)
  make_cuts(tab, 2)

  // Without F and B, the sides come to 212,315 west and 73,092 north, out of 504,640.
  expect tab.has_text(
    css(".why"),
    "Cutting B instead would take 26.7% of the live wood, and leave a lean of 44% west.",
  )
}

// A killed browser opens with what it had last written out, and the rest comes back a moment later.
fn reopen_after_crash(tab: BrowserTab, address: Str, written_out: Text?) {
  latest = tab.stored(:unsent, "garden")
  tab.store(:unsent, "garden", written_out, is_heard: false)
  tab.visit(address)
  tab.store(:unsent, "garden", latest)
}

test "the designer's link sets the limit after a crash, and the cuts are still there" {
  tab = open_example_cuts()
  written_out = if each(true, false) { tab.stored(:unsent, "garden") } else { none }
  make_cuts(tab, 2)
  reopen_after_crash(tab, "/?limit=10", written_out)
  expect tab.is_visible("Your designer’s yearly limit is 10%.")
  for button in ["The example tree", "Cut"] { tab.click(button) }
  for _ in 0..2 {
    expect totals(tab) == ["6.5%", "8.8%", "10%"]
    expect listed(tab) == ["A1 is dead", "F has canker", "H crowds G"]
    expect tab.count(css(".made")) == 2
    tab.reload()
  }

  set_limit(tab, 15)
  tab.reload()
  expect tab.is_visible("Limit 15%")
}

type Event = set_here | set_elsewhere | link_elsewhere | change_elsewhere | change_here

test "the limit is the last that anyone chose, and no notice of a link gives another" {
  set_time_limit(120s)
  tab = open_tab("/?limit=30")
  is_good = each(true, false)
  latest = tab.stored(:unsent, "garden")
  has_crashed = each(true, false)
  reopen_after_crash(
    tab,
    if is_good { "/?limit=10" } else { "/?limit=lots" },
    if has_crashed { none } else { latest },
  )

  var chosen = if is_good { 10 } else { 30 }
  expect tab.has_text(css("body"), if is_good { "limit is 10%." } else { "stays at 30%." })
  event = each(Event.all)
  match event {
    :set_here => set_limit(tab, 15)
    :set_elsewhere => set_limit(open_tab("/"), 15)
    :link_elsewhere => _ = open_tab("/?limit=15")
    :change_elsewhere => open_tab("/").click("Try an example")
    :change_here => {
      tab.set_storage_full(true)
      tab.click("Try an example")
    }
  }

  if event is :set_here | :set_elsewhere | :link_elsewhere { chosen = 15 }
  expect tab.is_visible("Limit {chosen}%")
  for other in [10, 15, 20, 30].filter(percent => percent != chosen) {
    for notice in ["limit is {other}%.", "stays at {other}%."] {
      expect not tab.has_text(css("body"), notice)
    }
  }
}

test "the link doesn't hide the loss of a garden that comes back unreadable" {
  tab = open_tab("/?limit=10")
  tab.store(:unsent, "garden", "\{")
  expect tab.is_visible("Limit 10%") and tab.has_text(css("body"), "couldn’t be read")
}
