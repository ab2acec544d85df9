import test_tabs { BrowserTab, css }
import ./steps { make_cuts, open_example_cuts }

with test_tabs

fn drawn(tab: BrowserTab, selector: Str) -> List<Text> {
  names = ["A", "A1", "A2", "B", "B1", "C", "D", "E", "F", "G", "H"]
  names.filter(name => tab.count(css("{selector}[data-tag={name}]")) > 0).map(name => "{name}")
}

test "the result shows what goes, what stays and what waits" {
  tab = open_example_cuts()
  make_cuts(tab, 1)
  tab.click("Result")
  expect drawn(tab, ".before .limb.marked") == ["A1", "C", "F", "H"]
  expect drawn(tab, ".after .limb:not(.gone)") == ["A", "A2", "B", "B1", "D", "E", "G"]
  expect drawn(tab, ".after .limb.later") == ["A2"]
  expect tab.texts(css(".now li"))[..2] == [
    "1 A1 is dead Done 65 cm along A, pointing south-west. Takes no live wood.",
    "2 F has canker 160 cm up the trunk, pointing south-east. Takes 6.5% of the live wood.",
  ]
  expect tab.texts(css(".next-winter li"))
    == ["A2 shoots straight up The limit goes to other cuts first."]
  expect tab.count(css(".watch")) == 0
}

test "the balance is drawn from the wood on each side" {
  tab = open_example_cuts()
  tab.click("Result")
  expect tab.texts(css(".lean")) == ["The lean goes from 6% north-east to 16% north-west."]
  expect tab.is_visible("What’s left is well balanced.")

  // The east has the most, 279,620, and keeps 201,860. The square root of that share of 74 is 62.9.
  expect tab.attribute(css("[data-side=E] .before"), "d") is some(before)
    and before.contains("A74.0")
  expect tab.attribute(css("[data-side=E] .after"), "d") is some(after) and after.contains("A62.9")
}

test "a rub that no cut can cure is watched" {
  tab = open_example_cuts()
  make_cuts(tab, 2)
  steps.choose(tab, "I’d rather keep C")
  make_cuts(tab, 2)
  tab.click("See the result, and what’s left")
  expect tab.texts(css(".watch strong")) == ["B rubs against C"]
  expect tab.has_text(css(".watch"), "Ask your designer")
    and tab.has_text(css(".next-winter"), "No cut is waiting.")
}

test "only the pruned tree is shown in fruit" {
  tab = open_example_cuts()
  tab.click("Result")
  tab.click("In fruit")
  expect tab.count(css(".after .limb:not(.gone) .apples")) == 7
    and tab.count(css(".before .apples")) == 0
}

test "above 15 branches, Before tags only the main ones and those that are cut" {
  set_time_limit(120s)
  tab = steps.open_example()
  for name in ["D", "E", "G", "B", "D1"] {
    tab.click("Result")
    expect tab.count(css(".before .tag")) == tab.count(css(".before .limb"))
    steps.select(tab, name)
    for button in ["Add a side branch", "Rubbing", css("form .primary")] { tab.click(button) }
  }

  steps.set_limit(tab, 0)
  steps.report(tab, "B1", left: 30)
  expect tab.count(css(".tag")) == 16
  tab.click("Result")
  expect tab.texts(css(".before .tag")) == ["A", "A1", "B", "B1", "C", "D", "E", "F", "G", "H"]
  expect tab.count(css(".after .tag")) == 15
}

test "under a limit that no live cut fits, each fault is watched for its own reason" {
  tab = steps.open_example()
  steps.damage(tab, "B", "Cankered", 0)
  steps.set_limit(tab, 1)
  expect steps.listed(tab) == ["A1 is dead"] and steps.next_winter(tab).is_empty()

  no_stage = "Cutting out the damage would pass a whole year’s limit, and there’s no stage to make yet. Ask your designer about it."
  too_large = "Taking it off would pass a whole year’s limit. Ask your designer about shortening it in stages."
  expect tab.texts(css(".watch li")) == [
    "B has canker {no_stage}",
    "F has canker {no_stage}",
    "A2 shoots straight up {too_large}",
    "C rubs against B The other branch is damaged or on damaged wood, so this one stays for now.",
    "G crowds H {too_large}",
  ]
}
