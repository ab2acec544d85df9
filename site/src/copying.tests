// Copies of the example tree, whose wood is given in cutting.tests.
import test_tabs { BrowserTab, css, open_tab, role, wait }
import ./steps {
  listed, make_cuts, open_elsewhere, open_example, open_example_cuts, open_file, save_copy, totals,
}

with test_tabs

fn cards(tab: BrowserTab) -> List<Text> {
  tab.click("Which Branch to Cut")
  tab.texts(css(".caption > div"))
}

fn all_stored(tab: BrowserTab) -> List<Text?> {
  ["garden", "drafts"].map(key => tab.stored(:unsent, key))
}

const usual_advice: List<Text> = ["A1 is dead", "F has canker", "C rubs against B", "H crowds G"]

const lighter_advice: List<Text> = [
  "A1 is dead",
  "F has canker",
  "H crowds G",
  "A2 shoots straight up",
]

test "a copy is one file, named after the tree, from any of its stages" {
  tab = open_example()
  tab.click(each("Describe", "Cut", "Result"))
  tab.type("The tree’s name", "Bramley")
  expect save_copy(tab).name == "Bramley.json" and tab.downloads().size == 1
}

test "a tree's copies all have its mark, even after a reload" {
  tab = open_example()
  first = save_copy(tab)
  tab.reload()
  expect save_copy(tab).text() == first.text()
}

test "a copy takes a tree's cuts and their dates to another browser" {
  tab = open_example()
  steps.damage(tab, "F", "Cankered", 60)
  tab.click("Cut")
  make_cuts(tab, 2)
  tab.type("The tree’s name", "Bramley")
  saved = save_copy(tab)
  expect saved.name.contains("Bramley")
  tab.click("Result")
  renewal = tab.texts(css(".renewal"))
  expect renewal == ["A fresh limit opens on January 1, 2028, after 10 months’ rest."]
  tab.close()

  wait(3 * 24h)
  phone = open_elsewhere(saved)
  for _ in 0..2 {
    expect phone.value("The tree’s name") == "Bramley" and phone.count(css(".other-limit")) == 0
    phone.click("Cut")
    expect phone.texts(css(".made .what")) == ["A1 is dead", "F has canker: shorten to 45 cm"]
    expect totals(phone) == ["3.6%", "17.9%", "20%"]
    expect phone.is_visible("Take off C. It rubs against B.")
    phone.click("Result")
    expect phone.texts(css(".renewal")) == renewal
    phone.reload()
  }
}

test "a copy has the kept branches, and not the half-given answers" {
  tab = open_example_cuts()
  make_cuts(tab, 2)
  for button in ["I’d rather keep C", "Undo cut 2", "Undo cut 1"] { steps.choose(tab, button) }
  steps.select(tab, "D")
  tab.click("Change")
  tab.type("Height above the ground", "240")

  phone = open_elsewhere(save_copy(tab))
  rows = phone.texts(role(:treeitem))
  expect rows.has("C · 100 cm, east rubs B, kept") and rows.has("D · 115 cm, north")
  expect listed(phone) == lighter_advice and totals(phone)[1] == "11.9%"
  expect phone.count(css(".unsaved")) == 0 and tab.is_visible("Save D")
}

test "opening a copy leaves the limit alone, and gives both" {
  tab = open_example()
  steps.set_limit(tab, 15)
  phone = open_elsewhere(save_copy(tab))
  expect phone.texts(css(".other-limit")) == [
    "This copy was saved under a limit of 15%. The limit here is 20%, and the advice follows that.",
  ]
  expect phone.is_visible("Limit 20%") and listed(phone) == usual_advice
  steps.set_limit(phone, 15)
  expect listed(phone) == lighter_advice and phone.count(css(".other-limit")) == 0
}

test "a copy that's opened eleven months later has had its rest" {
  tab = open_example_cuts()
  make_cuts(tab, 4)
  saved = save_copy(tab)
  tab.close()
  wait(337 * 24h)
  phone = open_elsewhere(saved)
  expect phone.is_visible("Your tree has had its rest.") and phone.is_visible("Save a copy")
  phone.click("Start this winter’s pruning")
  expect phone.count(role(:treeitem)) == 7
}

test "a file that isn't a good copy is refused with a reason, and changes nothing" {
  good = save_copy(open_example())
  phone = open_tab("/", browser: "phone")
  for button in ["Describe my tree", "Describe the lowest branch"] { phone.click(button) }
  before = all_stored(phone)
  photograph: List<u8> = [0xff, 0xd8, 0xff, 0xe0, 0, 0x10, 'J', 'F', 'I', 'F']
  files: List<(List<u8>, Text)> = [
    ([], "That file is empty."),
    (photograph, "That file isn’t a copy of a tree."),
    (good.body[..good.body.size / 2], "part of it is missing."),
    (good.body.replace(`"length":125`, `"length":900`), "a measurement that’s out of range."),
  ]
  for (contents, reason) in files {
    open_file(phone, contents)
    expect phone.has_text(role(:alert), reason) and all_stored(phone) == before
  }

  open_file(phone, good.body)
  expect phone.count(css(".refusal")) == 0 and listed(phone) == usual_advice
  expect cards(phone) == ["My apple tree 0 branches", "The example tree 11 branches"]
}

test "the example is a different tree in each browser, and once it's been deleted" {
  tab = open_example()
  saved = save_copy(tab)
  other = if each(true, false) { open_tab("/", browser: "phone") } else { tab }
  if other == tab {
    for button in ["Which Branch to Cut", "Delete The example tree", role(:button, "Delete")] {
      tab.click(button)
    }
  }

  other.click("Try an example")
  _ = save_copy(other)
  open_file(other, saved.body)
  expect cards(other) == ["The example tree 11 branches", "The example tree 11 branches"]
}

test "a browser that can store nothing more can still save a copy" {
  tab = open_example()
  tab.set_storage_full(true)
  expect listed(open_elsewhere(save_copy(tab))) == usual_advice
}

fn go_back(tab: BrowserTab, saved: test_tabs.TestFile) {
  open_file(tab, saved.body)
  tab.click("Yes, use the copy")
}

fn set_length(tab: BrowserTab, name: Str, centimeters: Int) {
  steps.select(tab, name)
  for button in ["Change", "Size"] { tab.click(button) }
  tab.type("Length to its tip", "{centimeters}")
  tab.click("Save {name}")
}

test "a muddled tree goes back to its copy after a yes, and a no changes nothing" {
  tab = open_example()
  saved = save_copy(tab)
  steps.select(tab, "H")
  for button in ["Erase", css("dialog button", text: "Erase")] { tab.click(button) }
  set_length(tab, "D", 60)
  tab.type("The tree’s name", "Muddle")
  tab.click("Next main branch")
  muddled = all_stored(tab)

  open_file(tab, saved.body)
  expect tab.is_visible("You already have this tree, as “Muddle”. Go back to the copy?")
  if each(true, false) { tab.click("No") } else { tab.press("escape") }
  expect all_stored(tab) == muddled and cards(tab) == ["Muddle 10 branches"]

  go_back(tab, saved)
  steps.select(tab, "D")
  expect tab.has_text(css(".selected"), "28 mm thick and 125 cm long")
  expect listed(tab) == usual_advice and totals(tab)[1] == "19.1%"
  expect tab.count(css(".unsaved")) == 0 and cards(tab) == ["The example tree 11 branches"]
}

test "a tree is known for itself, and not by its name" {
  [first, second] = [("tab", "north"), ("phone", "south")].map(((browser, direction)) => {
    tab = open_tab("/", browser: browser)
    for button in ["Describe my tree", "Describe the lowest branch"] { tab.click(button) }
    steps.answer(tab, 70, direction, 25, 110)
    tab.click("Save A")
    tab
  }) else panic("there are two")

  saved = save_copy(first)
  _ = save_copy(second)
  open_file(second, saved.body)
  expect second.count(css("dialog")) == 0
  expect cards(second) == ["My apple tree 1 branch", "My apple tree 1 branch"]

  go_back(second, saved)
  expect cards(second) == ["My apple tree 1 branch", "My apple tree 1 branch"]
  for id, direction in ["south", "north"] {
    second.visit("/?tree={id + 1}")
    expect second.texts(role(:treeitem)) == ["A · 70 cm, {direction}"]
  }
}

test "going back to a copy hands back no wood, and no wish to keep a branch" {
  tab = open_example()
  saved = save_copy(tab)
  set_length(tab, "F", 110)
  set_length(tab, "D", 130)
  tab.click("Cut")
  make_cuts(tab, 2)
  steps.choose(tab, "I’d rather keep C")
  open_file(tab, saved.body)
  expect tab.has_text(css("dialog"), "This year’s cuts still count")
    and tab.has_text(css("dialog"), "stays kept")
  tab.click("Yes, use the copy")

  // F is still 53,240, and with D as it was, that's out of 759,740.
  expect listed(tab) == lighter_advice and totals(tab) == ["7.1%", "12.4%", "20%"]
  expect tab.is_visible("You’re keeping C.")
}

test "cuts that were made with another phone come back with its copy" {
  tab = open_example()
  phone = open_elsewhere(save_copy(tab))
  steps.report(tab, "H")
  phone.click("Cut")
  make_cuts(phone, 2)
  go_back(tab, save_copy(phone))
  tab.click("Cut")
  expect tab.texts(css(".made .what")) == ["H crowds G", "A1 is dead", "F has canker"]
  expect totals(tab) == ["8.8%", "19.1%", "20%"]
  expect cards(tab) == ["The example tree 8 branches, after 3 cuts"]
}

test "a yes counts what another tab did while the question was open" {
  tab = open_example()
  open_file(tab, save_copy(tab).body)
  other = open_tab("/")
  is_deleted = each(true, false)
  if is_deleted {
    for button in ["Delete The example tree", role(:button, "Delete")] { other.click(button) }
  } else {
    for button in ["The example tree", "Cut"] { other.click(button) }
    make_cuts(other, 2)
  }

  tab.click("Yes, use the copy")
  left = if is_deleted { "11 branches" } else { "9 branches, after 2 cuts" }
  expect cards(tab) == ["The example tree {left}"] and cards(other) == cards(tab)
}

test "a copy whose cuts have been edited into nonsense still shows on every stage" {
  tab = open_example()
  steps.report(tab, "F", left: 70)
  steps.report(tab, "G")
  (good, bad) = each(
    (`"to":70`, `"to":300`),
    (`"cut":{"tag":{"limb":7`, `"cut":{"tag":{"limb":6`),
    (`"reason":"own"`, `"reason":{"rubbing":{"limb":26}}`),
    (`"on":"2027`, `"on":"9999`),
  )
  saved = save_copy(tab)
  expect saved.text().contains(good)
  phone = open_elsewhere(test_tabs.TestFile { ..saved, body: saved.body.replace(good, bad) })
  for stage in ["Cut", "Result"] {
    phone.click(stage)
    expect totals(phone)[2] == "20%"
  }
}

test "a fresh example isn't said to come from the copy of one that was deleted" {
  tab = open_example()
  saved = save_copy(tab)
  steps.set_limit(tab, 15)
  go_back(tab, saved)
  expect tab.has_text(css(".other-limit"), "a limit of 20%. The limit here is 15%")
  for button in [
    "Which Branch to Cut",
    "Delete The example tree",
    role(:button, "Delete"),
    "Try an example",
  ] {
    tab.click(button)
  }

  expect tab.count(css(".other-limit")) == 0
}

test "on a phone, the reason for a refusal is in sight" {
  tab = open_tab("/")
  tab.resize(360, 740)
  open_file(tab, "Dear Ada")
  wait(1s)
  box = tab.bounding_box(role(:alert))
  expect box.y >= 0 and box.y + box.height <= 741
}

const eleven_months = 337 * 24h

fn start_next_winter(tab: BrowserTab) {
  tab.click("Which Branch to Cut")
  wait(eleven_months)
  tab.visit("/?tree=0")
  tab.click("Start this winter’s pruning")
}

fn expect_refused(tab: BrowserTab, saved: test_tabs.TestFile, naming: Str) {
  before = all_stored(tab)
  open_file(tab, saved.body)
  expect tab.count(css("dialog")) == 0 and all_stored(tab) == before
  expect tab.has_text(css(".refusal"), "doesn’t know that {naming} cut in an earlier year")
}

test "a copy from before last year's cut is refused, then and in later years" {
  set_time_limit(120s)
  tab = open_example()
  saved = save_copy(tab)
  steps.report(tab, "B")
  start_next_winter(tab)
  for _ in 0..2 {
    expect_refused(tab, saved, "B and B1 were")
    tab.reload()
  }

  expect cards(tab) == ["The example tree 9 branches"]
  tab.click("The example tree")
  expect listed(tab) == lighter_advice and totals(tab)[1] == "16.2%"
  make_cuts(tab, 4)
  start_next_winter(tab)
  expect_refused(tab, saved, "A1, A2, B, B1, F, and H were")
  expect cards(open_elsewhere(saved)) == ["The example tree 11 branches"]
}

test "a later copy from a phone that never heard of a cut is refused before the new year too" {
  set_time_limit(120s)
  tab = open_example()
  first = save_copy(tab)
  phone = open_elsewhere(first)
  steps.report(tab, "B")
  for each_tab in [tab, phone] { each_tab.click("Which Branch to Cut") }
  wait(eleven_months)
  phone.click("The example tree")
  expect_refused(tab, save_copy(phone), "B and B1 were")
  expect cards(tab) == ["The example tree 9 branches, after 1 cut"]

  go_back(tab, first)
  tab.click("Start this winter’s pruning")
  expect tab.count(role(:treeitem)) == 9
}

test "a copy opens in the new year if it knows of all last year's cuts, whoever has their tags" {
  set_time_limit(120s)
  tab = open_example_cuts()
  make_cuts(tab, 2)
  first = save_copy(tab)
  make_cuts(tab, 2)
  second = save_copy(tab)
  start_next_winter(tab)
  set_length(tab, "D", 60)
  expect_refused(tab, first, "C and H were")
  tab.click("The example tree")
  steps.select(tab, "D")
  expect tab.has_text(css(".selected"), "60 cm long")

  go_back(tab, second)
  tab.click("Start this winter’s pruning")
  steps.select(tab, "D")
  expect tab.count(role(:treeitem)) == 7 and tab.has_text(css(".selected"), "125 cm long")
  expect listed(tab) == ["A2 shoots straight up"] and totals(tab)[1] == "3.8%"

  for button in ["Describe", "Next main branch", "Rubbing", "Save C"] { tab.click(button) }
  go_back(tab, save_copy(tab))
  expect tab.texts(role(:treeitem)).has("C · 205 cm, east") and tab.count(role(:treeitem)) == 8
}

test "a copy from before trees remembered their past opens under the same rule" {
  tab = open_example()
  before = save_copy(tab)
  steps.report(tab, "B")
  after = save_copy(tab)
  [stale, good] = [before, after].map(saved => {
    expect saved.text().contains(`,"past":[]`)
    test_tabs.TestFile { ..saved, body: saved.body.replace(`,"past":[]`, "") }
  }) else panic("there are two")

  start_next_winter(tab)
  expect_refused(tab, stale, "B and B1 were")
  go_back(tab, good)
  expect cards(tab) == ["The example tree 9 branches, after 1 cut"]
}

test "a yes is refused if another tab started the new year while the question was open" {
  tab = open_example()
  saved = save_copy(tab)
  steps.report(tab, "H")
  open_file(tab, saved.body)
  wait(eleven_months)
  open_tab("/?tree=0").click("Start this winter’s pruning")
  before = all_stored(tab)
  tab.click("Yes, use the copy")
  expect tab.has_text(css(".refusal"), "that H was cut") and all_stored(tab) == before
}

test "a kept branch that the copy lacks stays kept, whether or not anything has been cut" {
  set_time_limit(120s)
  tab = open_example()
  saved = save_copy(tab)
  steps.add_side(tab, "C", "Dead")
  tab.click("Cut")
  make_cuts(tab, 1)
  steps.choose(tab, "I’d rather keep C1")
  is_undone = each(false, true)
  if is_undone { steps.choose(tab, "Undo cut 1") }
  set_length(tab, "D", 60)

  go_back(tab, saved)
  rows = tab.texts(role(:treeitem))
  expect rows.size == 12 and rows.has("C1 · 65 cm, south-east dead, kept")
  steps.select(tab, "D")
  expect tab.has_text(css(".selected"), "125 cm long")
  expect listed(tab) == lighter_advice and totals(tab)[1] == "11.9%"
  expect tab.count(css(".made")) == if is_undone { 0 } else { 1 }
}

test "the question gives the copy's day, and speaks of cuts only once there are some" {
  tab = open_example()
  saved = save_copy(tab)
  wait(3 * 24h)
  for has_cut in [false, true] {
    open_file(tab, saved.body)
    expect tab.has_text(css("dialog"), "saved on March 1, 2027.")
    expect tab.has_text(css("dialog"), "This year’s cuts still count") == has_cut
    expect tab.has_text(css("dialog"), "cut") == has_cut and not tab.has_text(css("dialog"), "kept")
    for button in ["No", "The example tree", "Cut"] { tab.click(button) }
    make_cuts(tab, 1)
  }
}

test "two phones that each missed the other's cut refuse each other's copies in the new year" {
  set_time_limit(120s)
  tab = open_example()
  phone = open_elsewhere(save_copy(tab))
  steps.report(tab, "D")
  steps.report(phone, "E")
  phone.click("Which Branch to Cut")
  start_next_winter(tab)
  for button in ["The example tree", "Start this winter’s pruning"] { phone.click(button) }

  (from_tab, from_phone) = (save_copy(tab), save_copy(phone))
  expect_refused(tab, from_phone, "D was")
  expect_refused(phone, from_tab, "E was")
  for each_tab in [tab, phone] { expect cards(each_tab) == ["The example tree 10 branches"] }
}

test "a phone that goes back to a later year's copy takes on its cut and its earlier years" {
  set_time_limit(120s)
  tab = open_example_cuts()
  first = save_copy(tab)
  phone = open_elsewhere(first)
  phone.click("Which Branch to Cut")
  make_cuts(tab, 4)
  start_next_winter(tab)
  tab.click("Cut")
  make_cuts(tab, 1)

  go_back(phone, save_copy(tab))
  expect listed(phone) == ["A2 shoots straight up"] and totals(phone) == ["3.8%", "3.8%", "20%"]
  expect cards(phone) == ["The example tree 6 branches, after 1 cut"]
  expect_refused(phone, first, "A1, C, F, and H were")
}

test "a copy may have new growth beyond last year's shortening, and not the old wood" {
  set_time_limit(120s)
  tab = open_example()
  first = save_copy(tab)
  steps.report(tab, "D", left: 60)
  start_next_winter(tab)
  set_length(tab, "D", 90)
  second = save_copy(tab)
  set_length(tab, "E", 60)

  go_back(tab, second)
  for (name, length) in [("D", 90), ("E", 115)] {
    steps.select(tab, name)
    expect tab.has_text(css(".selected"), " {length} cm long")
  }

  expect listed(tab) == usual_advice and totals(tab)[1] == "19.9%"
  expect_refused(tab, first, "D was")
}
