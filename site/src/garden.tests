import test_tabs { BrowserTab, css, open_tab }
import ./steps { behind_its_back, listed, make_cuts, open_example_cuts, totals }

with test_tabs

test "a cut that passes a limit that the tab hasn't heard of is counted as the owner's own" {
  tab = open_example_cuts()
  make_cuts(tab, 1)

  // F is 48,400 of 754,900.
  (percent, second) = each((6, "F was your own cut"), (7, "F has canker"))
  behind_its_back(tab, () => steps.set_limit(tab, percent))
  expect tab.is_visible("Limit 20%") and tab.is_visible("Take off F. It has canker.")
  make_cuts(tab, 1)
  expect tab.is_visible("The advice had changed, so F is recorded as your own cut.")
    == (percent == 6)
  tab.reload()
  expect totals(tab) == ["6.5%", "6.5%", "{percent}%"]
  expect listed(tab) == ["A1 is dead", second]
}

test "a cut of a branch that the tab hasn't heard is kept is counted as the owner's own" {
  tab = open_example_cuts()
  behind_its_back(tab, () => steps.choose(tab, "I’d rather keep A1"))
  expect tab.is_visible("Take off A1. It is dead.")
  make_cuts(tab, 1)
  expect tab.is_visible("The advice had changed, so A1 is recorded as your own cut.")
  expect tab.texts(css(".made .what")) == ["A1 was your own cut"] and tab.count(css(".kept")) == 0
  steps.choose(tab, "Undo cut 1")
  expect tab.is_visible("You’re keeping A1.")
}

test "a shortening that would leave canker that the tab hasn't heard has moved is the owner's own" {
  tab = steps.open_example()
  steps.damage(tab, "F", "Cankered", 60)
  tab.click("Cut")
  make_cuts(tab, 1)
  moved = tab.stored(:unsent, "garden")?.replace(`"damage_at":60`, `"damage_at":40`)
  tab.store(:unsent, "garden", moved, is_heard: false)
  make_cuts(tab, 1)
  expect tab.is_visible("The advice had changed, so F is recorded as your own cut.")
  expect listed(tab)[1..3]
    == ["F was your own cut: shortened to 45 cm", "F has canker: shorten to 25 cm"]
}

test "a cut for crowding a branch that the tab hasn't heard is shortened is the owner's own" {
  tab = open_example_cuts()
  steps.set_limit(tab, 25)
  make_cuts(tab, 3)
  behind_its_back(tab, () => steps.report(tab, "H", left: 65))
  tab.click("Cut")
  expect tab.is_visible("Take off G. It crowds H.")
  make_cuts(tab, 1)
  expect tab.is_visible("The advice had changed, so G is recorded as your own cut.")
}

test "Undo in a tab that hasn't heard of a later cut takes back neither" {
  tab = open_example_cuts()
  make_cuts(tab, 2)
  behind_its_back(tab, () => make_cuts(tab, 1))
  steps.choose(tab, "Undo cut 2")
  tab.reload()
  expect tab.is_visible("Cut 4 of 4")
}

test "each tree has its own cuts, and trying the example again doesn't renew its limit" {
  tab = open_example_cuts()
  make_cuts(tab, 2)
  for button in ["Describe another tree", "Try an example", "Describe another tree"] {
    tab.click("Which Branch to Cut")
    tab.click(button)
  }

  tab.click("Which Branch to Cut")
  expect tab.texts(css(".caption small"))
    == ["9 branches, after 2 cuts", "0 branches", "0 branches"]
}

// The page's first version saved this, after B was cut for rubbing against A.
const first_save = `{"yearly_limit":20,"trees":[[1,{"name":"My apple tree","tree":{"branches":[`
  + `{"tag":{"limb":1,"side":0,"shoot":0},"start":80,"direction":"east","slope":"rising",`
  + `"length":120,"thickness":30,"health":"sound","is_kept":false},`
  + `{"tag":{"limb":2,"side":0,"shoot":0},"start":90,"direction":"east","slope":"rising",`
  + `"length":100,"thickness":10,"health":"sound","is_kept":false}],`
  + `"rubs":[{"one":{"limb":2,"side":0,"shoot":0},"other":{"limb":1,"side":0,"shoot":0}}]},`
  + `"made":[{"cut":{"tag":{"limb":2,"side":0,"shoot":0},`
  + `"reason":{"rubbing":{"limb":1,"side":0,"shoot":0}}},"on":"2027-03-01"}]}]],"next_id":2}`

test "a garden that the first version saved still opens, with its cut counted" {
  tab = open_tab("/")
  tab.store(:local, "garden", first_save)
  tab.visit("/?tree=1&stage=cuts")
  expect tab.texts(css(".checklist .what")) == ["B rubs against A"]

  // B is 10,000 out of 118,000.
  expect totals(tab) == ["8.5%", "8.5%", "20%"]
}

test "damage in a garden that an earlier version saved is at the base" {
  tab = open_tab("/")
  tab.store(:local, "garden", first_save.replace(`30,"health":"sound"`, `30,"health":"cankered"`))
  tab.visit("/?tree=1")
  steps.select(tab, "A")
  for button in ["Change", "Health"] { tab.click(button) }
  expect tab.texts(css("output")) == ["At its base"]
}

test "the first change to a garden from the first version keeps the rest of it" {
  tab = test_tabs.open_blank_tab()
  tab.store(:local, "garden", first_save)
  tab.visit("/?limit=15")
  tab.reload()
  expect tab.is_visible("Limit 15%")
  expect tab.texts(css(".caption small")) == ["1 branch, after 1 cut"]

  // What the first version left behind doesn't bring a deleted tree back.
  tab.click("Delete My apple tree")
  tab.click(test_tabs.role(:button, "Delete"))
  tab.reload()
  expect tab.is_visible("Describe my tree")
}

test "a saved garden that breaks a rule isn't used" {
  (good, bad) = each(
    (`"yearly_limit":20`, `"yearly_limit":90`),
    (`"thickness":30`, `"thickness":0`),
    (`"cut":{"tag":{"limb":2`, `"cut":{"tag":{"limb":3`),
    (`"next_id":2`, `"next_id":1`),
  )
  area = each(test_tabs.TabStorageArea.local, test_tabs.TabStorageArea.unsent)
  tab = open_tab("/")
  tab.store(area, "garden", first_save)
  expect tab.is_visible("Your trees")
  tab.store(area, "garden", first_save.replace(good, bad))
  tab.reload()
  expect tab.is_visible("Limit 20%") and not tab.is_visible("Your trees")
}

test "cuts that were ticked off are still counted after the browser is killed" {
  tab = open_example_cuts()
  on_disk = tab.stored(:local, "garden")
  make_cuts(tab, 3)

  // A browser writes `:local` to disk up to a minute late, so a kill undoes the latest writes.
  tab.store(:local, "garden", on_disk, is_heard: false)
  tab.reload()
  expect totals(tab) == ["16.8%", "19.1%", "20%"]
}

test "the owner is told when her saved garden can't be read" {
  tab = open_tab("/")
  tab.store(:unsent, "garden", first_save.replace(`"thickness":30`, `"thickness":0`))
  tab.reload()
  expect tab.has_text(css("body"), "couldn’t be read")
  tab.click("Describe my tree")
  expect tab.stored(:unsent, "garden.unread") is some(kept) and kept.contains(`"thickness":0`)
}

test "however a save is cut short, the page shows either its trees or a warning" {
  saved = first_save.first_bytes(first_save.size * each(0..=8) / 8)
  tab = open_tab("/")
  tab.store(each(test_tabs.TabStorageArea.local, test_tabs.TabStorageArea.unsent), "garden", saved)

  // The designer's link saves a new garden at once, which mustn't hide the loss.
  tab.visit(if each(true, false) { "/?limit=15" } else { "/" })
  expect tab.is_visible("Your trees") == (saved == first_save)
  expect tab.has_text(css("body"), "couldn’t be read") == (saved != first_save)
}

test "a tree that the first version saved can be copied" {
  tab = open_tab("/")
  tab.store(:local, "garden", first_save)
  tab.visit("/?tree=1")
  phone = steps.open_elsewhere(steps.save_copy(tab))
  phone.click("Cut")
  expect phone.texts(css(".made .what")) == ["B rubs against A"]
}
