// What a person does and reads on the page, for page tests to share.
import test_tabs { BrowserTab, TestFile, css, open_tab, wait }

pub fn open_example() -> BrowserTab {
  tab = open_tab("/")
  tab.click("Try an example")
  tab
}

pub fn open_first_question() -> BrowserTab {
  tab = open_tab("/")
  tab.click("Describe my tree")
  tab.click("Describe the lowest branch")
  tab
}

// Answers a main branch's questions as far as its health.
pub fn answer(
  tab: BrowserTab,
  height: Int,
  direction: Str,
  thickness: Int,
  length: Int,
  health: Str = "Sound",
) {
  tab.type("Height above the ground", "{height}")
  tab.click("Next")
  tab.click(direction)
  tab.click("Next")
  tab.type("Thickness at its base", "{thickness}")
  tab.type("Length to its tip", "{length}")
  tab.click("Next")
  tab.click(health)
}

pub fn open_example_cuts() -> BrowserTab {
  tab = open_example()
  tab.click("That’s all of them")
  tab
}

// Presses one of the buttons that answer a cut, and waits for the branch to fall.
pub fn choose(tab: BrowserTab, button: Str) {
  tab.click(button)
  wait(1s)
}

pub fn make_cuts(tab: BrowserTab, count: Int) {
  for _ in 0..count { choose(tab, "I’ve made this cut") }
}

pub fn set_limit(tab: BrowserTab, percent: Int) {
  tab.click(css(".masthead > button"))
  tab.type("Yearly limit", "{percent}")
  tab.click("Set the limit")
}

// Picks a branch from the list on Describe, where it stays even once it's been cut.
pub fn select(tab: BrowserTab, name: Str) {
  tab.click("Describe")
  tab.click(css("[role=treeitem]", showing: "{name} · "))
}

pub fn report(tab: BrowserTab, name: Str, left: Int = 0) {
  select(tab, name)
  tab.click("I’ve cut this")
  if left > 0 { tab.type("How much is left", "{left}") }
  tab.click("Yes, I’ve cut it")
}

// Gives one of the tree's branches canker or a split, so far along it.
pub fn damage(tab: BrowserTab, name: Str, health: Str, centimeters: Int) {
  select(tab, name)
  for button in ["Change", "Health"] { tab.click(button) }
  tab.click(health)
  tab.type("Where the damage starts", "{centimeters}")
  tab.click("Save {name}")
}

pub fn save_copy(tab: BrowserTab) -> TestFile {
  tab.click("Save a copy")
  tab.downloads().last() else panic("a copy is downloaded")
}

pub fn open_file(tab: BrowserTab, contents: [u8]) {
  tab.click("Which Branch to Cut")
  tab.add_file("chosen.json", "application/json", contents)
  tab.type(css("input[type=file]"), "chosen.json")
}

pub fn open_elsewhere(saved: TestFile) -> BrowserTab {
  phone = open_tab("/", browser: "phone")
  open_file(phone, saved.body)
  phone
}

// Adds a side branch with the answers that are offered, apart from its health and any `size`.
pub fn add_side(tab: BrowserTab, parent: Str, health: Str, size: (Int, Int)? = none) {
  select(tab, parent)
  tab.click("Add a side branch")
  if size is some((thickness, length)) {
    tab.click("Size")
    tab.type("Thickness at its base", "{thickness}")
    tab.type("Length to its tip", "{length}")
  }

  tab.click("Health")
  tab.click(health)
  for button in ["Rubbing", css("form .primary")] { tab.click(button) }
}

// Does something, and then has the tab forget it, as if another tab had done it unheard.
pub fn behind_its_back(tab: BrowserTab, act: fn()) {
  before = tab.stored(:unsent, "garden")
  act()
  after = tab.stored(:unsent, "garden")
  tab.store(:unsent, "garden", before)
  tab.store(:unsent, "garden", after, is_heard: false)
}

// Goes to Cut, and reads this winter's cuts, whether or not they've been made.
pub fn listed(tab: BrowserTab) -> List<Text> {
  tab.click("Cut")
  tab.texts(css(".checklist .what"))
}

// Goes to Result, and reads the cuts that are left for next winter.
pub fn next_winter(tab: BrowserTab) -> List<Text> {
  tab.click("Result")
  tab.texts(css(".next-winter strong"))
}

// Each cut's share of the live wood. The tab has to be on Cut.
pub fn shares(tab: BrowserTab) -> List<Text> { tab.texts(css(".share")) }

// The gauge on Cut or Result: what's been cut, the total with every cut, and the limit.
pub fn totals(tab: BrowserTab) -> List<Text> { tab.texts(css(".gauge dd")) }

// The points along a branch in the drawing, at each tenth of its length.
pub fn spine(tab: BrowserTab, selector: Str) -> List<Text> {
  (tab.attribute(css("{selector} .halo"), "d") else "M")[1..].split('L').list().map(it => "{it}")
}
