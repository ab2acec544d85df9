import test_tabs { BrowserTab, css, open_tab, role }
import ./steps { open_example }

with test_tabs

fn rows(tab: BrowserTab) -> List<Text> { tab.texts(role(:treeitem)) }

fn pick_h(tab: BrowserTab, button: Str) {
  tab.click(css(".tag", text: "H"))
  tab.click(button)
}

// Opens the example again, and gets out of any questions that it's asking.
fn open_another() -> BrowserTab {
  tab = open_tab("/?tree=0")
  if tab.is_visible("Cancel") { tab.click("Cancel") }
  tab
}

// Erases H, and gives its tag to a different branch.
fn replace_h(tab: BrowserTab) {
  pick_h(tab, "Erase")
  tab.click(css("dialog button", text: "Erase"))
  tab.click("Next main branch")
  steps.answer(tab, 250, "south", 40, 200)
  tab.click("Next")
  tab.click("Save H")
}

test "answers about an erased branch don't overwrite the one that has its tag now" {
  tab = open_example()
  pick_h(tab, "Change")
  replace_h(open_another())
  if tab.is_visible("Save H") { tab.click("Save H") }
  expect rows(tab).last() == "H · 250 cm, south"
}

test "half-given answers outlast their tab" {
  tab = steps.open_first_question()
  tab.type("Height above the ground", "140")
  tab.close()
  expect open_tab("/?tree=1").texts(css("output")) == ["140 cm"]
}
