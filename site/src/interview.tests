import test_tabs { BrowserTab, css, open_tab, role }
import ./steps { open_example }

with test_tabs

fn rows(tab: BrowserTab) -> List<Text> { tab.texts(role(:treeitem)) }

fn pick_h(tab: BrowserTab, button: Str) {
  tab.click(css(".tag", text: "H"))
  tab.click(button)
}

// Opens the example again, and gets out of any questions that it's asking.
fn open_another() -> BrowserTab {
  tab = open_tab("/?tree=0")
  if tab.is_visible("Cancel") { tab.click("Cancel") }
  tab
}

// Erases H, and gives its tag to a different branch.
fn replace_h(tab: BrowserTab) {
  pick_h(tab, "Erase")
  tab.click(css("dialog button", text: "Erase"))
  tab.click("Next main branch")
  steps.answer(tab, 250, "south", 40, 200)
  tab.click("Next")
  tab.click("Save H")
}

test "answers about an erased branch don't overwrite the one that has its tag now" {
  tab = open_example()
  pick_h(tab, "Change")
  replace_h(open_another())
  if tab.is_visible("Save H") { tab.click("Save H") }
  expect rows(tab).last() == "H · 250 cm, south"
}

test "half-given answers outlast their tab" {
  tab = steps.open_first_question()
  tab.type("Height above the ground", "140")
  tab.close()
  expect open_tab("/?tree=1").texts(css("output")) == ["140 cm"]
}

type Begun = changing | side_branch | rubbing_branch | erasing
type Meanwhile = nothing | replaced | cankered | rubbed | replanted

// Starts something that's about H, and returns the button that would finish it.
fn begin(tab: BrowserTab, begun: Begun) -> Text {
  match begun {
    :changing => {
      pick_h(tab, "Change")
      tab.type("Height above the ground", "210")
      "Save H"
    }
    :side_branch => {
      pick_h(tab, "Add a side branch")
      tab.click("Rubbing")
      "Save H1"
    }
    :rubbing_branch => {
      for button in ["Next main branch", "Rubbing", "Rubs H"] { tab.click(button) }
      "Save I"
    }
    :erasing => {
      pick_h(tab, "Erase")
      css("dialog button", text: "Erase")
    }
  }
}

fn change_elsewhere(meanwhile: Meanwhile) {
  if meanwhile == :nothing { return }
  tab = open_another()
  buttons: List<Text> = match meanwhile {
    :cankered => [css(".tag", text: "H"), "Change", "Health", "Cankered", "Save H"]
    :rubbed => ["Next main branch", "Rubbing", "Rubs H", "Save I"]
    :replanted => ["Which Branch to Cut", "Delete Cox", role(:button, "Delete"), "Try an example"]
    else => []
  }

  for button in buttons { tab.click(button) }
  if meanwhile == :replaced { replace_h(tab) }
}

test "answers are saved only onto the tree that they were begun on" {
  set_time_limit(120s)
  (begun, meanwhile) = (each(Begun.all), each(Meanwhile.all))
  tab = open_example()
  tab.type("The tree’s name", "Cox")
  tab.press("enter")
  finishing = begin(tab, begun)
  change_elsewhere(meanwhile)
  left = tab.stored(:unsent, "garden")
  if tab.is_visible(finishing) { tab.click(finishing) }
  expect (tab.stored(:unsent, "garden") == left) == (meanwhile != :nothing)
  expect tab.is_visible("The tree has changed in another tab, so nothing was erased.")
    == (begun == :erasing and meanwhile != :nothing)
}

test "a yes about a branch that another tab has replaced is asked again" {
  meanwhile = each(Meanwhile.cankered, Meanwhile.replaced)
  tab = open_example()
  pick_h(tab, "I’ve cut this")
  change_elsewhere(meanwhile)
  tab.click("Yes, I’ve cut it")
  if meanwhile == :replaced {
    expect tab.has_text(css("dialog"), "It starts 250 cm up the trunk, pointing south.")
    tab.click("No")
  }

  expect rows(tab).last()
    == if meanwhile == :replaced { "H · 250 cm, south" } else { "H · 200 cm, north-west cut" }
}
