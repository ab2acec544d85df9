// What a person does on the page, for page tests to share.
import test_tabs { BrowserTab, open_tab }

pub fn open_example() -> BrowserTab {
  tab = open_tab("/")
  tab.click("Try an example")
  tab
}

pub fn open_first_question() -> BrowserTab {
  tab = open_tab("/")
  tab.click("Describe my tree")
  tab.click("Describe the lowest branch")
  tab
}

// Answers a main branch's questions as far as its health.
pub fn answer(
  tab: BrowserTab,
  height: Int,
  direction: Str,
  thickness: Int,
  length: Int,
  health: Str = "Sound",
) {
  tab.type("Height above the ground", "{height}")
  tab.click("Next")
  tab.click(direction)
  tab.click("Next")
  tab.type("Thickness at its base", "{thickness}")
  tab.type("Length to its tip", "{length}")
  tab.click("Next")
  tab.click(health)
}
