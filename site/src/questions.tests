import test_tabs { BrowserTab, css }
import ./steps { open_example }

with test_tabs

fn topic_shown(tab: BrowserTab) -> List<Text> { tab.texts(css(".topics [aria-current]")) }

test "a double click on Next moves on by one question, and doesn't save" {
  tab = open_example()
  saved = tab.stored(:unsent, "garden")
  tab.click("Next main branch")
  for next in ["Direction", "Size", "Health", "Rubbing"] {
    tab.double_click("Next")
    expect topic_shown(tab) == [next]
  }

  expect tab.is_visible("Save I") and tab.stored(:unsent, "garden") == saved
}
