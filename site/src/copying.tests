// Copies of the example tree, whose wood is given in cutting.tests.
import test_tabs { BrowserTab, TestFile, css, open_tab }
import ./steps { open_example }

with test_tabs

fn save_copy(tab: BrowserTab) -> TestFile {
  tab.click("Save a copy")
  tab.downloads().last() else panic("a copy is downloaded")
}

test "a copy is one file, named after the tree, from any of its stages" {
  tab = open_example()
  tab.click(each("Describe", "Cut", "Result"))
  tab.type("The tree’s name", "Bramley")
  expect save_copy(tab).name == "Bramley.json" and tab.downloads().size == 1
}

test "a tree's copies all have its mark, even after a reload" {
  tab = open_example()
  first = save_copy(tab)
  tab.reload()
  expect save_copy(tab).text() == first.text()
}
