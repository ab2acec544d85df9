import test_tabs { css }
import ./steps { answer, open_first_question }

with test_tabs

test "a branch is drawn while it's being described, and follows each answer" {
  tab = open_first_question()
  tab.type("Walk round the tree", "180")
  tab.type("Height above the ground", "115")
  tab.click("Next")
  tab.click("west")
  tab.click("Level")

  // The picture has 470 units for 230 cm, with the foot of the trunk at 320 520. The tip of 110 cm
  // at 10 degrees is 108.3 cm out and 19.1 cm up.
  line = tab.attribute(css(".limb .halo"), "d") else ""
  expect line.starts_with("M320.0 285.0") and line.ends_with("L98.6 246.0")
  tab.click("Health")
  tab.click("Cankered")
  expect tab.count(css(".limb .canker")) == 3
}

test "two branches are described, and the second rubs the first" {
  tab = open_first_question()
  answer(tab, 80, "east", 30, 120)
  tab.click("Save A")
  tab.click("Next main branch")
  answer(tab, 90, "east", 20, 100)
  tab.click("Next")
  tab.click("Rubs A")
  expect tab.count(css(".rub")) == 1
  tab.click("Save B")
  tab.reload()
  expect tab.texts(css(".tag")) == ["A", "B"] and tab.count(css(".rub")) == 1
}

test "half-given answers outlast a reload, and Cancel leaves nothing behind" {
  tab = open_first_question()
  tab.type("Height above the ground", "140")
  tab.click("Next")
  tab.reload()
  expect tab.is_visible("Which way does it grow?")
  tab.click("Start")
  expect tab.texts(css("output")) == ["140 cm"]
  tab.click("Cancel")
  expect tab.count(css(".limb")) == 0
}
