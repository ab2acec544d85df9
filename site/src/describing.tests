import test_tabs { css, role }
import ./steps { answer, open_example, open_first_question, spine }

with test_tabs

test "a branch is drawn while it's being described, and follows each answer" {
  tab = open_first_question()
  tab.type("Walk round the tree", "180")
  tab.type("Height above the ground", "115")
  tab.click("Next")
  tab.click("west")
  tab.click("Level")

  // The picture has 470 units for 230 cm, with the foot of the trunk at 320 520. The tip of 110 cm
  // at 10 degrees is 108.3 cm out and 19.1 cm up.
  points = spine(tab, ".limb")
  expect points.first() == "320.0 285.0" and points.last() == "98.6 246.0"
  tab.click("Health")
  tab.click("Cankered")
  expect tab.count(css(".limb .canker")) == 3
}

test "two branches are described, and the second rubs the first" {
  tab = open_first_question()
  answer(tab, 80, "east", 30, 120)
  tab.click("Save A")
  tab.click("Next main branch")
  answer(tab, 90, "east", 20, 100)
  tab.click("Next")
  tab.click("Rubs A")
  expect tab.count(css(".rub")) == 1
  tab.click("Save B")
  tab.reload()
  expect tab.texts(css(".tag")) == ["A", "B"] and tab.count(css(".rub")) == 1
}

test "half-given answers outlast a reload, and Cancel leaves nothing behind" {
  tab = open_first_question()
  tab.type("Height above the ground", "140")
  tab.click("Next")
  tab.reload()
  expect tab.is_visible("Which way does it grow?")
  tab.click("Start")
  expect tab.texts(css("output")) == ["140 cm"]
  tab.click("Cancel")
  expect tab.count(css(".limb")) == 0
}

test "the list and the card repeat what was answered, and a change is saved" {
  tab = open_first_question()
  answer(tab, 85, "south-west", 32, 125, health: "Cankered")
  tab.click("Save A")
  expect tab.is_focused("Next main branch")
  expect tab.texts(role(:treeitem)) == ["A · 85 cm, south-west cankered"]
  expect tab.is_visible(
    "85 cm up the trunk, pointing south-west. Rising, 32 mm thick and 125 cm long."
  )
  tab.click("Change")
  tab.type("Height above the ground", "60")
  tab.click("Save A")
  expect tab.texts(role(:treeitem)) == ["A · 60 cm, south-west cankered"]
}

test "a side branch can't start beyond its parent's tip" {
  tab = open_example()
  tab.click(css(".tag", text: "H"))
  tab.click("Add a side branch")
  expect tab.is_visible("How far along H does it start?")
  expect tab.attribute("Distance from its base", "max") == "70"
}

test "erasing a branch erases its side branches and its rub" {
  tab = open_example()
  tab.click(css(".tag", text: "B"))
  tab.click("Erase")
  tab.click(css("dialog button", text: "Erase"))
  expect tab.texts(css(".tag")) == ["A", "A1", "A2", "C", "D", "E", "F", "G", "H"]
  expect tab.count(css(".rub")) == 0 and tab.is_visible("7 main branches so far")
}

test "a rub can be ticked in the drawing, and unticked again" {
  tab = open_example()
  tab.click(css(".tag", text: "G"))
  tab.click("Change")
  tab.click("Rubbing")
  tab.click(css(".tag", text: "H"))
  expect tab.is_checked("Rubs H") and tab.count(css(".rub")) == 2
  tab.click("Rubs H")
  expect tab.count(css(".rub")) == 1
}

test "a drag that comes back to its tag doesn't pick it, and one that leaves the picture ends" {
  tab = open_example()
  tag = tab.bounding_box(css(".tag .ticket", text: "F"))
  page = tab.bounding_box(css("html"))
  (x, y) = (tag.x + tag.width / 2.0 - page.x, tag.y + tag.height / 2.0 - page.y)
  tab.point_at(css("html"), x, y)
  tab.pointer_down()
  tab.point_at(css("html"), x + 10.0, y)
  tab.point_at(css("html"), x, y)
  tab.pointer_up()
  expect not tab.is_visible("Branch F")

  tab.pointer_down()
  tab.point_at(css("html"), x, 5.0)
  tab.pointer_up()
  tab.point_at(css("html"), x - 200.0, y)
  expect tab.is_visible("Seen from the south")
  tab.click(css(".tag .ticket", text: "F"))
  expect tab.is_visible("Branch F")
}

test "a branch that carries a cut can't be erased" {
  tab = open_example()
  tab.click(css(".tag[data-tag=A] .ticket"))
  expect tab.is_visible("Erase")
  tab.click("Cut")
  steps.make_cuts(tab, 1)
  tab.click("Describe")
  tab.click(css(".tag[data-tag=A] .ticket"))
  expect tab.is_visible("Branch A") and not tab.is_visible("Erase")
}

test "shortening a branch and lengthening it again leaves its side branch where it was" {
  tab = open_example()
  steps.select(tab, "B")
  for button in ["Change", "Size"] { tab.click(button) }
  tab.press_in("Length to its tip", "home")
  expect tab.texts(css("output")) == ["34 mm", "80 cm"]
  expect tab.has_text(css(".answer"), "The length can’t go below 80 cm, where B1 starts.")
  tab.click("Save B")
  expect tab.has_text(css(".selected"), "80 cm long")
  expect tab.texts(role(:treeitem)).has("B1 · 80 cm, south-east")

  for button in ["Change", "Size"] { tab.click(button) }
  tab.type("Length to its tip", "155")
  tab.click("Save B")
  expect tab.has_text(css(".selected"), "155 cm long")
  expect tab.texts(role(:treeitem)).has("B1 · 80 cm, south-east")
}

test "a length is held by the furthest side branch, even one that's been cut, or else by none" {
  tab = steps.open_example_cuts()
  steps.make_cuts(tab, 1)
  (name, least) = each(("A", 65), ("D", 5))
  steps.select(tab, name)
  for button in ["Change", "Size"] { tab.click(button) }
  tab.press_in("Length to its tip", "home")
  expect tab.texts(css("output"))[1] == "{least} cm"
  expect tab.has_text(css(".answer"), "where A1 starts") == (name == "A")
}

test "a length that an earlier version left in open answers is asked again" {
  tab = open_example()
  steps.select(tab, "B")
  for button in ["Change", "Health", "Cankered"] { tab.click(button) }
  tab.store(
    :unsent,
    "drafts",
    tab.stored(:unsent, "drafts")?.replace(`"length":155`, `"length":50`),
  )
  tab.click("Save B")
  expect tab.is_visible("That wasn’t saved, since it’s too short for a side branch.")
  tab.type("Length to its tip", "100")
  tab.click("Save B")
  expect tab.has_text(css(".selected"), "100 cm long")
  expect tab.texts(role(:treeitem))[3..5]
    == ["B · 85 cm, east cankered, rubs C", "B1 · 80 cm, south-east"]
}

test "a branch that an earlier version saved too short for a cut shoot can still be changed" {
  tab = steps.open_example_cuts()
  steps.make_cuts(tab, 1)
  tab.store(
    :unsent,
    "garden",
    tab.stored(:unsent, "garden")?.replace(`"length":150`, `"length":50`),
  )
  tab.reload()
  steps.select(tab, "A")
  for button in ["Change", "Size", "Next", "Cankered", "Save A"] { tab.click(button) }
  expect tab.has_text(css(".selected"), "50 cm long") and not tab.has_text(css(".selected"), "150")
  expect tab.texts(role(:treeitem))[..2]
    == ["A · 70 cm, west cankered", "A1 · 65 cm, south-west cut"]
}

test "canker or a split starts from the base to 5 cm short of the tip, and is drawn there" {
  (health, mark) = each(("Cankered", ".canker"), ("Split or torn", ".split"))
  tab = open_first_question()
  answer(tab, 80, "east", 30, 100)
  expect not tab.is_visible("Where the damage starts")
  tab.click(health)
  expect tab.texts(css("output")) == ["At its base"]
  expect tab.attribute("Where the damage starts", "max") == "95"

  points = spine(tab, ".limb")
  for centimeters in [0, 60] {
    tab.type("Where the damage starts", "{centimeters}")
    expect tab.count(css("{mark}[transform^='translate({points[centimeters / 10]})']")) == 1
  }

  tab.click("Save A")
  tab.reload()
  steps.select(tab, "A")
  for button in ["Change", "Health"] { tab.click(button) }
  expect tab.texts(css("output")) == ["60 cm"]
  tab.click("Dead")
  expect not tab.is_visible("Where the damage starts")
}

test "a slip with a branch's length neither moves its damage nor cures it" {
  tab = open_example()
  steps.damage(tab, "B", "Split or torn", 120)
  for button in ["Change", "Size"] { tab.click(button) }
  tab.press_in("Length to its tip", "home")
  expect tab.texts(css("output")) == ["34 mm", "125 cm"]
  expect tab.has_text(css(".answer"), "can’t go below 125 cm, since the damage starts at 120 cm.")
  tab.click("Health")
  expect tab.texts(css("output")) == ["120 cm"]

  for button in ["Sound", "Size"] { tab.click(button) }
  tab.press_in("Length to its tip", "home")
  expect tab.texts(css("output")) == ["34 mm", "80 cm"]
}

test "a shortened branch can't be changed or erased, and nothing is put beyond its end" {
  tab = open_example()
  steps.report(tab, "A", left: 45)
  expect tab.texts(role(:treeitem))[..3]
    == ["A · 70 cm, west shortened to 45 cm", "A1 · 65 cm, south-west cut", "A2 · 45 cm, west"]
  expect tab.has_text(css(".selected"), "34 mm thick and 45 cm long")
  expect tab.texts(css(".selected button")) == ["Add a side branch", "I’ve cut this"]
  tab.click("Add a side branch")
  expect tab.texts(css("output")) == ["20 cm"]
  expect tab.attribute("Distance from its base", "max") == "45"
  tab.click("Cancel")

  steps.select(tab, "A2")
  expect tab.texts(css(".selected button"))
    == ["Add a side branch", "Change", "I’ve cut this", "Erase"]
  tab.click("Change")
  expect tab.attribute("Distance from its base", "max") == "45"
}

test "a rub that a shortening has ended isn't asked about, and Undo brings it back" {
  tab = open_example()
  steps.report(tab, "B", left: 150)
  steps.select(tab, "C")
  for button in ["Change", "Rubbing", css(".tag[data-tag=B] .ticket")] { tab.click(button) }
  expect tab.is_visible("Rubs A") and not tab.is_visible("Rubs B")
  tab.click("Save C")
  expect not tab.has_text(css(".branches"), "rubs")
  tab.click("Cut")
  steps.choose(tab, "Undo cut 1")
  expect steps.listed(tab).has("C rubs against B")
}
