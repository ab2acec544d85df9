import test_tabs { css, open_tab, role }
import ./steps

with test_tabs

test "the example is drawn with a tag on each branch, and a spark at its rub" {
  tab = open_tab("/")
  tab.click("Try an example")
  expect tab.texts(css(".tag")) == ["A", "A1", "A2", "B", "B1", "C", "D", "E", "F", "G", "H"]
  expect tab.count(css(".limb")) == 11 and tab.count(css(".rub")) == 1
}

test "trees are named, kept and deleted" {
  tab = open_tab("/")
  tab.click("Describe my tree")
  tab.type("The tree’s name", " Cox ")
  tab.press("enter")
  tab.back()
  for _ in 0..2 {
    tab.click("Try an example")
    tab.click("Which Branch to Cut")
  }

  tab.reload()
  expect tab.texts(css(".caption a")) == ["Cox", "The example tree"]
  expect tab.texts(css(".caption small")) == ["0 branches", "11 branches"]
  tab.click("Delete Cox")
  tab.click(role(:button, "Delete"))
  expect tab.texts(css(".caption a")) == ["The example tree"]
}

test "a blank name is ignored" {
  tab = open_tab("/")
  tab.click("Describe my tree")
  tab.type("The tree’s name", each("  ", "\u{a0}", "\u{3000}"))
  tab.press("enter")
  expect tab.value("The tree’s name") == "My apple tree"
}

test "a name that's been typed isn't lost by going back" {
  tab = steps.open_example()
  tab.type("The tree’s name", "Cox")
  tab.back()
  expect tab.texts(css(".caption a")) == ["Cox"]
}

test "however the owner leaves the name's field, the tree has the name that she typed" {
  (typed, saved) = each(("Old Cox ", "Old Cox"), ("", "The example tree"))
  tab = steps.open_example()
  tab.type("The tree’s name", "Bramley")
  tab.type("The tree’s name", typed)
  expect tab.value("The tree’s name") == typed
  match each("tab", "back", "reload", "close") {
    "tab" => tab.press("tab")
    "back" => tab.back()
    "reload" => tab.reload()
    else => tab.close()
  }

  expect open_tab("/").texts(css(".caption a")) == [saved]
}

test "the address of a tree that isn't there shows the first screen" {
  expect open_tab("/?tree=7").is_visible("Describe my tree")
}

test "the tree turns with the slider or a drag, and stops when the drag ends" {
  tab = open_tab("/")
  tab.click("Try an example")
  tab.type("Walk round the tree", "90")
  expect tab.is_visible("Seen from the east")
  tab.point_at(css(".canvas"), 100, 50)
  tab.pointer_down()
  tab.point_at(css(".canvas"), 400, 50)
  tab.pointer_up()
  tab.point_at(css(".canvas"), 100, 50)
  expect tab.is_visible("Seen from the west")
}

test "the advice says when it has nothing to go on, or leaves out unsaved answers" {
  tab = steps.open_first_question()
  tab.click("Next")
  tab.click(each("Cut", "Result"))
  expect tab.is_visible("There’s only a trunk so far.")
  expect tab.is_visible("Your answers about A aren’t saved yet, so the advice leaves them out.")
  tab.click("Finish them")
  expect tab.is_visible("Which way does it grow?")
}

test "answers about a branch that has since been cut aren't saved" {
  tab = steps.open_example()
  tab.click(css(".tag", text: "A1"))
  tab.click("Change")
  tab.click("Cut")
  steps.make_cuts(tab, 1)
  tab.click("Finish them")
  tab.click("Save A1")
  expect tab.is_visible("That wasn’t saved, since the branch has been cut or erased.")
}

test "every stage fits a phone" {
  tab = steps.open_example()
  tab.resize(360, 740)
  for step in ["Next main branch", "Direction", "Rubbing", "Cut", "Result", "Which Branch to Cut"] {
    tab.click(step)
    expect not tab.overflows_horizontally(css("html"))
  }
}

test "random use never breaks the page" {
  set_time_limit(120s)
  tab = steps.open_example()
  tab.click(each("Describe", "Cut"))
  tab.run_random_steps(60)
}

test "the README's worked example runs as it's shown" {
  tab = steps.open_example_cuts()
  expect tab.texts(css(".checklist li"))
    == ["1 A1 is dead 0.0%", "2 F has canker 6.5%", "3 C rubs against B 10.3%", "4 H crowds G 2.3%"]
  expect tab.count(css(".limb")) == 11 and steps.totals(tab)[1..] == ["19.1%", "20%"]

  steps.make_cuts(tab, 2)
  expect tab.has_text(
    css(".why"),
    "Cutting B instead would take 26.7% of the live wood, and pass the limit.",
  )
  steps.choose(tab, "I’d rather keep C")
  expect steps.listed(tab)[2..] == ["H crowds G", "A2 shoots straight up"]
  expect steps.totals(tab)[1] == "11.9%"

  steps.choose(tab, "Reconsider C")
  steps.make_cuts(tab, 2)
  tab.click("Result")
  expect tab.is_visible("The lean goes from 6% north-east to 16% north-west.")
  expect tab.texts(css(".next-winter li"))
    == ["A2 shoots straight up The limit goes to other cuts first."]
}
