import test_tabs { BrowserTab, css }
import ./steps { open_example }

with test_tabs

fn topic_shown(tab: BrowserTab) -> List<Text> { tab.texts(css(".topics [aria-current]")) }

test "a double click on Next moves on by one question, and doesn't save" {
  tab = open_example()
  saved = tab.stored(:unsent, "garden")
  tab.click("Next main branch")
  for next in ["Direction", "Size", "Health", "Rubbing"] {
    tab.double_click("Next")
    expect topic_shown(tab) == [next]
  }

  expect tab.is_visible("Save I") and tab.stored(:unsent, "garden") == saved
}

type Subject = first_branch | new_branch | changed_branch | cankered_branch
type Device = mouse | touch_screen | phone

// The second press is at the same place on the screen, whatever has come to be there.
fn press_twice(tab: BrowserTab, target: Str, device: Device) {
  if device == :mouse { return tab.double_click(target) }
  tab.hover(target)
  button = tab.bounding_box(target)
  (x, y) = (button.x + button.width / 2.0, button.y + button.height / 2.0)
  for _ in 0..2 {
    page = tab.bounding_box(css("html"))
    tab.finger_down(css("html"), x - page.x, y - page.y)
    tab.finger_up()
    test_tabs.wait(150ms)
  }
}

fn open_questions(subject: Subject, device: Device, browser: Str) -> BrowserTab {
  tab = test_tabs.open_blank_tab(browser: browser)
  if device != :mouse { tab.add_touch_screen() }
  if device == :phone { tab.resize(360, 740) }
  tab.visit("/")
  buttons: List<Text> = match subject {
    :first_branch => ["Describe my tree", "Describe the lowest branch"]
    :new_branch => ["Try an example", "Next main branch"]
    :changed_branch => ["Try an example", css("[role=treeitem]", showing: "B · "), "Change"]
    :cankered_branch => ["Try an example", css("[role=treeitem]", showing: "F · "), "Change"]
  }

  for button in buttons { tab.click(button) }
  tab
}

test "on every question, a double click or tap goes as far as one press, and saves the same" {
  set_time_limit(120s)
  (subject, device) = (each(Subject.all), each(Device.all))
  once = open_questions(subject, device, "once")
  twice = open_questions(subject, device, "twice")
  while once.is_visible(css("form .primary")) {
    once.click(css("form .primary"))
    press_twice(twice, css("form .primary"), device)
    test_tabs.wait(1s)

    // After Save, a second tap can land on the list of branches, which only selects one.
    if once.is_visible(css("form .primary")) { expect twice.screen() == once.screen() }
    for key in ["garden", "drafts"] {
      expect twice.stored(:unsent, key) == once.stored(:unsent, key)
    }
  }
}
