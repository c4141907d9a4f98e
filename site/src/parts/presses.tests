// The guard against a double tap on the notice's button. test/double_tap.mjs tries it on a slow
// phone.
import test_tabs { css, open_tab, wait }
import ../helpers { long_queue_day, moderator_switch, shares, skip_button }

with test_tabs

test "a double press on the notice's button doesn't move the slider that takes its place" {
  tab = open_tab(long_queue_day)
  tab.resize(390, 800)
  tab.double_click(skip_button)
  wait(1s)
  expect tab.address() == long_queue_day
    and shares(tab) == ["180 of 920", "692 of 920", "485 of 920"]
  tab.click("When Ah Fei answers")
  expect tab.value("When Ah Fei answers") == "480"
}

test "a press just after skipping to chapter 3 doesn't work one of its buttons" {
  tab = open_tab(long_queue_day)
  tab.click(skip_button)
  for button in ["Nobody scrolls", "Raise Ah Fei’s quality"] {
    (box, chapter) = (tab.bounding_box(button), tab.bounding_box(css("#replay")))
    tab.point_at(css("#replay"), box.x - chapter.x + 15.0, box.y - chapter.y + 15.0)
    tab.pointer_down()
    tab.pointer_up()
  }

  wait(1s)
  expect tab.address() == long_queue_day
  tab.click("Raise Ah Fei’s quality")
  expect tab.value("Ah Fei’s quality") == "66"
}

test "a press just after skipping to chapter 3 doesn't work the switch, even by its words" {
  tab = open_tab(long_queue_day)
  tab.resize(1280, 2000)
  tab.click(skip_button)
  (box, chapter) = (tab.bounding_box(moderator_switch), tab.bounding_box(css("#replay")))
  for is_guarded in [true, false] {
    tab.point_at(css("#replay"), box.x - chapter.x + 80.0, box.y - chapter.y + box.height / 2.0)
    tab.pointer_down()
    tab.pointer_up()
    wait(1s)
    expect tab.is_checked(moderator_switch) == not is_guarded
  }
}

test "the keys work at once after skipping to chapter 3" {
  tab = open_tab(long_queue_day)
  tab.click(skip_button)
  tab.press_in("Raise Ah Fei’s quality", "enter")
  tab.press_in("Ah Fei’s quality", "right")
  tab.press_in(moderator_switch, "space")
  expect tab.value("Ah Fei’s quality") == "67" and tab.is_checked(moderator_switch)
}
