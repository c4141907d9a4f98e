import test_tabs { BrowserTab, css, open_tab, wait }
import ../helpers { authors, open_on_phone, open_revealed, shares, skip_button }

with test_tabs

const changed_note = "These aren’t the story’s qualities."

fn percents(tab: BrowserTab) -> Text { tab.texts(css(".dial .percent")).join(" ") }

test "chapter 3 follows a quality, and says so while it isn't the story's" {
  tab = open_revealed()
  expect not tab.is_visible(changed_note)
  tab.type("Auntie Ding’s quality", "72")
  expect shares(tab) == ["331 of 840", "624 of 840", "673 of 840"] and tab.is_visible(changed_note)
  expect tab.texts(css(".arrival.best b")) == ["Teacher Chen", "Auntie Ding"]
  tab.click("Lower Auntie Ding’s quality")
  expect shares(tab) == ["331 of 840", "624 of 840", "649 of 840"]
  expect tab.texts(css(".arrival.best b")) == ["Teacher Chen"]
  tab.type("Auntie Ding’s quality", "92")
  tab.type("When Ermao answers", "0")
  expect not tab.is_visible(changed_note)
}

test "each quality has its own keys and buttons, which step by one and stop at 0 and 100" {
  tab = open_revealed()
  for author in authors {
    tab.press_in("{author}’s quality", "right")
    tab.click("Raise {author}’s quality")
  }

  expect percents(tab) == "67% 57% 74% 94% 42%"
  tab.press_in("Ah Fei’s quality", "home")
  tab.press_in("Ermao’s quality", "end")
  expect percents(tab) == "0% 57% 74% 94% 100%"
  expect tab.is_disabled("Lower Ah Fei’s quality") and tab.is_disabled("Raise Ermao’s quality")
}

test "an arrival, a setting, the crowd and a reload all keep the qualities" {
  tab = open_revealed()
  tab.type("Little Bao’s quality", "99")
  tab.type("When Little Bao answers", "50")
  tab.type("Readers who go on to the next answer", "45")
  tab.type("Readers in a newcomer’s trial", "35")
  tab.click("Bring in another crowd")
  wait(1s)
  expect tab.address() == "/?day=q-280-45-35-0-50-120-300-600-65-99-72-92-40-q"
  before = shares(tab)
  tab.reload()
  tab.click(skip_button)
  expect percents(tab) == "65% 99% 72% 92% 40%" and shares(tab) == before
}

test "a mouse drags a quality, and its wheel only scrolls" {
  tab = open_revealed()
  slider = "Ermao’s quality"
  tab.focus(slider)
  box = tab.bounding_box(slider)
  tab.point_at(slider, box.width * 0.4, box.height / 2.0)
  tab.pointer_down()
  tab.point_at(slider, box.width - 1.0, box.height / 2.0)
  expect shares(tab) == ["9 of 360", "9 of 360", "339 of 360"]
  tab.pointer_up()
  tab.scroll_by(slider, 0.0, 60.0)
  expect tab.value(slider) == "100"
}

test "on a phone, the verdict is in view and the slider stays put while a finger sets a quality" {
  set_time_limit(120s)
  tab = open_on_phone()
  tab.resize(390, 800)
  for author in authors {
    slider = "{author}’s quality"
    tab.focus(slider)
    box = tab.bounding_box(slider)
    tab.finger_down(slider, box.width * 0.5, box.height / 2.0)
    tab.finger_move(slider, box.width * 0.75, box.height / 2.0)
    tab.finger_move(slider, box.width - 1.0, box.height / 2.0)
    expect tab.value(slider) == "100" and tab.bounding_box(slider) == box
    verdict = tab.bounding_box(css(".verdict"))
    expect verdict.y >= 0.0 and verdict.y + verdict.height <= 800.0 and not verdict.overlaps(box)
    tab.finger_up()
  }

  expect shares(tab) == ["960 of 960", "960 of 960", "960 of 960"]
}

test "on a narrow screen, the verdict is in view and covers no control that the Tab key reaches" {
  tab = open_tab("/?day=280-40-30-0-40-120-300-600")
  tab.resize(390, 800)
  tab.click(skip_button)
  wait(1s)
  tab.focus("The first answer is best")
  for _ in 0..4 * authors.size {
    tab.press("tab")
    (control, verdict) = (tab.bounding_box(css(".bench :focus")), tab.bounding_box(css(".verdict")))
    expect 0.0 <= control.y <= verdict.y - control.height and verdict.y + verdict.height <= 800.0
  }
}

test "however many authors the opening words name, the sliders below them don't move" {
  set_time_limit(120s)
  tab = open_revealed()
  tab.resize(each(320, 390, 1280), 800)
  depth = tab.bounding_box(css(".dial.author-4")).y - tab.bounding_box(css("#replay")).y
  for author in authors {
    tab.type("{author}’s quality", "100")
    expect tab.bounding_box(css(".dial.author-4")).y - tab.bounding_box(css("#replay")).y == depth
  }
}

test "a finger that scrolls from a quality's button changes nothing, and a tap there steps it" {
  tab = open_on_phone()
  button = "Raise Little Bao’s quality"
  tab.focus(button)
  tab.finger_down(button, 10.0, 10.0)
  tab.finger_move(button, 14.0, -60.0)
  tab.finger_up()
  wait(1s)
  expect tab.value("Little Bao’s quality") == "55"
  tab.tap(button)
  expect tab.value("Little Bao’s quality") == "56"
}
