// A finger on a slider. The scripts in test/ try glides and whole pinches.
import test_tabs { css, wait }
import ../helpers { counts, open_on_phone }

with test_tabs

const sliders = [
  "Time of day",
  "Ah Fei’s quality",
  "Little Bao’s quality",
  "Teacher Chen’s quality",
  "Auntie Ding’s quality",
  "Ermao’s quality",
  "When Ah Fei answers",
  "When Little Bao answers",
  "When Teacher Chen answers",
  "When Auntie Ding answers",
  "When Ermao answers",
  "Readers who go on to the next answer",
  "Readers in a newcomer’s trial",
  "Visitor to follow",
]

test "a finger that scrolls from any slider changes nothing, and a tap there still moves it" {
  set_time_limit(240s)
  tab = open_on_phone()
  expect tab.count(css("input[type=range]")) == sliders.size
  expect sliders.map(slider => tab.value(slider))
    == ["0", "65", "55", "72", "92", "40", "0", "40", "120", "300", "600", "40", "30", "309"]
  for slider in sliders {
    // A slider that's focused from afar comes to mid-screen, which leaves room for both swipes.
    tab.focus("中文")
    tab.focus(slider)
    (box, shown, held) = (tab.bounding_box(slider), tab.texts(css("main")), tab.value(slider))
    for (share, distance) in [(0.35, -70.0), (0.9, 70.0)] {
      tab.finger_down(slider, box.width * share, box.height / 2.0)
      tab.finger_move(slider, box.width * share + 4.0, box.height / 2.0 + distance)
      tab.finger_up()
      wait(1s)
      expect tab.texts(css("main")) == shown and tab.value(slider) == held
    }

    // No slider's thumb is here to begin with.
    tab.finger_down(slider, box.width * 0.8, box.height / 2.0)
    tab.finger_up()
    wait(1s)
    expect tab.texts(css("main")) != shown and tab.value(slider) != held
  }
}

test "on a phone, scrolling with a finger on an arrival's track leaves the day alone" {
  tab = open_on_phone()
  tab.focus("When Auntie Ding answers")
  track = css(".arrival.best .track")
  before = tab.bounding_box(track)
  tab.finger_down(track, before.width * 0.8, 14.0)
  tab.finger_move(track, before.width * 0.8, -140.0)
  tab.finger_up()
  expect tab.bounding_box(track).y < before.y
  expect tab.texts(css(".best .time")) == ["13:00"] and counts(tab) == ["112", "521", "638"]
}

test "a second finger puts a slider back where its drag began, and not where the page opened" {
  tab = open_on_phone()
  slider = "Ermao’s quality"
  tab.type(slider, "20")
  tab.focus(slider)
  wait(1s)
  box = tab.bounding_box(slider)
  tab.finger_down(slider, box.width * 0.5, box.height / 2.0)
  tab.finger_move(slider, box.width - 1.0, box.height / 2.0)
  expect tab.value(slider) == "100"
  tab.finger_down(slider, box.width * 0.3, box.height / 2.0, finger: 2)
  tab.finger_up(finger: 2)
  tab.finger_up()
  wait(1s)
  expect tab.value(slider) == "20"
}
