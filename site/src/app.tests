import test_tabs { css, open_tab, wait }
import ./helpers { authors, counts, open_on_phone, open_revealed, verdict }

with test_tabs

test "changing the language keeps the reader's place and her day" {
  tab = open_revealed()
  tab.click("Nobody scrolls")
  tab.click("中文")
  wait(1s)
  expect tab.texts(css("h1")) == ["先答者胜"] and counts(tab) == ["0", "0", "630"]
  expect verdict(tab).starts_with("“新回答试用”让最多的人读到了最佳回答。")
  expect tab.address().contains("lang=zh") and tab.address().contains("day=279-0-30-")
  tab.click("English")
  wait(1s)
  expect tab.texts(css("h1")) == ["The First Answer Wins"] and counts(tab) == ["0", "0", "630"]
}

test "the page fits a phone and a tablet" {
  set_time_limit(120s)
  tab = open_tab("/")
  tab.resize(each(320, 340, 390, 860), 800)
  expect not tab.overflows_horizontally(css("html"))
  tab.click("Reveal their hidden quality")
  expect not tab.overflows_horizontally(css("html"))
}

test "nothing spills out of its box when the figures are at their longest, in either language" {
  set_time_limit(120s)
  tab = open_revealed()
  tab.type("Time of day", "959")
  if each(false, true) {
    for author in authors { tab.type("{author}’s quality", "100") }
  }

  if each(false, true) { tab.click("中文") }
  for width in [320, 340, 360, 390, 580, 860, 970] {
    tab.resize(width, 800)
    for box in [
      "html", "section", ".panel", ".answer", ".seat", ".dial", "#visitor li", ".data-table",
    ] {
      expect not tab.overflows_horizontally(css(box))
    }
  }
}

const sliders = [
  "Time of day",
  "Ah Fei’s quality",
  "Little Bao’s quality",
  "Teacher Chen’s quality",
  "Auntie Ding’s quality",
  "Ermao’s quality",
  "When Ah Fei answers",
  "When Little Bao answers",
  "When Teacher Chen answers",
  "When Auntie Ding answers",
  "When Ermao answers",
  "Readers who go on to the next answer",
  "Readers in a newcomer’s trial",
  "Visitor to follow",
]

test "a finger that scrolls from any slider changes nothing, and a tap there still moves it" {
  set_time_limit(240s)
  tab = open_on_phone()
  expect tab.count(css("input[type=range]")) == sliders.size
  expect sliders.map(slider => tab.value(slider))
    == ["0", "65", "55", "72", "92", "40", "0", "40", "120", "300", "600", "40", "30", "309"]
  for slider in sliders {
    // A slider that's focused from afar comes to mid-screen, which leaves room for both swipes.
    tab.focus("中文")
    tab.focus(slider)
    (box, shown, held) = (tab.bounding_box(slider), tab.texts(css("main")), tab.value(slider))
    for (share, distance) in [(0.35, -70.0), (0.9, 70.0)] {
      tab.finger_down(slider, box.width * share, box.height / 2.0)
      tab.finger_move(slider, box.width * share + 4.0, box.height / 2.0 + distance)
      tab.finger_up()
      wait(1s)
      expect tab.texts(css("main")) == shown and tab.value(slider) == held
    }

    // No slider's thumb is here to begin with.
    tab.finger_down(slider, box.width * 0.8, box.height / 2.0)
    tab.finger_up()
    wait(1s)
    expect tab.texts(css("main")) != shown and tab.value(slider) != held
  }
}

test "random clicks and keys break nothing" {
  set_time_limit(120s)
  tab = open_revealed()
  tab.set_frame_rate(2)
  tab.run_random_steps(40)
}
