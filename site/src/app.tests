// The page as a whole: it fits any screen, and stands up to any use.
import test_tabs { css, open_tab }
import ./helpers { authors, open_revealed }

with test_tabs

test "the page fits a phone and a tablet" {
  set_time_limit(120s)
  tab = open_tab("/")
  tab.resize(each(320, 340, 390, 860), 800)
  expect not tab.overflows_horizontally(css("html"))
  tab.click("Reveal their hidden quality")
  expect not tab.overflows_horizontally(css("html"))
}

test "nothing spills out of its box when the figures are at their longest, in either language" {
  set_time_limit(120s)
  tab = open_revealed()
  tab.type("Time of day", "959")
  if each(false, true) {
    for author in authors { tab.type("{author}’s quality", "100") }
  }

  if each(false, true) { tab.click("中文") }
  for width in [320, 340, 360, 390, 580, 860, 970] {
    tab.resize(width, 800)
    for box in [
      "html", "section", ".panel", ".answer", ".seat", ".dial", "#visitor li", ".data-table",
    ] {
      expect not tab.overflows_horizontally(css(box))
    }
  }
}

test "random clicks and keys break nothing" {
  set_time_limit(120s)
  tab = open_revealed()
  tab.set_frame_rate(2)
  tab.run_random_steps(40)
}
