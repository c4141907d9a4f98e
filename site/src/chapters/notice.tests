// The notice's button, and its place on the screen. links.tests says which link gets which notice.
import test_tabs { BrowserTab, css, open_tab, wait }
import ../helpers {
  damaged_notice, long_queue_day, long_queue_numbers, notice, open_on_phone, open_revealed, shares,
  skip_button, verdict,
}

with test_tabs

fn is_in_view(tab: BrowserTab, target: Str) -> Bool {
  box = tab.bounding_box(target)
  box.y >= 0.0 and box.y + box.height <= 800.0
}

test "the notice's button goes straight to the shared day" {
  tab = open_tab(each(long_queue_day, "/index.html?day={long_queue_numbers}"))
  tab.resize(each(390, 1280), 800)
  tab.click(skip_button)
  wait(1s)
  expect 0.0 <= tab.bounding_box(css("#replay")).y < 40.0 and tab.is_focused(css("#replay"))
  expect shares(tab) == ["180 of 920", "692 of 920", "485 of 920"]
  expect verdict(tab).starts_with("Cautious approval showed the best answer most often.")
  expect notice(tab) == "" and tab.count(css("#watch, #replay, #luck, .lessons")) == 4
}

test "a reader who skips to chapter 3 gets no marks, and no word of her order, even if she had begun one" {
  tab = open_tab(long_queue_day)
  if each(false, true) {
    tab.press_in("Move Auntie Ding", "space")
    tab.press("up")
    tab.press("space")
    expect tab.texts(css("#guess .up")) == ["322", "27", "55", "122", "2"]
  }

  tab.click(skip_button)
  expect tab.texts(css(".quality b")) == ["65%", "55%", "72%", "92%", "40%"]
  expect tab.count(css(".marks")) == 0 and tab.name_of(css("#guess ol")) == "The answers"
  expect tab.has_text(css("#guess header"), "in the order that they were posted.")
  expect not tab.texts(css("#guess"))[0].lower_ascii().contains("you")
}

test "a reader who ignores the notice is marked as usual, and still gets the shared day" {
  tab = open_revealed(long_queue_day)
  expect notice(tab) == "" and shares(tab) == ["180 of 920", "692 of 920", "485 of 920"]
  expect tab.has_text(css(".marks"), "You put the best answer 4th. You got 5 of 10 pairs")
  expect tab.has_text(css("#guess header"), "in the order that you chose.")
  expect tab.name_of(css("#guess ol")) == "Your ranking"
}

test "each notice is on the first screen and within its box, in either language" {
  tab = open_tab("{each(long_queue_day, "/?day=279")}&lang={each("en", "zh")}")
  for width in [320, 390, 1280] {
    tab.resize(width, 800)
    expect is_in_view(tab, css("#notice"))
    for box in ["html", "header", "#notice", "#notice *"] {
      expect not tab.overflows_horizontally(css(box))
    }
  }
}

test "after a reload from far down a phone's page, the notice is in view" {
  tab = open_on_phone(each(long_queue_day, "/?day=279"))
  tab.resize(390, 800)
  tab.focus("When Auntie Ding answers")
  wait(1s)
  tab.reload()
  wait(1s)
  expect is_in_view(tab, css("#notice")) and is_in_view(tab, css("h1"))
}

test "a slider stays under the finger when its drag ends a damaged link's notice" {
  tab = open_on_phone("/?day=279")
  tab.focus("When Auntie Ding answers")
  track = css(".arrival.best .track")
  before = tab.bounding_box(track)
  tab.finger_down(track, before.width * 300.0 / 960.0, 14.0)
  expect notice(tab) == damaged_notice
  tab.finger_move(track, before.width * 0.5, 14.0)
  tab.finger_move(track, before.width * 0.75, 14.0)
  expect notice(tab) == "" and (tab.bounding_box(track).y - before.y).abs() < 1.0
}
