import test_tabs { BrowserTab, css, open_tab, wait }
import ../helpers {
  long_queue_day, long_queue_numbers, moderator_switch, notice, open_on_phone, open_revealed,
  shares, skip_button, verdict, waiting_notice,
}

with test_tabs

fn is_in_view(tab: BrowserTab, target: Str) -> Bool {
  box = tab.bounding_box(target)
  box.y >= 0.0 and box.y + box.height <= 800.0
}

test "the story's own day has no notice, even from a link" {
  tab = open_tab(
    each(
      "/",
      "/?day=279-40-30-0-40-120-300-600",
      "/?day=0279-40-30-0-40-120-300-600",
      "/?day=q-279-40-30-0-40-120-300-600-65-55-72-92-40-q",
    )
  )
  expect tab.count(css("#notice")) == 0
  tab.click("Reveal their hidden quality")
  expect tab.count(css("#notice")) == 0
  expect shares(tab) == ["112 of 660", "521 of 660", "638 of 660"]
}

test "a shared day adds its notice to the first screen, and nothing else" {
  tab = open_tab("/")
  ballot = tab.texts(css("section"))
  tab.visit(long_queue_day)
  expect tab.texts(css("#notice")) == ["{waiting_notice} {skip_button}"]
  expect tab.texts(css("section")) == ballot and tab.count(css(".quality")) == 0
}

test "the notice's button goes straight to the shared day" {
  tab = open_tab(each(long_queue_day, "/index.html?day={long_queue_numbers}"))
  tab.resize(each(390, 1280), 800)
  tab.click(skip_button)
  wait(1s)
  expect 0.0 <= tab.bounding_box(css("#replay")).y < 40.0 and tab.is_focused(css("#replay"))
  expect shares(tab) == ["180 of 920", "692 of 920", "485 of 920"]
  expect verdict(tab).starts_with("Cautious approval showed the best answer most often.")
  expect notice(tab) == "" and tab.count(css("#watch, #replay, #luck, .lessons")) == 4
}

test "a reader who skips gets no marks, and no word of her order, even if she had begun one" {
  tab = open_tab(long_queue_day)
  if each(false, true) {
    tab.press_in("Move Auntie Ding", "space")
    tab.press("up")
    tab.press("space")
    expect tab.texts(css("#guess .up")) == ["322", "27", "55", "122", "2"]
  }

  tab.click(skip_button)
  expect tab.texts(css(".quality b")) == ["65%", "55%", "72%", "92%", "40%"]
  expect tab.count(css(".marks")) == 0 and tab.name_of(css("#guess ol")) == "The answers"
  expect tab.has_text(css("#guess header"), "in the order that they were posted.")
  expect not tab.texts(css("#guess"))[0].lower_ascii().contains("you")
}

test "a reader who ignores the notice is marked as usual, and still gets the shared day" {
  tab = open_revealed(long_queue_day)
  expect notice(tab) == "" and shares(tab) == ["180 of 920", "692 of 920", "485 of 920"]
  expect tab.has_text(css(".marks"), "You put the best answer 4th. You got 5 of 10 pairs")
  expect tab.has_text(css("#guess header"), "in the order that you chose.")
  expect tab.name_of(css("#guess ol")) == "Your ranking"
}

test "a link that has lost only its last digit opens the day that it spells" {
  tab = open_tab("/?day=279-40-30-0-40-120-300-60")
  expect notice(tab) == waiting_notice
  tab.click(skip_button)
  expect shares(tab) == ["112 of 660", "251 of 660", "660 of 660"]
}

test "a change to any one number of the story's link is a day that's waiting" {
  var numbers: List<Int> = [279, 40, 30, 0, 40, 120, 300, 600]
  numbers[each(0..8)] += 1
  expect notice(open_tab("/?day={numbers.map(number => "{number}").join("-")}")) == waiting_notice
}

test "a day that differs only in a quality is waiting too, and shows no quality until she asks" {
  tab = open_tab("/")
  ballot = tab.texts(css("section"))
  tab.visit("/?day=q-279-40-30-0-40-120-300-600-65-55-72-92-100-q")
  expect notice(tab) == waiting_notice
  expect tab.texts(css("section")) == ballot and not tab.has_text(css("body"), "%")
  tab.click(skip_button)
  expect shares(tab) == ["9 of 360", "9 of 360", "339 of 360"]
  expect tab.texts(css(".arrival.best b")) == ["Ermao"]

  // The first two chapters still tell the story.
  expect tab.texts(css(".quality b")) == ["65%", "55%", "72%", "92%", "40%"]
  expect tab.texts(css("#guess .best .name, #guess .best .quality small"))
    == ["Auntie Ding", "The best"]
  tab.type("Time of day", "959")
  expect tab.texts(css(".seat.best .readers")) == ["112 readers"]
}

test "the reader's own day has no notice until she reloads" {
  tab = open_revealed()
  tab.type("When Auntie Ding answers", "0")
  wait(1s)
  expect notice(tab) == ""
  tab.reload()
  expect notice(tab) == waiting_notice and tab.is_visible("Move Auntie Ding")
  tab.click(skip_button)
  expect shares(tab) == ["955 of 960", "953 of 960", "888 of 960"]
}

test "each notice is on the first screen and within its box, in either language" {
  tab = open_tab("{each(long_queue_day, "/?day=279")}&lang={each("en", "zh")}")
  for width in [320, 390, 1280] {
    tab.resize(width, 800)
    expect is_in_view(tab, css("#notice"))
    for box in ["html", "header", "#notice", "#notice *"] {
      expect not tab.overflows_horizontally(css(box))
    }
  }
}

test "a double press on the button doesn't move the slider that takes its place" {
  tab = open_tab(long_queue_day)
  tab.resize(390, 800)
  tab.double_click(skip_button)
  wait(1s)
  expect tab.address() == long_queue_day
    and shares(tab) == ["180 of 920", "692 of 920", "485 of 920"]
  tab.click("When Ah Fei answers")
  expect tab.value("When Ah Fei answers") == "480"
}

test "a press just after the button's doesn't work one of chapter 3's buttons either" {
  tab = open_tab(long_queue_day)
  tab.click(skip_button)
  for button in ["Nobody scrolls", "Raise Ah Fei’s quality"] {
    (box, chapter) = (tab.bounding_box(button), tab.bounding_box(css("#replay")))
    tab.point_at(css("#replay"), box.x - chapter.x + 15.0, box.y - chapter.y + 15.0)
    tab.pointer_down()
    tab.pointer_up()
  }

  wait(1s)
  expect tab.address() == long_queue_day
  tab.click("Raise Ah Fei’s quality")
  expect tab.value("Ah Fei’s quality") == "66"
}

test "nor does it work the moderator's switch, even by its words" {
  tab = open_tab(long_queue_day)
  tab.resize(1280, 2000)
  tab.click(skip_button)
  (box, chapter) = (tab.bounding_box(moderator_switch), tab.bounding_box(css("#replay")))
  for is_guarded in [true, false] {
    tab.point_at(css("#replay"), box.x - chapter.x + 80.0, box.y - chapter.y + box.height / 2.0)
    tab.pointer_down()
    tab.pointer_up()
    wait(1s)
    expect tab.is_checked(moderator_switch) == not is_guarded
  }
}

test "the keys work at once after the button's press" {
  tab = open_tab(long_queue_day)
  tab.click(skip_button)
  tab.press_in("Raise Ah Fei’s quality", "enter")
  tab.press_in("Ah Fei’s quality", "right")
  tab.press_in(moderator_switch, "space")
  expect tab.value("Ah Fei’s quality") == "67" and tab.is_checked(moderator_switch)
}

test "after a reload from far down a phone's page, the notice is in view" {
  tab = open_on_phone(each(long_queue_day, "/?day=279"))
  tab.resize(390, 800)
  tab.focus("When Auntie Ding answers")
  wait(1s)
  tab.reload()
  wait(1s)
  expect is_in_view(tab, css("#notice")) and is_in_view(tab, css("h1"))
}

test "opening a link and reloading it take one step of the history" {
  tab = open_tab("/?from=chat")
  tab.visit(
    each(long_queue_day, "{long_queue_day}#", "{long_queue_day}#guess", "/?day", "/?day=2 7。%")
  )
  tab.reload()
  tab.back()
  expect tab.address() == "/?from=chat"
}
