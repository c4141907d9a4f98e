import test_tabs { css }
import ../helpers { counts, open_on_phone, open_revealed, shares, verdict }

with test_tabs

test "the verdict names the method with the highest count, and its lead" {
  tab = open_revealed()
  expect shares(tab) == ["112 of 660", "521 of 660", "638 of 660"]
  expect verdict(tab)
    == "Newcomer’s trial showed the best answer most often. "
      + "638 visitors reached it, 117 more than with Cautious approval."
  expect tab.texts(css(".won h3")) == ["Newcomer’s trial"]
}

test "with ten minutes left, a trial shows the best answer to all ten visitors" {
  tab = open_revealed()
  tab.type("When Auntie Ding answers", "950")
  expect tab.texts(css(".time")) == ["08:00", "08:40", "10:00", "23:50", "18:00"]
  expect tab.texts(css(".trial .count > span")) == ["10 of 10"]
  tab.type("When Auntie Ding answers", "300")
  expect counts(tab) == ["112", "521", "638"]
}

test "dragged into Ah Fei's minute, Auntie Ding starts below him" {
  tab = open_revealed()
  tab.type("When Auntie Ding answers", "0")
  expect counts(tab) == ["955", "953", "888"]
  expect verdict(tab)
    == "Raw score showed the best answer most often. "
      + "955 visitors reached it, 2 more than with Cautious approval."
  tab.type("Visitor to follow", "0")
  expect tab.texts(css("#visitor .initial")) == ["A", "D", "A", "D", "A", "D"]
}

test "nobody wins if the best answer comes too late" {
  tab = open_revealed()
  tab.type("When Auntie Ding answers", "960")
  expect tab.texts(css(".best .time")) == ["too late"] and counts(tab) == ["0", "0", "0"]
  expect verdict(tab) == "No method showed anyone the best answer. Try posting it earlier."
  expect tab.count(css(".won")) == 0
}

test "a badge follows the pointer, and the counts change before it's let go" {
  tab = open_revealed()
  track = css(".arrival.best .track")
  width = tab.bounding_box(track).width
  tab.point_at(track, width * 300.0 / 960.0, 14.0)
  tab.pointer_down()
  tab.point_at(track, width * 0.75, 14.0)
  expect tab.texts(css(".best .time")) == ["20:00"]
  expect tab.has_text(css(".raw .count"), "of 240")
  tab.pointer_up()
  badge = tab.bounding_box(css(".arrival.best .initial"))
  expect (badge.x + badge.width / 2.0 - tab.bounding_box(track).x - width * 0.75).abs() < 1.0
}

test "experiments leave the story's own day alone" {
  tab = open_revealed()
  tab.type("When Auntie Ding answers", "0")
  tab.type("Time of day", "959")
  expect tab.texts(css(".seat.best .readers")) == ["112 readers"]
}

test "on a phone, a finger can drag an arrival while the verdict is in view" {
  tab = open_on_phone()
  tab.focus("When Auntie Ding answers")
  track = css(".arrival.best .track")
  width = tab.bounding_box(track).width
  tab.finger_down(track, width * 300.0 / 960.0, 14.0)
  tab.finger_move(track, width * 0.5, 14.0)
  tab.finger_move(track, width * 0.75, 14.0)
  tab.finger_up()
  expect tab.texts(css(".best .time")) == ["20:00"]
  box = tab.bounding_box(css(".verdict"))
  expect box.y + box.height <= 700.0 and not box.overlaps(tab.bounding_box(track))
}
