import test_tabs { css }
import ../helpers { counts, moderated_story_day, open_revealed, tick_counts }
import ../rules/samples { glance }

test "a line starts when its answer is posted, and steps when it moves" {
  visits = [glance([0]), glance([0, 1]), glance([0, 1]), glance([1, 0])]
  expect line(visits, 0) == "M0 0H3V1H4"
  expect line(visits, 1) == "M1 1H3V0H4"
  expect line(visits, 2) == ""
}

test "a strip has a tick at each minute with the sight that it marks" {
  expect ticks([:missed, :missed, :missed, :first], :first) == "M3 0h1v1h-1z"
  expect ticks([:first, :first, :repeat], :first) == "M0 0h1v1h-1zM1 0h1v1h-1z"
  expect ticks([:first, :first, :repeat], :repeat) == "M2 0h1v1h-1z"
}

test "each method's drawing is of its own day" with test_tabs {
  tab = open_revealed()

  // Little Bao's score is below zero at 13:00, so she starts above him.
  expect tab.attribute(css(".raw path.best"), "d") == "M300 2H960"
  expect (tab.attribute(css(".cautious path.best"), "d") else "").ends_with("V0H960")

  // She is on top from the start, except during the thirty minutes of Ermao's trial.
  expect tab.attribute(css(".trial path.best"), "d") == "M300 0H600V1H630V0H960"
  expect tab.texts(css(".raw .finish > *")) == ["A", "C", "D", "B", "E"]
  expect tick_counts(tab) == counts(tab)
}

test "the strip starts at the best answer, and has one tick for the moderator" with test_tabs {
  tab = open_revealed(moderated_story_day)
  tab.type("Readers who go on to the next answer", "0")
  expect tab.attribute(css(".raw .ticks rect"), "x") == "300"
  expect tab.attribute(css(".raw .ticks path:not(.gaps)"), "d") == "M300 0h1v1h-1z"
  later_hours = List.filled_by(10, hour => "M{360 + hour * 60} 0h1v1h-1z")
  expect tab.attribute(css(".raw .gaps"), "d") == later_hours.join("")
}

test "the legend explains both of the strip's colors" with test_tabs {
  tab = open_revealed()
  expect tab.texts(css("span:has(> .reached-sample)")) == ["visitors who reached the best answer"]
  expect tab.texts(css("span:has(> .missed-sample)")) == ["visitors who didn’t"]
}
