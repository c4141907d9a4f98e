import test_tabs { css, open_tab, wait }
import ../rules/story
import ../helpers { open_revealed }

with test_tabs

test "the day can't be watched before the reader has ranked" {
  expect not open_tab("/").is_visible("Next visitor")
  expect open_revealed().is_visible("Next visitor")
}

test "the day plays to midnight, ends with the ballot's votes, and can be played again" {
  set_time_limit(120s)
  tab = open_revealed()
  tab.set_frame_rate(4)
  tab.click("Watch how it happened")
  wait(1m)
  expect tab.texts(css(".clock > *")) == ["23:59", "Visitor 960 of 960"]
  expect tab.texts(css("#watch .up")) == tab.texts(css("#guess .up"))
  expect tab.texts(css("#watch .score")) == ["+160", "+6", "+84", "+51", "+2"]
  expect tab.texts(css("#watch .place")) == ["1", "4", "2", "3", "5"]
  expect tab.texts(css(".seat.best .readers")) == ["112 readers"]
  expect tab.has_text(css(".narration"), "960 people read the first answer, and only 112 read")
  expect tab.is_disabled("Next visitor")
  tab.click("Play again")
  expect tab.texts(css(".clock b")) == ["08:00"] and tab.is_visible("Pause")
}

test "an answer waits until its minute" {
  tab = open_revealed()
  tab.type("Time of day", "299")
  expect tab.texts(css(".waiting")) == ["Auntie Ding answers at 13:00", "Ermao answers at 18:00"]
  tab.click("Next visitor")
  expect tab.texts(css(".waiting")) == ["Ermao answers at 18:00"]
  expect tab.has_text(css(".narration"), "The best answer arrives")
}

test "pausing, stepping and scrubbing each stop the clock" {
  set_time_limit(120s)
  tab = open_revealed()
  tab.set_frame_rate(4)
  tab.click("Play")
  wait(2s)
  expect tab.texts(css(".clock b")) != ["08:00"]
  control = each("Pause", "Next visitor", "Time of day")
  if control == "Time of day" { tab.type(control, "500") } else { tab.click(control) }
  stopped_at = tab.texts(css(".clock b"))
  wait(2s)
  expect tab.texts(css(".clock b")) == stopped_at and tab.is_visible("Play")
}

test "a double click on the reveal doesn't skip past it" {
  tab = open_tab("/")
  tab.double_click("Reveal their hidden quality")
  expect tab.is_visible("Play")
}

test "the beads of the first visitors add up to the votes on the page" {
  tab = open_revealed()
  tab.type("Time of day", "19")
  expect tab.count(css(".thread")) == 20 and tab.count(css(".thread .bead")) == 20
  expect tab.texts(css(".seat .up")) == ["{tab.count(css(".thread .upvoted"))}"]
  expect tab.texts(css(".seat .down")) == ["{tab.count(css(".thread .downvoted"))}"]
}

test "each thread hangs as far as its visitor read, with the newest first" {
  tab = open_revealed()
  tab.type("Time of day", "959")
  latest = story.setup.visitors()[932..].reversed()
  for at, visitor in latest {
    expect tab.count(css(".thread:nth-child({at + 1}) .bead")) == visitor.depth
  }

  expect tab.count(css(".thread .author-3")) == latest.count(visitor => visitor.depth >= 3)
}

test "a score's line runs from the answer's arrival to its score at midnight" {
  tab = open_revealed()
  points = tab.attribute(css("polyline.author-3"), "points") else ""
  expect points.starts_with("300,") and points.ends_with(" 959,-51")
}

test "at midnight, the cards and the chart's badges stand in order of score" {
  tab = open_revealed()
  tab.set_reduced_motion(true)
  tab.type("Time of day", "959")
  cards = tab.bounding_boxes(css(".seat"))
  expect cards[0].y < cards[2].y < cards[3].y < cards[1].y < cards[4].y
  badges = [0, 2, 3, 1, 4].map(answer => tab.bounding_box(css(".head .author-{answer}")).y)
  expect badges[0] < badges[1] < badges[2] < badges[3] < badges[4]
}

test "the vote that puts Teacher Chen ahead of Little Bao also moves the cards" {
  tab = open_revealed()
  tab.type("Time of day", "120")
  expect tab.texts(css("#watch .score")) == ["+20", "0", "+1"]
  expect tab.texts(css("#watch .place")) == ["1", "3", "2"]
}

// Reading back all 960 minutes takes about a minute, so this picks the two ends of the day and the
// visitors on each side of every arrival or change of places.
fn eventful_minutes() -> List<Int> {
  orders = story.visits().map(visit => visit.page.map(tally => tally.answer))
  var minutes: List<Int> = [0, 959]
  for minute in 1..orders.size {
    if orders[minute] != orders[minute - 1] { minutes.extend([minute - 1, minute]) }
  }

  minutes
}

test "all day long, each card's place follows from the scores that are shown" {
  set_time_limit(120s)
  tab = open_revealed()
  for minute in eventful_minutes() {
    tab.type("Time of day", "{minute}")
    scores = tab.texts(css("#watch .score")).filter_map(score => score.replace("−", "-").to_int())

    // The cards are listed in the order that they were posted, which settles a tie.
    var places = List<Text>()
    for at, score in scores {
      earlier = scores[..at].count(other => other >= score)
      later = scores[at + 1..].count(other => other > score)
      places.push("{1 + earlier + later}")
    }

    expect not places.is_empty() and tab.texts(css("#watch .place")) == places
  }
}
