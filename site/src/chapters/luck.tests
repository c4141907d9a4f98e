import test_tabs { BrowserTab, css, wait }
import ../helpers {
  moderated_late_day, moderated_story_day, moderated_two_best_day, moderator_switch, open_at_replay,
  open_revealed, shares, verdict,
}

with test_tabs

const start_button = "Try 100 other crowds"

// Tries all the crowds, and returns each method's average, wins and ties.
fn try_all_crowds(tab: BrowserTab) -> Text {
  tab.click(start_button)
  wait(3s)
  expect tab.is_visible("100 of 100 crowds tried")
  figures(tab)
}

fn figures(tab: BrowserTab) -> Text { tab.texts(css("#luck td b")).join(" ") }

fn dot_count(tab: BrowserTab) -> Int { tab.count(css(".dots i")) }

fn is_cleared(tab: BrowserTab) -> Bool {
  dot_count(tab) == 0 and figures(tab) == "– – – – – – – – –"
}

test "when nobody scrolls, a trial in the last half hour wins with every crowd" {
  set_time_limit(120s)
  tab = open_revealed()
  tab.click("Nobody scrolls")
  tab.type("When Auntie Ding answers", "930")
  expect try_all_crowds(tab) == "0 0 0 0 0 0 30 100 0" and tab.is_disabled(start_button)
  expect tab.texts(css("#luck td h3")) == ["Raw score", "Cautious approval", "Newcomer’s trial"]
  expect dot_count(tab) == 300

  // Thirty visitors are 3.125% of the day's.
  expect tab.count(css(".dots i[style*='3.125%']")) == 100
}

test "if no method shows anyone the best answer, none wins or ties with any crowd" {
  set_time_limit(120s)
  is_too_late = each(true, false)
  tab = open_revealed(if is_too_late { "/" } else { "/?day=279-0-0-0-40-120-300-600" })
  if is_too_late { tab.type("When Auntie Ding answers", "960") }
  expect verdict(tab).starts_with("No method showed anyone the best answer.")
  expect tab.count(css(".won")) == 0
  expect try_all_crowds(tab) == "0 0 0 0 0 0 0 0 0"
}

test "changing the day stops chapter 4's crowds and clears their results" {
  tab = open_revealed()
  tab.click(start_button)
  wait(100ms)
  expect dot_count(tab) > 0
  tab.type("When Ermao answers", "0")
  wait(100ms)
  expect is_cleared(tab)
  expect tab.is_enabled(start_button)
}

test "crowds that are started again after a change of day have none of the old day's results" {
  set_time_limit(120s)
  tab = open_revealed()
  tab.click(start_button)
  wait(100ms)
  tab.click("Everyone reads everything")

  // When everyone reads everything, the methods tie with every crowd.
  expect try_all_crowds(tab) == "660 0 100 660 0 100 660 0 100" and dot_count(tab) == 300
}

test "the crowds use the reader's qualities, and changing one clears them" {
  set_time_limit(120s)
  (slider, quality, expected) = each(
    ("Auntie Ding’s quality", "75", "82 1 0 197 14 0 367 85 0"),
    ("Ah Fei’s quality", "95", "960 5 95 957 0 95 880 0 0"),
    ("Auntie Ding’s quality", "72", "304 1 0 598 20 1 680 78 1"),
  )
  tab = open_revealed()
  tab.type(slider, quality)
  expect try_all_crowds(tab) == expected
  tab.type(slider, "92")
  expect is_cleared(tab)
}

test "the crowds have the moderator, and turning her off clears them" {
  set_time_limit(120s)
  tab = open_revealed(moderated_late_day)
  expect try_all_crowds(tab) == "46 2 60 51 37 60 10 1 0"
  tab.click(moderator_switch)
  expect is_cleared(tab)
}

test "each crowd counts the moderator once" {
  set_time_limit(120s)
  tab = open_revealed(moderated_story_day)
  expect try_all_crowds(tab) == "107 0 0 510 4 0 624 96 0"
}

test "each crowd counts the moderator once when there are two best answers" {
  set_time_limit(120s)
  expect try_all_crowds(open_at_replay(moderated_two_best_day)) == "517 2 0 796 38 4 809 56 4"
}

test "after crowd no. 9999, the other crowds and the next one start again from no. 1" {
  set_time_limit(120s)
  tab = open_at_replay("/?day=9999-40-30-0-40-120-300-600")
  expect shares(tab) == ["42 of 660", "591 of 660", "610 of 660"]
  expect try_all_crowds(tab) == "105 0 0 493 3 0 632 97 0"
  tab.click("Bring in another crowd")
  expect tab.is_visible("Crowd no. 1") and shares(tab) == ["252 of 660", "638 of 660", "644 of 660"]
  expect is_cleared(tab)
}

test "each method's dots have a scale, whose numbers are in place and apart at any width" {
  tab = open_revealed()
  for width in [320, 390, 700, 860, 1280] {
    tab.resize(width, 800)
    expect tab.texts(css(".mark")).join(" ") == "0 240 480 720 960 ".repeat(3).trim()
    dots = tab.bounding_box(css("#luck tbody tr:first-child .dots"))
    var previous_end = 0.0
    for quarter in 0..=4 {
      label =
        tab.bounding_box(css("#luck tbody tr:first-child .mark:nth-child({quarter + 1}) small"))
      expect (label.x + label.width / 2.0 - dots.x - dots.width * F64(quarter) / 4.0).abs() < 1.5
      expect label.x > previous_end + 3.0
      previous_end = label.x + label.width
    }
  }
}
