import test_tabs { BrowserTab, css, wait }
import ../helpers {
  moderated_late_day, moderated_story_day, moderator_switch, open_at_replay, open_revealed, shares,
}

with test_tabs

test "a visitor who reads one answer finds the best only where it's on trial" {
  tab = open_revealed()
  tab.click("Nobody scrolls")
  expect tab.has_text(
    css("#visitor header"),
    "Visitor 310 comes at 13:09, with the patience for 1 answer.",
  )
  expect tab.texts(css(".page-trial li:not(.missed) b")) == ["Auntie Ding"]
  expect tab.texts(css("#visitor .best .reason")) == ["0", "0%", "on trial"]
  expect tab.texts(css("#visitor .best .reaction"))[..2] == ["never reached", "never reached"]
}

test "the thirtieth reader is the last of a trial" {
  tab = open_revealed()
  tab.type("Visitor to follow", "329")
  expect tab.is_visible("on trial")
  tab.click("Later visitor")
  expect not tab.is_visible("on trial")
  tab.click("Earlier visitor")
  expect tab.is_visible("on trial")
}

test "the choice of visitor stops at each end of the day, and an empty page says so" {
  tab = open_revealed()
  tab.type("Visitor to follow", "959")
  expect tab.is_disabled("Later visitor")
  expect tab.texts(css(".page-raw .initial")) == ["A", "C", "D", "B", "E"]
  expect tab.texts(css(".page-raw .author-4 .reason")) == ["+2"]
  tab.type("Visitor to follow", "0")
  tab.type("When Ah Fei answers", "10")
  expect tab.is_disabled("Earlier visitor")
  expect tab.count(css("p", text: "Nobody has answered yet.")) == 3
}

test "a page shows the rates that its visitor found, and how they voted" {
  tab = open_revealed()

  // The votes so far are 108 of 158, 21 of 29, 20 of 43 and none.
  expect tab.texts(css(".page-cautious .reason")) == ["61%", "54%", "33%", "0%"]
  expect tab.texts(css(".page-trial .reaction"))
    == ["voted up", "voted up", "never reached", "never reached"]

  // The one before asks for a quality of 97, and the one after never votes.
  tab.click("Earlier visitor")
  expect tab.texts(css(".page-trial .best .reaction")) == ["voted down"]
  tab.type("Visitor to follow", "310")
  expect tab.texts(css(".page-trial .best .reaction")) == ["read"]
}

fn portrait(tab: BrowserTab) -> Text { tab.texts(css("#visitor header p")).join(" ") }

fn votes(tab: BrowserTab, method: Method) -> Text {
  tab.texts(css(".page-{method.name} :is(b, .reaction)")).join(" ")
}

test "the visitor of 23:00 is named as the moderator, and votes alike on all three pages" {
  tab = open_revealed(moderated_late_day)
  tab.type("Visitor to follow", "900")
  expect portrait(tab)
    == "Visitor 901, at 23:00, is the moderator. "
      + "She reads every answer, and votes on each just once: "
      + "up for a quality of 70% or more, and otherwise down."
  for method in Method.all {
    expect votes(tab, method)
      == "Ah Fei voted down Little Bao voted down "
        + "Teacher Chen voted up Auntie Ding voted up Ermao voted down"
  }

  tab.click(moderator_switch)
  expect portrait(tab).starts_with("Visitor 901 comes at 23:00, with the patience for")
}

// What the visitor did with each answer that's been posted, from Ah Fei's to Ermao's.
fn reactions(tab: BrowserTab, method: Method) -> List<Text> {
  [0, 1, 2, 3, 4].flat_map(id => tab.texts(css(".page-{method.name} .author-{id} .reaction")))
}

test "on a later visit the moderator votes only on what's new, and the rest is already voted on" {
  tab = open_revealed(moderated_story_day)
  before = "already voted"
  for method in Method.all {
    tab.type("Visitor to follow", "300")
    expect reactions(tab, method) == [before, before, before, "voted up"]
    tab.type("Visitor to follow", "360")
    expect reactions(tab, method) == [before, before, before, before]
    tab.type("Visitor to follow", "600")
    expect reactions(tab, method) == [before, before, before, before, "voted down"]
  }

  tab.click("中文")
  wait(1s)
  expect reactions(tab, :raw) == ["已投过票", "已投过票", "已投过票", "已投过票", "反对"]
}

test "the moderator's second visit to an answer doesn't shorten its trial" {
  tab = open_at_replay("/?day=m-279-40-100-0-40-120-300-600-65-55-72-92-40-m")
  expect shares(tab) == ["110 of 650", "558 of 650", "590 of 650"]
  tab.type("Visitor to follow", "360")
  expect portrait(tab).starts_with("Visitor 361, at 14:00, is the moderator.")
  expect tab.texts(css(".page-trial .best small")) == ["on trial", "already voted"]
  tab.type("Visitor to follow", "400")
  expect portrait(tab).starts_with("Visitor 401 comes at 14:40")
  expect tab.texts(css(".page-trial .best .reason")) == ["on trial"]
  tab.click("Later visitor")
  expect tab.texts(css(".page-trial .best .reason")) == ["83%"]
}

test "the visitor of 23:01 is the same with the moderator or without her" {
  tab = open_revealed(moderated_late_day)
  tab.type("Visitor to follow", "901")
  for _ in 0..2 {
    expect portrait(tab).starts_with("Visitor 902 comes at 23:01, with the patience for 2 answers.")
    tab.click(moderator_switch)
  }
}

test "the moderator is named on the hour, even at an empty page, and a patient visitor isn't" {
  tab = open_revealed(moderated_late_day)
  tab.type("Readers who go on to the next answer", "100")
  for (minute, is_named) in [(0, true), (1, false), (59, false), (60, true), (959, false)] {
    tab.type("Visitor to follow", "{minute}")
    expect portrait(tab).contains("is the moderator") == is_named
  }
}

test "the moderator votes Ah Fei down at 69, and up at 70" {
  tab = open_revealed(moderated_late_day)
  tab.type("Visitor to follow", "900")
  tab.type("Ah Fei’s quality", "69")
  expect Method.all.all(method => votes(tab, method).starts_with("Ah Fei voted down"))
  expect shares(tab) == ["60 of 60", "47 of 60", "8 of 60"]
  tab.click("Raise Ah Fei’s quality")
  expect Method.all.all(method => votes(tab, method).starts_with("Ah Fei voted up"))
  expect shares(tab) == ["21 of 60", "34 of 60", "8 of 60"]
  expect tab.texts(css(".won h3")) == ["Cautious approval"]
}

test "the moderator's words and her switch fit, and don't move the chooser, in either language" {
  set_time_limit(120s)
  tab = open_revealed(moderated_late_day)
  tab.type("Visitor to follow", "900")
  if each(false, true) {
    tab.click("中文")
    wait(1s)
    expect portrait(tab).starts_with("第 901 位访客在 23:00 到来，她是版主。")
  }

  for width in [320, 390, 580, 1280] {
    tab.resize(width, 800)
    for box in ["html", ".panel", ".settings label", "#visitor header p", "#visitor li"] {
      expect not tab.overflows_horizontally(css(box))
    }

    height = tab.bounding_box(css("#visitor header")).height
    tab.click(css(".chooser button:last-child"))
    expect tab.bounding_box(css("#visitor header")).height == height
    tab.click(css(".chooser button:first-child"))
  }
}
