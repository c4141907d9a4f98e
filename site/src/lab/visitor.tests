import test_tabs { css }
import ../chapters/helpers { open_revealed }

with test_tabs

test "a visitor who reads one answer finds the best only where it's on trial" {
  tab = open_revealed()
  tab.click("Nobody scrolls")
  expect tab.has_text(
    css("#visitor header"),
    "Visitor 310 comes at 13:09, with the patience for 1 answer.",
  )
  expect tab.texts(css(".page-trial li:not(.missed) b")) == ["Auntie Ding"]
  expect tab.texts(css("#visitor .best .reason")) == ["0", "0%", "on trial"]
  expect tab.texts(css("#visitor .best .reaction"))[..2] == ["never reached", "never reached"]
}

test "the thirtieth reader is the last of a trial" {
  tab = open_revealed()
  tab.type("Visitor to follow", "329")
  expect tab.is_visible("on trial")
  tab.click("Later visitor")
  expect not tab.is_visible("on trial")
  tab.click("Earlier visitor")
  expect tab.is_visible("on trial")
}

test "the choice stops at each end of the day, and an empty page says so" {
  tab = open_revealed()
  tab.type("Visitor to follow", "959")
  expect tab.is_disabled("Later visitor")
  expect tab.texts(css(".page-raw .initial")) == ["A", "C", "D", "B", "E"]
  expect tab.texts(css(".page-raw .author-4 .reason")) == ["+2"]
  tab.type("Visitor to follow", "0")
  tab.type("When Ah Fei answers", "10")
  expect tab.is_disabled("Earlier visitor")
  expect tab.count(css("p", text: "Nobody has answered yet.")) == 3
}

test "a page shows the rates that its visitor found, and how they voted" {
  tab = open_revealed()

  // The votes so far are 108 of 158, 21 of 29, 20 of 43 and none.
  expect tab.texts(css(".page-cautious .reason")) == ["61%", "54%", "33%", "0%"]
  expect tab.texts(css(".page-trial .reaction"))
    == ["voted up", "voted up", "never reached", "never reached"]

  // The one before asks for a quality of 97, and the one after never votes.
  tab.click("Earlier visitor")
  expect tab.texts(css(".page-trial .best .reaction")) == ["voted down"]
  tab.type("Visitor to follow", "310")
  expect tab.texts(css(".page-trial .best .reaction")) == ["read"]
}
