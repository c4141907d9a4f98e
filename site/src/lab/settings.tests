import test_tabs { css }
import ../helpers {
  counts, has_link, late_day, moderated_late_day, moderated_two_best_day, moderator_switch,
  open_at_replay, open_revealed, shares, skip_button, tick_counts, verdict,
}

with test_tabs

test "the moderator's switch changes the late day's counts and its link, until it's turned off again" {
  tab = open_revealed(late_day)
  expect not tab.is_checked(moderator_switch) and shares(tab) == ["20 of 60", "5 of 60", "7 of 60"]
  tab.click(moderator_switch)
  expect tab.is_checked(moderator_switch) and shares(tab) == ["60 of 60", "47 of 60", "8 of 60"]
  expect has_link(tab, moderated_late_day)
  tab.press_in(moderator_switch, "space")
  expect not tab.is_checked(moderator_switch) and shares(tab) == ["20 of 60", "5 of 60", "7 of 60"]
  expect has_link(tab, late_day)
}

test "on the story's day, the moderator counts once in each count and in what it's out of" {
  tab = open_revealed()
  tab.click(moderator_switch)
  expect shares(tab) == ["110 of 650", "558 of 650", "628 of 650"]
  expect verdict(tab)
    == "Newcomer’s trial showed the best answer most often. "
      + "628 visitors reached it, 70 more than with Cautious approval."
}

test "the moderator's later visits don't crown another method" {
  tab = open_revealed("/?day=m-8622-40-30-3-694-398-593-436-65-55-72-92-40-m")
  expect shares(tab) == ["51 of 362", "179 of 362", "204 of 362"]
  expect tab.texts(css(".won h3")) == ["Newcomer’s trial"]
}

test "when nobody scrolls, the moderator alone reaches the best answer" {
  tab = open_revealed(late_day)
  tab.type("Readers who go on to the next answer", "0")
  expect shares(tab) == ["0 of 60", "0 of 60", "0 of 60"] and tab.count(css(".won")) == 0
  tab.click(moderator_switch)
  expect shares(tab) == ["1 of 60", "1 of 60", "1 of 60"] and tab.count(css(".won")) == 3
  expect verdict(tab) == "All three methods tie. 1 visitor reached it with each."
}

test "the moderator counts once when she reads two best answers, posted hours apart" {
  tab = open_at_replay(moderated_two_best_day)
  expect shares(tab) == ["322 of 827", "818 of 827", "805 of 827"]
  expect verdict(tab)
    == "Cautious approval showed a best answer most often. "
      + "818 visitors reached a best answer, 13 more than with Newcomer’s trial."
  tab.type("Readers who go on to the next answer", "0")
  expect shares(tab) == ["1 of 827", "1 of 827", "798 of 827"] and tick_counts(tab) == counts(tab)
}

test "the moderator counts once for a best answer that's posted by 23:00, and not for a later one" {
  tab = open_at_replay("/?day=m-279-0-30-0-40-120-840-600-65-55-72-92-40-m")
  expect shares(tab) == ["1 of 119", "1 of 119", "119 of 119"]
  tab.type("When Auntie Ding answers", "850")
  expect shares(tab) == ["1 of 110", "1 of 110", "110 of 110"]
  tab.type("When Auntie Ding answers", "900")
  expect shares(tab) == ["1 of 60", "1 of 60", "36 of 60"]
  tab.type("When Auntie Ding answers", "910")
  expect shares(tab) == ["0 of 50", "0 of 50", "30 of 50"]
}

test "the moderator's switch changes no count if nobody has answered by 23:00" {
  tab = open_revealed("/?day=m-279-40-30-910-910-910-910-910-65-55-72-92-40-m")
  for is_on in [true, false] {
    expect tab.is_checked(moderator_switch) == is_on
    expect shares(tab) == ["12 of 50", "5 of 50", "5 of 50"]
    tab.click(moderator_switch)
  }
}

test "a quality, an arrival, a setting, the crowd and a reload all keep the moderator" {
  tab = open_revealed()
  expect not tab.is_checked(moderator_switch)
  tab.click(moderator_switch)
  tab.type("Little Bao’s quality", "99")
  tab.type("When Little Bao answers", "50")
  tab.type("Readers who go on to the next answer", "45")
  tab.type("Readers in a newcomer’s trial", "35")
  tab.click("Bring in another crowd")
  expect has_link(tab, "/?day=m-280-45-35-0-50-120-300-600-65-99-72-92-40-m")
  before = shares(tab)
  tab.reload()
  tab.click(skip_button)
  expect tab.is_checked(moderator_switch) and shares(tab) == before
}

test "chapters 1 and 2 tell the story's day without the moderator" {
  tab = open_revealed()
  tab.type("Time of day", "900")
  told = tab.texts(css("#guess, #watch"))
  tab.click(moderator_switch)
  expect told.size == 2 and tab.texts(css("#guess, #watch")) == told
}
