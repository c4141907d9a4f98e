import test_tabs { css }
import ../helpers {
  authors, counts, has_link, long_queue_day, moderator_switch, open_revealed, shares, verdict,
}

with test_tabs

test "when the best answer comes first, trials only get in its way" {
  tab = open_revealed()
  tab.click("She grabs the sofa")
  expect tab.texts(css(".time")) == ["13:00", "08:40", "10:00", "08:00", "18:00"]
  expect counts(tab) == ["960", "960", "886"]
  expect verdict(tab)
    == "It’s a tie between Raw score and Cautious approval. "
      + "960 visitors reached it, 74 more than with Newcomer’s trial."
  expect tab.texts(css(".won h3")) == ["Raw score", "Cautious approval"]
}

test "cautious approval wins when the best answer has to queue behind four long trials" {
  tab = open_revealed()
  tab.click("A queue for long trials")
  expect counts(tab) == ["180", "692", "485"] and has_link(tab, long_queue_day)
  expect verdict(tab)
    == "Cautious approval showed the best answer most often. "
      + "692 visitors reached it, 207 more than with Newcomer’s trial."
  expect tab.has_text(css(".trial p"), "until 200 people have read them")
}

test "when nobody scrolls, the trial loses just Ermao's thirty readers" {
  tab = open_revealed()
  tab.click("Nobody scrolls")
  expect counts(tab) == ["0", "0", "630"]
  expect verdict(tab).ends_with("630 visitors reached it, 630 more than with Raw score.")
  tab.type("Readers in a newcomer’s trial", "50")
  expect counts(tab) == ["0", "0", "610"] and tab.texts(css(".settings b")) == ["0%", "50"]
}

test "when nobody gives up, the order doesn't matter" {
  tab = open_revealed()
  tab.type("Readers who go on to the next answer", "100")
  expect verdict(tab) == "All three methods tie. 660 visitors reached it with each."
  expect tab.texts(css("[aria-pressed=true]")) == ["Everyone reads everything"]
}

test "another crowd gives other counts, and the first day can be brought back" {
  tab = open_revealed()
  tab.click("Bring in another crowd")
  expect tab.is_visible("Crowd no. 280") and counts(tab) != ["112", "521", "638"]
  expect tab.count(css("[aria-pressed=true]")) == 0
  tab.type("When Ermao answers", "0")
  tab.click("The day you watched")
  expect counts(tab) == ["112", "521", "638"] and tab.value("When Ermao answers") == "600"
}

test "visitors can come to a page with no answers" {
  tab = open_revealed()
  for author in authors { tab.type("When {author} answers", "960") }
  expect counts(tab) == ["0", "0", "0"]
  tab.type("When Auntie Ding answers", "900")
  expect counts(tab) == ["60", "60", "60"]
}

test "the trial still wins a close call, which has a link of its own until it's undone" {
  tab = open_revealed()
  tab.click("A close call")
  expect shares(tab) == ["112 of 660", "132 of 660", "599 of 660"]
  expect tab.texts(css(".won h3")) == ["Newcomer’s trial"]
  expect tab.is_visible("These aren’t the story’s qualities.")
  expect tab.texts(css("#guess .best .quality b")) == ["92%"]
  expect has_link(tab, "/?day=q-279-40-30-0-40-120-300-600-65-55-72-75-40-q")

  tab.type("Auntie Ding’s quality", "92")
  expect shares(tab) == ["112 of 660", "521 of 660", "638 of 660"]
  expect tab.texts(css("[aria-pressed=true]")) == ["The day you watched"]
  tab.click("Copy a link to your version of the day")
  expect (tab.copied() else "").ends_with("/?day=279-40-30-0-40-120-300-600")
}

test "when the first answer really is best, trials only get in its way" {
  tab = open_revealed()
  tab.click("The first answer is best")
  expect tab.texts(css(".arrival.best b")) == ["Ah Fei"]
  expect tab.has_text(css("#replay > header"), "that Ah Fei wrote the best answer.")
  expect shares(tab) == ["960 of 960", "960 of 960", "886 of 960"]
  expect verdict(tab).starts_with("It’s a tie between Raw score and Cautious approval.")
  tab.click("Nobody scrolls")
  expect tab.value("Ah Fei’s quality") == "65"
  expect shares(tab) == ["0 of 660", "0 of 660", "630 of 660"]
}

test "a ready-made day keeps none of the reader's qualities" {
  tab = open_revealed()
  for (day, first, fourth) in [
    ("The day you watched", 65, 92),
    ("She grabs the sofa", 65, 92),
    ("Nobody scrolls", 65, 92),
    ("A queue for long trials", 65, 92),
    ("Everyone reads everything", 65, 92),
    ("A close call", 65, 75),
    ("The first answer is best", 95, 92),
  ] {
    tab.type("Ermao’s quality", "100")
    expect tab.count(css("[aria-pressed=true]")) == 0
    tab.click(day)
    expect tab.texts(css(".percent")).join(" ") == "{first}% 55% 72% {fourth}% 40%"
    expect tab.texts(css("[aria-pressed=true]")).join(" ") == day
  }
}

test "every ready-made day turns the moderator off" {
  tab = open_revealed()
  for experiment in Experiment.all {
    tab.click(moderator_switch)
    expect tab.is_checked(moderator_switch) and tab.count(css("[aria-pressed=true]")) == 0
    tab.click(css(".experiments button:nth-child({Int(experiment) + 1})"))
    expect not tab.is_checked(moderator_switch) and tab.count(css("[aria-pressed=true]")) == 1
  }
}
