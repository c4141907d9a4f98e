import test_tabs { css }
import ../chapters/helpers { counts, open_revealed, verdict }

with test_tabs

test "when the best answer comes first, trials only get in its way" {
  tab = open_revealed()
  tab.click("She grabs the sofa")
  expect tab.texts(css(".time")) == ["13:00", "08:40", "10:00", "08:00", "18:00"]
  expect counts(tab) == ["960", "960", "886"]
  expect verdict(tab)
    == "It’s a tie between Raw score and Cautious approval. "
      + "960 visitors reached it, 74 more than with Newcomer’s trial."
  expect tab.texts(css(".won h3")) == ["Raw score", "Cautious approval"]
}

test "cautious approval wins when the best answer has to queue behind four long trials" {
  tab = open_revealed()
  tab.click("A queue for long trials")
  expect counts(tab) == ["180", "692", "485"]
  expect verdict(tab)
    == "Cautious approval showed the best answer most often. "
      + "692 visitors reached it, 207 more than with Newcomer’s trial."
  expect tab.has_text(css(".trial p"), "until 200 people have read them")
}

test "when nobody scrolls, the trial loses just Ermao's thirty readers" {
  tab = open_revealed()
  tab.click("Nobody scrolls")
  expect counts(tab) == ["0", "0", "630"]
  expect verdict(tab).ends_with("630 visitors reached it, 630 more than with Raw score.")
  tab.type("Readers in a newcomer’s trial", "50")
  expect counts(tab) == ["0", "0", "610"] and tab.texts(css(".settings b")) == ["0%", "50"]
}

test "when nobody gives up, the order doesn't matter" {
  tab = open_revealed()
  tab.type("Readers who go on to the next answer", "100")
  expect verdict(tab) == "All three methods tie. 660 visitors reached it with each."
  expect tab.texts(css("[aria-pressed=true]")) == ["Everyone reads everything"]
}

test "another crowd gives other counts, and the first day can be brought back" {
  tab = open_revealed()
  tab.click("Bring in another crowd")
  expect tab.is_visible("Crowd no. 280") and counts(tab) != ["112", "521", "638"]
  expect tab.count(css("[aria-pressed=true]")) == 0
  tab.type("When Ermao answers", "0")
  tab.click("The day you watched")
  expect counts(tab) == ["112", "521", "638"] and tab.value("When Ermao answers") == "600"
}

test "visitors can come to a page with no answers" {
  tab = open_revealed()
  for name in ["Ah Fei", "Little Bao", "Teacher Chen", "Auntie Ding", "Ermao"] {
    tab.type("When {name} answers", "960")
  }

  expect counts(tab) == ["0", "0", "0"]
  tab.type("When Auntie Ding answers", "900")
  expect counts(tab) == ["60", "60", "60"]
}
