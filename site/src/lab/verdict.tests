import test_tabs { css }
import ../chapters/helpers { open_revealed, verdict }

test "the reader isn't told to post the best answer before 08:00" with test_tabs {
  tab = open_revealed("/?day=1-0-0-0-40-120-0-600")
  expect tab.texts(css(".best .time")) == ["08:00"]
  expect verdict(tab)
    == "No method showed anyone the best answer. "
      + "Try letting more readers go on to the next answer."
}
