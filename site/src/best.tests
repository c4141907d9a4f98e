// What chapters 3 and 4 say and mark when the best answer is another's, or is shared.
import test_tabs { BrowserTab, css, open_tab }
import ./helpers { authors, counts, open_revealed, shares, tick_counts, verdict }

with test_tabs

fn open_with(qualities: Str) -> BrowserTab {
  open_revealed("/?day=q-279-40-30-0-40-120-300-600-{qualities}-q")
}

fn lead(tab: BrowserTab) -> Text { tab.texts(css("#replay > header p")).join(" ") }

test "each best answer is named and marked, and no other" {
  set_time_limit(120s)
  (qualities, best) = each(
    ("65-55-72-92-40", "D"),
    ("95-55-72-92-40", "A"),
    ("65-55-72-72-40", "CD"),
    ("99-100-0-99-100", "BE"),
    ("0-0-0-0-0", "ABCDE"),
  )
  tab = open_with(qualities)
  tab.type("Visitor to follow", "959")
  for id, author in authors {
    marks = Int(best.has("ABCDE"[id]))
    expect Int(lead(tab).contains(author)) == marks
    expect tab.count(css(".dial.best.author-{id}")) == marks
    expect tab.count(css(".arrival.best.author-{id}")) == marks
    expect tab.count(css(".lines .best.author-{id}")) == 3 * marks
    expect tab.count(css(".finish .best .author-{id}")) == 3 * marks
    expect tab.count(css("#visitor .best.author-{id}")) == 3 * marks
  }

  for chapter in ["#replay", "#luck"] {
    expect tab.has_text(css(chapter), "the best answer") == (best.size == 1)
    expect tab.has_text(css(chapter), "a best answer") == (best.size > 1)
  }
}

test "a strip has one tick for each visitor who's counted, from the earliest best answer on" {
  tab = open_with("65-55-72-72-40")
  expect shares(tab) == ["331 of 840", "624 of 840", "673 of 840"]
  expect tick_counts(tab) == counts(tab)
  for method in ["raw", "cautious", "trial"] {
    expect tab.attribute(css(".{method} .ticks rect"), "x") == "120"
  }
}

test "the verdict advises posting earlier only once every best answer is too late" {
  tab = open_with("65-55-92-92-40")
  expect lead(tab).contains("that Teacher Chen and Auntie Ding each wrote a best answer.")
  expect shares(tab) == ["331 of 840", "829 of 840", "818 of 840"]
  expect verdict(tab)
    == "Cautious approval showed a best answer most often. "
      + "829 visitors reached a best answer, 11 more than with Newcomer’s trial."
  tab.type("When Teacher Chen answers", "960")
  expect shares(tab) == ["256 of 660", "646 of 660", "638 of 660"]
  expect tab.texts(css(".best .time")) == ["too late", "13:00"]
  tab.type("When Auntie Ding answers", "960")
  expect shares(tab) == ["0 of 0", "0 of 0", "0 of 0"] and tab.count(css(".won")) == 0
  expect verdict(tab) == "No method showed anyone a best answer. Try posting one earlier."
  tab.type("When Auntie Ding answers", "300")
  tab.type("Readers who go on to the next answer", "0")
  tab.type("Readers in a newcomer’s trial", "0")
  expect verdict(tab)
    == "No method showed anyone a best answer. Try letting more readers go on to the next answer."
}

test "if all five are equally good, or equally bad, every method reaches everyone" {
  tab = open_with(each("0-0-0-0-0", "100-100-100-100-100"))
  expect shares(tab) == ["960 of 960", "960 of 960", "960 of 960"]
  expect verdict(tab) == "All three methods tie. 960 visitors reached a best answer with each."
  expect tab.texts(css(".arrival.best b")) == authors
}

test "the best answers are named in Chinese" {
  tab = open_tab("/?day=q-279-40-30-0-40-120-300-600-65-55-72-92-100-q&lang=zh")
  tab.click("直接去第 3 章")
  expect counts(tab) == ["9", "9", "339"]
  expect lead(tab).contains("知道二毛的回答最好") and not lead(tab).contains("丁阿姨")
  expect not tab.has_text(css("main"), "之一")
  tab.visit("/?day=q-279-40-30-0-40-120-300-600-65-55-72-72-40-q&lang=zh")
  tab.click("直接去第 3 章")
  expect lead(tab).contains("知道陈老师和丁阿姨的回答并列最好")
  expect verdict(tab)
    == "“新回答试用”让最多的人读到了最佳回答之一。 673 位访客读到了最佳回答之一，比“保守赞同率”多 49 位。"
  expect tab.has_text(css("#luck"), "读到最佳回答之一的访客数")
}
