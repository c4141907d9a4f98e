import test_tabs { BrowserTab, css, open_blank_tab, wait }
import ../helpers {
  counts, damaged_notice, long_queue_day, long_queue_numbers, notice, open_revealed, verdict,
  waiting_notice,
}

with test_tabs

const english = "The First Answer Wins"
const chinese = "先答者胜"

const chinese_waiting =
  "有改动过的一天在第 3 章等着你。你可以先给回答排序，也可以直接跳过去，那样会揭晓隐藏的质量。"

const chinese_damaged = "这个链接已损坏，所以你看到的是故事里原本的那一天，不是对方分享的那一天。"

fn open_in(language: Str, address: Str) -> BrowserTab {
  tab = open_blank_tab()
  tab.set_language(language)
  tab.visit(address)
  wait(1s)
  tab
}

test "a Chinese browser of any region gets Chinese, unless the address names English" {
  tag = each("zh", "zh-CN", "zh-TW", "zh-hk", "zh-Hant-MO", "ZH-SG")
  expect opening_language("/", none, tag) == "zh" and opening_language("/", "en", tag) == "en"
  for unknown in ["", "z", "zh。", "fr"] { expect opening_language("/", unknown, tag) == "zh" }
}

test "no language is chosen for a browser that isn't Chinese, unless the address names one" {
  tag = each("en-US", "ja", "zha", "de-ZH", "")
  expect opening_language("/", none, tag) is none and opening_language("/", "fr", tag) is none
  expect opening_language("/", "zh", tag) == "zh" and opening_language("/", "en", tag) == "en"
}

test "the Chinese page's address is Chinese in any browser, unless it names English" {
  (path, tag) = ("/index.zh.html", each("en-US", "zh-CN", "ja"))
  expect opening_language(path, none, tag) == "zh" and opening_language(path, "fr", tag) == "zh"
  expect opening_language(path, "en", tag) == "en"
}

test "an English browser gets English, at the address that it asked for" {
  tab = open_in("en-US", "/")
  expect tab.title() == english and tab.address() == "/"
}

test "a Chinese browser gets each notice in Chinese, and a switch to English outlasts reloads" {
  (address, in_chinese, in_english) = each(
    (long_queue_day, chinese_waiting, waiting_notice),
    ("/?day=279", chinese_damaged, damaged_notice),
    ("/?day=", chinese_damaged, damaged_notice),
  )
  tab = open_in(each("zh-CN", "zh-TW"), address)
  expect tab.title() == chinese and notice(tab) == in_chinese
  tab.click("English")
  for _ in 0..3 {
    wait(1s)
    expect tab.title() == english and notice(tab) == in_english
    expect tab.address() == address.replace("?", "?lang=en&")
    tab.reload()
  }
}

test "/index.html opens a shared day in Chinese" {
  tab = open_in("en-US", "/index.html?day={long_queue_numbers}&lang=zh")
  expect tab.title() == chinese and notice(tab) == chinese_waiting
  tab.click("直接去第 3 章")
  expect counts(tab) == ["180", "692", "485"] and notice(tab) == ""
  expect tab.texts(css(".won h3")) == ["保守赞同率"] and tab.count(css(".quality")) == 5
  expect tab.has_text(css("#guess"), "按发布的先后") and not tab.has_text(css("#guess"), "你")
}

test "choosing a language adds no step to the history, whoever chooses" {
  tab = open_in("zh-TW", "/?lang=en&from=chat")
  tab.visit(long_queue_day)
  for link in ["English", "中文", "English"] {
    wait(1s)
    tab.click(link)
  }

  wait(1s)
  tab.back()
  wait(1s)
  expect tab.address().contains("from=chat")
}

test "a reload keeps the address's language, whatever another tab has chosen since" {
  (lang, other, title) = each(("zh", "en", chinese), ("en", "zh", english))
  browser_language = each("en-US", "zh-CN")
  tab = open_in(browser_language, "/?lang={lang}")
  _ = open_in(browser_language, "/?lang={other}")
  tab.reload()
  wait(1s)
  expect tab.title() == title and tab.address() == "/?lang={lang}"
}

test "changing the language keeps the reader's place and her day" {
  tab = open_revealed()
  tab.click("Nobody scrolls")
  tab.click("中文")
  wait(1s)
  expect tab.texts(css("h1")) == ["先答者胜"] and counts(tab) == ["0", "0", "630"]
  expect verdict(tab).starts_with("“新回答试用”让最多的人读到了最佳回答。")
  expect tab.address().contains("lang=zh") and tab.address().contains("day=279-0-30-")
  tab.click("English")
  wait(1s)
  expect tab.texts(css("h1")) == ["The First Answer Wins"] and counts(tab) == ["0", "0", "630"]
}
