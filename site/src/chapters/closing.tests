import test_tabs { css, open_tab, wait }
import ../helpers { counts, open_revealed }

with test_tabs

test "a copied link opens the same day, even if it's copied at once" {
  set_time_limit(120s)
  tab = open_revealed()
  tab.type("When Auntie Ding answers", "500")
  tab.click("Bring in another crowd")
  tab.click("Copy a link to your version of the day")
  address = "/?day=280-40-30-0-40-120-500-600"
  link = tab.copied() else ""
  expect link.starts_with("http") and link.ends_with(address)
  expect tab.is_visible("The link is copied.")
  expect counts(open_revealed(address)) == counts(tab)
}

test "a reload keeps the day" {
  tab = open_revealed()
  wait(1s)
  expect tab.address() == "/"
  tab.click("Nobody scrolls")
  wait(1s)
  tab.reload()
  tab.click("Reveal their hidden quality")
  expect counts(tab) == ["0", "0", "630"]
}

test "the later chapters stay hidden from a shared link, and again after a reload" {
  later = css("#watch, #replay, #luck, .lessons")
  tab = open_tab("/?day=280-40-30-0-40-120-500-600")
  expect tab.count(later) == 0
  tab.click("Reveal their hidden quality")
  expect tab.count(later) == 4 and tab.is_visible("Crowd no. 280")
  tab.reload()
  expect tab.count(later) == 0
}

test "a damaged link opens the story's day" {
  expect counts(open_revealed("/?day=279-40")) == ["112", "521", "638"]
}
