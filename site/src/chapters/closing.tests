import test_tabs
import ../helpers { counts, open_revealed }

with test_tabs

test "a copied link opens the same day, even if it's copied at once" {
  set_time_limit(120s)
  tab = open_revealed()
  tab.type("When Auntie Ding answers", "500")
  tab.click("Bring in another crowd")
  tab.click("Copy a link to your version of the day")
  address = "/?day=280-40-30-0-40-120-500-600"
  link = tab.copied() else ""
  expect link.starts_with("http") and link.ends_with(address)
  expect tab.is_visible("The link is copied.")
  expect counts(open_revealed(address)) == counts(tab)
}
