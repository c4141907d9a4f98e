import test_tabs { css, open_tab }

with test_tabs

test "the ballot shows each answer's votes at midnight, in the order that they were posted" {
  tab = open_tab("/")
  expect tab.texts(css("#guess .name"))
    == ["Ah Fei", "Little Bao", "Teacher Chen", "Auntie Ding", "Ermao"]
  expect tab.texts(css("#guess .up")) == ["322", "27", "122", "55", "2"]
  expect tab.texts(css("#guess .down")) == ["162", "21", "38", "4", "0"]
}

test "an answer can be dragged to the top" {
  tab = open_tab("/")
  tab.drag(css(".name", text: "Auntie Ding"), css("#guess h3"))
  expect tab.texts(css("#guess .up")) == ["55", "322", "27", "122", "2"]
}
