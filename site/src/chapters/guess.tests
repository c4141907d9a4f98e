import test_tabs { css, open_tab }

with test_tabs

test "the ballot shows each answer's votes at midnight, in the order that they were posted" {
  tab = open_tab("/")
  expect tab.texts(css("#guess .name"))
    == ["Ah Fei", "Little Bao", "Teacher Chen", "Auntie Ding", "Ermao"]
  expect tab.texts(css("#guess .up")) == ["322", "27", "122", "55", "2"]
  expect tab.texts(css("#guess .down")) == ["162", "21", "38", "4", "0"]
}

test "an answer can be dragged to the top" {
  tab = open_tab("/")
  tab.drag(css(".name", text: "Auntie Ding"), css("#guess h3"))
  expect tab.texts(css("#guess .up")) == ["55", "322", "27", "122", "2"]
}

test "quality stays hidden until the reader has ranked" {
  tab = open_tab("/")
  expect not tab.screen().contains("92%") and not tab.screen().contains("Wring the cabbage")
  tab.click("Reveal their hidden quality")
  expect tab.has_text(css("#guess .best"), "Wring the cabbage")
  expect tab.texts(css(".quality b")) == ["65%", "55%", "72%", "92%", "40%"]
  expect tab.texts(css(".quality small"))
    == ["3rd best", "4th best", "2nd best", "The best", "The worst"]
  expect tab.texts(css("#guess .posted"))
    == ["posted 08:00", "posted 08:40", "posted 10:00", "posted 13:00", "posted 18:00"]
  expect tab.has_text(css(".marks"), "You put the best answer 4th. You got 5 of 10 pairs")
  expect tab.has_text(css(".marks"), "downvotes, got 7,")
}

test "a ranking made with the keys is the one that's marked, and is then final" {
  tab = open_tab("/")
  tab.press_in("Move Auntie Ding", "space")
  for _ in 0..3 { tab.press("up") }
  tab.press("space")
  tab.click("Reveal their hidden quality")
  expect tab.texts(css(".quality b")) == ["92%", "65%", "55%", "72%", "40%"]
  expect tab.has_text(css(".marks"), "You found the best answer. You got 8 of 10 pairs")
  expect not tab.is_visible("Move Auntie Ding")
}

test "a ranking in the true order gets full marks" {
  tab = open_tab("/")
  for (author, places) in [("Teacher Chen", 2), ("Auntie Ding", 3)] {
    tab.press_in("Move {author}", "space")
    for _ in 0..places { tab.press("up") }
    tab.press("space")
  }

  tab.click("Reveal their hidden quality")
  expect tab.texts(css("#guess .name"))
    == ["Auntie Ding", "Teacher Chen", "Ah Fei", "Little Bao", "Ermao"]
  expect tab.texts(css(".marks")).join(" ")
    == "You found the best answer. You got 10 of 10 pairs the right way round. "
      + "The site, which sorts by upvotes minus downvotes, got 7, and kept Ah Fei on top all day."
}

test "the ballot's bars are as long as their votes" {
  tab = open_tab("/")
  vote_width = tab.bounding_boxes(css(".pile"))[0].width / 484.0
  votes = tab.bounding_boxes(css(".pile i")).map(bar => (bar.width / vote_width).to_fixed(0))
  expect votes[..9] == ["322", "162", "27", "21", "122", "38", "55", "4", "2"]
}

test "a move that's given up halfway isn't marked" {
  tab = open_tab("/")
  tab.press_in("Move Auntie Ding", "space")
  tab.press("up")
  tab.press("escape")
  tab.click("Reveal their hidden quality")
  expect tab.has_text(css(".marks"), "You put the best answer 4th.")
}
