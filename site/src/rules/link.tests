expect write(story.setup) == "279-40-30-0-40-120-300-600"

test "any day with the story's answers reads back" (drawn: Setup) {
  var setup = copy drawn
  for id, answer in story.setup.answers { setup.answers[id].quality = answer.quality }
  expect parse(write(setup)) == setup
}

test "a damaged link is refused" {
  text = each(
    "",
    "279-40-30-0-40-120-300",
    "279-40-30-0-40-120-300-600-0",
    "279-40-30-0-40-x-300-600",
    "0-40-30-0-40-120-300-600",
    "279-101-30-0-40-120-300-600",
    "279-40-201-0-40-120-300-600",
    "279-40-30-0-40-120-961-600",
  )
  expect parse(text) is none
}
