import ./samples { moderated_story }

expect write(story.setup) == "279-40-30-0-40-120-300-600"
expect write(story.setup.with_quality(3, 75)) == "q-279-40-30-0-40-120-300-600-65-55-72-75-40-q"
expect parse("q-279-40-30-0-40-120-300-600-65-55-72-92-40-q") == story.setup

expect write(moderated_story) == "m-279-40-30-0-40-120-300-600-65-55-72-92-40-m"
expect write(moderated_story.with_quality(3, 75)) == "m-279-40-30-0-40-120-300-600-65-55-72-75-40-m"

test "any day with the story's answers reads back" (drawn: Setup) {
  var setup = copy drawn
  for id, answer in story.setup.answers { setup.answers[id].quality = answer.quality }
  expect parse(write(setup)) == setup and not write(setup).has('q')
  expect write(setup).has('m') == setup.has_moderator
}

test "a day with other qualities reads back, and no shorter part of its link does" (drawn: Setup) {
  setup = drawn.with_quality(each(0..answer_count), each(Quality(0), Quality(100)))
  text = write(setup)
  expect parse(text) == setup
  for size in 0..text.size { expect parse(text[..size]) is none }
}

test "a damaged link is refused" {
  text = each(
    "",
    "279-40-30-0-40-120-300",
    "279-40-30-0-40-120-300-600-0",
    "279-40-30-0-40-x-300-600",
    "0-40-30-0-40-120-300-600",
    "279-101-30-0-40-120-300-600",
    "279-40-201-0-40-120-300-600",
    "279-40-30-0-40-120-961-600",
    "q-q",
    "q-279-40-30-0-40-120-300-600-q",
    "q-279-40-30-0-40-120-300",
    "279-40-30-0-40-120-300-600-65-55-72-92-100",
    "279-40-30-0-40-120-300-600-65-55-72-92-100-q",
    "q-279-40-30-0-40-120-300-600-65-55-72-92-100",
    "0-279-40-30-0-40-120-300-600-65-55-72-92-100-q",
    "q-279-40-30-0-40-120-300-600-65-55-72-92-100-0",
    "q-279-40-30-0-40-120-300-600-65-55-72-92-q",
    "q-279-40-30-0-40-120-300-600-65-55-72-92-100-0-q",
    "q-279-40-30-0-40-120-300-600-65-55-72-92-101-q",
    "q-279-40-30-0-40-120-300-961-65-55-72-92-100-q",
    "q-279-40-30-0-40-120-300-600-65-55--92-100-q",
    "q-279-40-30-0-40-120-300-600-65-55-72-92-100-q。",
    "m-m",
    "m-279-40-30-900-900-900-900-900-m",
    "m-279-40-30-900-900-900-900-900-65-55-72-92-40-q",
    "q-279-40-30-900-900-900-900-900-65-55-72-92-40-m",
    "0-279-40-30-900-900-900-900-900-65-55-72-92-40-m",
    "m-279-40-30-900-900-900-900-900-65-55-72-92-40-0",
    "m-279-40-30-900-900-900-900-900-65-55-72-92-101-m",
    "M-279-40-30-900-900-900-900-900-65-55-72-92-40-M",
    "0-279-40-30-900-900-900-900-900-65-55-72-92-40-0",
  )
  expect parse(text) is none
}
