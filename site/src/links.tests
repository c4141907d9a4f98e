// What the page does with the address that it's opened at.
import test_tabs { BrowserTab, css, open_blank_tab, open_tab, wait }
import ./helpers {
  counts, damaged_notice, has_link, long_queue_day, long_queue_numbers, moderated_story_day,
  moderator_switch, notice, open_at_replay, open_revealed, shares, skip_button, waiting_notice,
}
import ./parts/format
import ./rules/link
import ./rules/setups { Setup }
import ./rules/story

with test_tabs

// Links that are whole.

test "the story's own day has no notice, even from a link" {
  tab = open_tab(
    each(
      "/",
      "/?day=279-40-30-0-40-120-300-600",
      "/?day=0279-40-30-0-40-120-300-600",
      "/?day=q-279-40-30-0-40-120-300-600-65-55-72-92-40-q",
    )
  )
  expect tab.count(css("#notice")) == 0
  tab.click("Reveal their hidden quality")
  expect tab.count(css("#notice")) == 0
  expect shares(tab) == ["112 of 660", "521 of 660", "638 of 660"]
}

test "a shared day adds its notice to the first screen, and nothing else" {
  tab = open_tab("/")
  ballot = tab.texts(css("section"))
  tab.visit(long_queue_day)
  expect tab.texts(css("#notice")) == ["{waiting_notice} {skip_button}"]
  expect tab.texts(css("section")) == ballot and tab.count(css(".quality")) == 0
}

test "the later chapters stay hidden from a shared link, and again after a reload" {
  later = css("#watch, #replay, #luck, .lessons")
  tab = open_tab("/?day=280-40-30-0-40-120-500-600")
  expect tab.count(later) == 0
  tab.click("Reveal their hidden quality")
  expect tab.count(later) == 4 and tab.is_visible("Crowd no. 280")
  tab.reload()
  expect tab.count(later) == 0
}

test "a change to any one number of the story's link is a day that's waiting" {
  var numbers: List<Int> = [279, 40, 30, 0, 40, 120, 300, 600]
  numbers[each(0..8)] += 1
  expect notice(open_tab("/?day={numbers.map(number => "{number}").join("-")}")) == waiting_notice
}

test "a link that changes only a quality is waiting, and shows no quality until the reader asks" {
  tab = open_tab("/")
  ballot = tab.texts(css("section"))
  tab.visit("/?day=q-279-40-30-0-40-120-300-600-65-55-72-92-100-q")
  expect notice(tab) == waiting_notice
  expect tab.texts(css("section")) == ballot and not tab.has_text(css("body"), "%")
  tab.click(skip_button)
  expect shares(tab) == ["9 of 360", "9 of 360", "339 of 360"]
  expect tab.texts(css(".arrival.best b")) == ["Ermao"]

  // The first two chapters still tell the story.
  expect tab.texts(css(".quality b")) == ["65%", "55%", "72%", "92%", "40%"]
  expect tab.texts(css("#guess .best .name, #guess .best .quality small"))
    == ["Auntie Ding", "The best"]
  tab.type("Time of day", "959")
  expect tab.texts(css(".seat.best .readers")) == ["112 readers"]
}

test "a link that only adds the moderator to the story's day is waiting" {
  expect notice(open_tab(moderated_story_day)) == waiting_notice
}

// All five answer between 22:10 and 22:50, and the moderator looks in.
const moderated_evening = "m-279-40-30-850-860-870-880-890-65-55-72-92-40-m"

test "a link with the moderator is waiting, and opens with her and the story's qualities" {
  tab = open_tab("/?day={moderated_evening}")
  expect notice(tab) == waiting_notice
  tab.click(skip_button)
  wait(1s)
  expect shares(tab) == ["9 of 80", "6 of 80", "33 of 80"] and tab.is_checked(moderator_switch)
  expect tab.texts(css(".qualities > p")) == ["Each answer’s hidden quality"]
  tab.click("The day you watched")
  expect shares(tab) == ["112 of 660", "521 of 660", "638 of 660"]
  expect not tab.is_checked(moderator_switch)
}

test "a link with the moderator and lang=zh opens her day in Chinese" {
  tab = open_tab("/?day={moderated_evening}&lang=zh")
  tab.click("直接去第 3 章")
  expect shares(tab) == ["9 / 80", "6 / 80", "33 / 80"] and tab.is_checked("版主每小时来看一次")
}

test "a link's values between the sliders' steps are kept, even when another slider moves" {
  tab = open_at_replay("/?day=279-43-33-7-41-123-305-599")
  expect tab.texts(css(".settings b")) == ["43%", "33"]
  expect tab.texts(css(".time")) == ["08:07", "08:41", "10:03", "13:05", "17:59"]
  expect shares(tab) == ["131 of 655", "543 of 655", "631 of 655"]
  tab.type("When Ermao answers", "0")
  expect has_link(tab, "/?day=279-43-33-7-41-123-305-0")
  expect shares(tab) == ["131 of 655", "543 of 655", "655 of 655"]
}

// Links that are damaged.

test "a damaged link opens the story's day" {
  expect counts(open_revealed("/?day=279-40")) == ["112", "521", "638"]
}

test "a link that's cut short doesn't pass off the story's day as its sender's" {
  expect notice(open_tab("/?day=279-40-200-0-10-20-40")) == damaged_notice
}

test "a link that has lost only its last digit opens the day that it spells" {
  tab = open_tab("/?day=279-40-30-0-40-120-300-60")
  expect notice(tab) == waiting_notice
  tab.click(skip_button)
  expect shares(tab) == ["112 of 660", "251 of 660", "660 of 660"]
}

const sent = long_queue_numbers

// The day that was sent, with any one character lost, or with the rest lost from there on.
fn shortened_days() -> List<Text> {
  List.filled_by(sent.size, at => "{sent[..at]}{sent[at + 1..]}")
    + List.filled_by(sent.size, at => "{sent[..at]}")
}

// Days that have picked something up, each as it's written in an address and as it's then read.
const lengthened_days: List<(Text, Text)> = [
  ("{sent}%E3%80%82", "{sent}。"),
  ("{sent}%E3%80", "{sent}?"),
  ("{sent}%", "{sent}%"),
  ("{sent})", "{sent})"),
  ("{sent}+", "{sent} "),
  ("{sent}-0", "{sent}-0"),
  ("{sent}0", "{sent}0"),
  ("{sent}00", "{sent}00"),
  ("{sent}?from=chat", "{sent}?from=chat"),
  ("{sent}&from=chat", sent),
  ("{sent}&day=279", sent),
  ("{sent}#chat", sent),
  ("0{sent}", "0{sent}"),
  ("%2B{sent}", "+{sent}"),
  (sent.replace("-", "%2D"), sent),
]

fn shows_day(tab: BrowserTab, setup: Setup) -> Bool {
  times = setup.answers.map(answer => format.clock(answer.posted))
  tab.is_visible("Crowd no. {setup.seed}")
    and tab.texts(css(".settings b")) == ["{setup.patience}%", "{setup.trial_length}"]
    and tab.is_checked(moderator_switch) == setup.has_moderator
    and tab.texts(css(".time")) == times
    and tab.texts(css(".who small")) == setup.answers.map(answer => "quality {answer.quality}%")
}

test "whatever befalls a link, the page shows the day that it spells or says that it's damaged" {
  set_time_limit(300s)
  tab = open_blank_tab()
  for (written, text) in shortened_days().map(day => (day, day)) + lengthened_days {
    spelled = link.parse(text)
    tab.visit("/?day={written}")
    expect notice(tab) == if spelled is none { damaged_notice } else { waiting_notice }
    expect not tab.has_text(css("body"), "%")
    tab.click("Reveal their hidden quality")
    expect shows_day(tab, spelled else story.setup)
    expect notice(tab) == if spelled is none { damaged_notice } else { "" }
  }
}

test "a link with qualities says that it's damaged wherever it's cut short" {
  set_time_limit(300s)
  whole = "q-279-40-30-0-40-120-300-600-65-55-72-92-100-q"
  tab = open_blank_tab()
  for size in 0..whole.size {
    tab.visit("/?day={whole[..size]}")
    expect notice(tab) == damaged_notice
    tab.click("Reveal their hidden quality")
    expect shows_day(tab, story.setup)
  }
}

test "a link with the moderator is damaged if it's cut short, or lacks an m or its qualities" {
  set_time_limit(300s)
  misspelled: List<Text> = [
    "m-279-40-30-900-900-900-900-900-65-55-72-92-40-q",
    "q-279-40-30-900-900-900-900-900-65-55-72-92-40-m",
    "m-279-40-30-900-900-900-900-900-m",
  ]
  tab = open_blank_tab()
  for day in List.filled_by(moderated_evening.size, size => "{moderated_evening[..size]}")
      + misspelled {
    tab.visit("/?day={day}")
    expect notice(tab) == damaged_notice
    tab.click("Reveal their hidden quality")
    expect shows_day(tab, story.setup)
  }
}

test "a damaged link says so until the reader changes the day" {
  tab = open_tab(
    each(
      "/?day=279-40-200-0-10-20-40",
      "/?day=279-101-30-0-40-120-300-600",
      "/?day=279-0-30-0-40-120-300-600%E3%80%82",
      "/?day=279-40-30-0-40-120-300-600-65-55-72-92-100-q",
      "/?day=q-279-40-30-0-40-120-300-600-q",
      "/?day=q-279-40-30-0-40-120-300-600-65-55-72-92-101-q",
      "/?day=",
      "/?day",
    )
  )
  expect notice(tab) == damaged_notice
  tab.click("Reveal their hidden quality")
  expect notice(tab) == damaged_notice
  expect shares(tab) == ["112 of 660", "521 of 660", "638 of 660"]
  tab.click("Nobody scrolls")
  expect notice(tab) == ""
  expect shares(tab) == ["0 of 660", "0 of 660", "630 of 660"]
}

test "a damaged link's notice outlasts a reload, and any press that doesn't change the day" {
  tab = open_revealed("/?day=279")
  tab.click("The day you watched")
  tab.click("Next visitor")
  tab.click("Later visitor")
  wait(1s)
  expect notice(tab) == damaged_notice and tab.address() == "/?day=279"
  tab.reload()
  expect notice(tab) == damaged_notice
}

test "any change of day ends a damaged link's notice for good, even one that's undone at once" {
  tab = open_revealed("/?day=279")
  match each(0..6) {
    0 => tab.type("When Ermao answers", "0")
    1 => tab.type("Readers who go on to the next answer", "45")
    2 => tab.type("Readers in a newcomer’s trial", "35")
    3 => tab.type("Ermao’s quality", "41")
    4 => tab.click(moderator_switch)
    else => tab.click("Bring in another crowd")
  }

  expect notice(tab) == ""
  tab.click("The day you watched")
  expect notice(tab) == "" and counts(tab) == ["112", "521", "638"]
  wait(1s)
  expect tab.address() == "/?day=279-40-30-0-40-120-300-600"
  tab.reload()
  expect notice(tab) == ""
}

// Reloads and the history.

test "a reload keeps the day" {
  tab = open_revealed()
  wait(1s)
  expect tab.address() == "/"
  tab.click("Nobody scrolls")
  wait(1s)
  tab.reload()
  tab.click("Reveal their hidden quality")
  expect counts(tab) == ["0", "0", "630"]
}

test "the reader's own day has no notice until she reloads" {
  tab = open_revealed()
  tab.type("When Auntie Ding answers", "0")
  wait(1s)
  expect notice(tab) == ""
  tab.reload()
  expect notice(tab) == waiting_notice and tab.is_visible("Move Auntie Ding")
  tab.click(skip_button)
  expect shares(tab) == ["955 of 960", "953 of 960", "888 of 960"]
}

test "opening a link and reloading it take one step of the history" {
  tab = open_tab("/?from=chat")
  tab.visit(
    each(long_queue_day, "{long_queue_day}#", "{long_queue_day}#guess", "/?day", "/?day=2 7。%")
  )
  tab.reload()
  tab.back()
  expect tab.address() == "/?from=chat"
}

// The address's path.

test "/index.html opens as / does" {
  expect open_tab("/index.html").texts(css("body")) == open_tab("/").texts(css("body"))
}

test "at /index.html, a change of day keeps the address's path and the reader's place" {
  tab = open_revealed("/index.html")
  tab.type("Visitor to follow", "500")
  tab.type("When Auntie Ding answers", "0")
  wait(1s)
  address = "/index.html?day=279-40-30-0-40-120-0-600"
  expect tab.address() == address
  expect tab.is_focused("When Auntie Ding answers") and tab.value("Visitor to follow") == "500"
  tab.click("Copy a link to your version of the day")
  expect (tab.copied() else "").ends_with(address)
}

test "a damaged link says so at /index.html" {
  expect notice(open_tab("/index.html?day=279")) == damaged_notice
}

test "a path that isn't one of the page's own has nothing" {
  expect open_tab("/other.html").is_visible("There's nothing at this address.")
}
