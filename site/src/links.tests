// What the page does with the address that it's opened at.
import test_tabs { BrowserTab, css, open_tab }
import ./chapters/helpers { damaged_notice, notice, open_revealed }
import ./parts/format
import ./rules/contest { Setup }
import ./rules/link
import ./rules/story

with test_tabs

test "a link that's cut short doesn't pass off the story's day as its sender's" {
  expect notice(open_tab("/?day=279-40-200-0-10-20-40")) == damaged_notice
}

const sent = "279-40-200-0-10-20-40-30"

// The same day, with any one character lost, or with the rest lost from there on.
fn shortened_days() -> List<Text> {
  List.filled_by(sent.size, at => "{sent[..at]}{sent[at + 1..]}")
    + List.filled_by(sent.size, at => "{sent[..at]}")
}

// Days that have picked something up, each as it's written in an address and as it's then read.
const lengthened_days: List<(Text, Text)> = [
  ("{sent}%E3%80%82", "{sent}。"),
  ("{sent}%E3%80", "{sent}?"),
  ("{sent}%", "{sent}%"),
  ("{sent})", "{sent})"),
  ("{sent}+", "{sent} "),
  ("{sent}-0", "{sent}-0"),
  ("{sent}0", "{sent}0"),
  ("{sent}00", "{sent}00"),
  ("{sent}?from=chat", "{sent}?from=chat"),
  ("{sent}&from=chat", sent),
  ("{sent}&day=279", sent),
  ("{sent}#chat", sent),
  ("0{sent}", "0{sent}"),
  ("%2B{sent}", "+{sent}"),
  (sent.replace("-", "%2D"), sent),
]

fn shows_day(tab: BrowserTab, setup: Setup) -> Bool {
  times = setup.answers.map(answer => format.clock(answer.posted))
  tab.is_visible("Crowd no. {setup.seed}")
    and tab.texts(css(".settings b")) == ["{setup.patience}%", "{setup.trial_length}"]
    and tab.texts(css(".time")) == times
}

test "whatever befalls a link, the page shows the day that it spells or says that it's damaged" {
  set_time_limit(120s)
  for (written, text) in shortened_days().map(day => (day, day)) + lengthened_days {
    spelled = link.parse(text)
    tab = open_revealed("/?day={written}")
    expect shows_day(tab, spelled else story.setup)
    expect notice(tab) == if spelled is none { damaged_notice } else { "" }
    tab.close()
  }
}
