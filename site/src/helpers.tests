// What the page tests of every folder share.
import test_tabs { BrowserTab, css, open_blank_tab, open_tab, wait }

pub const authors: List<Text> = ["Ah Fei", "Little Bao", "Teacher Chen", "Auntie Ding", "Ermao"]

// Opens the page, and gets past its first chapter.
pub fn open_revealed(address: Str = "/") -> BrowserTab {
  tab = open_tab(address)
  tab.click("Reveal their hidden quality")
  tab
}

// The same, on a small touch screen.
pub fn open_on_phone(address: Str = "/") -> BrowserTab {
  tab = open_blank_tab()
  tab.add_touch_screen()
  tab.resize(390, 700)
  tab.visit(address)
  tab.tap("Reveal their hidden quality")
  tab
}

// Opens a shared day, goes straight to chapter 3, and waits until a press there would count.
pub fn open_at_replay(address: Str) -> BrowserTab {
  tab = open_tab(address)
  tab.click(skip_button)
  wait(1s)
  tab
}

// How many visitors each method is said to have shown the best answer to.
pub fn counts(tab: BrowserTab) -> List<Text> { tab.texts(css(".count b")) }

// The same, each with the number that it's out of.
pub fn shares(tab: BrowserTab) -> List<Text> { tab.texts(css(".count > span")) }

// How many ticks each method's strip has.
pub fn tick_counts(tab: BrowserTab) -> List<Text> {
  ["raw", "cautious", "trial"].map(method => {
    path = tab.attribute(css(".{method} .ticks path:not(.gaps)"), "d") else ""
    "{path.bytes.count(letter => letter == 'M')}"
  })
}

pub fn verdict(tab: BrowserTab) -> Text { tab.texts(css(".verdict h3, .verdict p")).join(" ") }

// Whether the address comes to be this one, and the link that's copied has it too.
pub fn has_link(tab: BrowserTab, address: Str) -> Bool {
  wait(1s)
  tab.click("Copy a link to your version of the day")
  tab.address() == address and (tab.copied() else "").ends_with(address)
}

// What the first screen says about the link, or "" if it says nothing.
pub fn notice(tab: BrowserTab) -> Text { tab.texts(css("#notice p")).join(" ") }

pub const damaged_notice =
  "This link is damaged, so what you see is the story’s own day, not the one that was sent."

pub const waiting_notice = "A changed day is waiting in chapter 3. "
  + "Rank the answers first, or skip ahead, which reveals their hidden quality."

pub const skip_button = "Go straight to chapter 3"
pub const moderator_switch = "A moderator looks in every hour"

// All five answer within 40 minutes, and queue for trials of 200 readers.
pub const long_queue_numbers = "279-40-200-0-10-20-40-30"
pub const long_queue_day = "/?day={long_queue_numbers}"

pub const moderated_story_day = "/?day=m-279-40-30-0-40-120-300-600-65-55-72-92-40-m"

// Teacher Chen is as good as Auntie Ding, and answers three hours before her.
pub const moderated_two_best_day = "/?day=m-279-40-30-0-40-120-300-600-65-55-92-92-40-m"

// All five answer at 23:00, just as the moderator looks in for the last time.
pub const late_day = "/?day=279-40-30-900-900-900-900-900"
pub const moderated_late_day = "/?day=m-279-40-30-900-900-900-900-900-65-55-72-92-40-m"
