// What the page does with the address that it's opened at.
import test_tabs { open_tab }
import ./chapters/helpers { damaged_notice, notice }

with test_tabs

test "a link that's cut short doesn't pass off the story's day as its sender's" {
  expect notice(open_tab("/?day=279-40-200-0-10-20-40")) == damaged_notice
}
