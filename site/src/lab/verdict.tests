import test_tabs { css }
import ../helpers { open_revealed, verdict }
import ../rules/story
import ../rules/tally { Minute }

test "the reader isn't told to post the best answer before 08:00" with test_tabs {
  tab = open_revealed("/?day=1-0-0-0-40-120-0-600")
  expect tab.texts(css(".best .time")) == ["08:00"]
  expect verdict(tab)
    == "No method showed anyone the best answer. "
      + "Try letting more readers go on to the next answer."
}

// Pushes the slider that the advice names as far as it goes.
fn follow(advice: Str, edit setup: Setup) {
  match advice {
    "Try posting it earlier." | "Try posting one earlier." =>
      setup.answers[setup.earliest_best()].posted = 0
    "Try letting more readers go on to the next answer." => setup.patience = 100
    else => panic("this advice names no slider")
  }
}

test "advice can always be taken, and taking it twice at most gets a best answer read" (
  drawn: Setup,
) with Intl = messages.English {} {
  var setup = Setup { ..drawn, patience: 0, trial_length: each(0, 200) }
  for id, answer in story.setup.answers { setup.answers[id].quality = answer.quality }
  setup.answers[0].posted = 0
  setup.answers[setup.earliest_best()].posted = each(Minute(0), Minute(950), Minute(960))
  if each(false, true) { setup.answers[4] = setup.answers[3] }
  for _ in 0..2 {
    outcome = Contest(setup)
    if not judging.winners(outcome).is_empty() { return }
    follow(detail(outcome), edit setup)
    expect setup != outcome.setup
  }

  expect not judging.winners(Contest(setup)).is_empty()
}
