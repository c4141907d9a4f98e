import ./crowd { Quality }
import ./story
import ./tally { Minute, Tally }

test "everyone who comes after the best answer sees it, if nobody gives up" {
  contest = Contest(Setup { ..story.setup, patience: 100 })
  expect contest.runs.map(run => run.shown) == [660, 660, 660]
  expect contest.winners() == [:raw, :cautious, :trial]
}

test "if nobody reads past the top, only a trial shows a late answer" {
  contest = Contest(Setup { ..story.setup, patience: 0 })
  expect contest.run(:raw).shown == 0 and contest.run(:cautious).shown == 0
  expect contest.winners() == [:trial]
}

test "a trial of no readers ties with cautious approval" {
  expect Contest(Setup { ..story.setup, trial_length: 0 }).winners() == [:cautious, :trial]
}

test "no method wins if none showed the best answer, but one reader is enough" {
  var setup = Setup { ..story.setup, patience: 0 }
  setup.answers[3].posted = 960
  expect Contest(setup).winners().is_empty()
  setup.answers[3].posted = 959
  expect Contest(setup).runs.map(run => run.shown) == [0, 0, 1]
  expect Contest(setup).winners() == [:trial]
}

test "the count in a verdict is the best answer's own count of readers" (setup: Setup) {
  for run in Contest(setup).runs {
    expect run.shown == run.visits[day_length - 1].tallies[setup.best()].readers
  }
}

test "a visitor who reaches an answer under two methods treats it alike" {
  contest = Contest(story.setup)
  for minute in 0..day_length {
    for answer in 0..answer_count {
      reactions = contest.runs.map(run => run.visits[minute].reaction(answer, story.setup.answers))
      expect Set.of(reactions.filter(reaction => reaction != :unreached)).size <= 1
    }
  }
}

test "other qualities change no page until a visitor has reacted differently" {
  var other = story.setup
  other.answers[each(0..answer_count)].quality = each(Quality(0), Quality(96), Quality(100))
  for at, run in Contest(other).runs {
    for minute, visit in Contest(story.setup).runs[at].visits {
      expect run.visits[minute].page == visit.page
      if run.visits[minute].tallies != visit.tallies { break }
    }
  }
}

test "a newcomer gets its whole trial, whatever anyone's quality is" (qualities: [Quality; 5]) {
  var setup = story.setup
  for id, quality in qualities { setup.answers[id].quality = quality }
  expect Contest(setup).run(:trial).visits[600..630].all(visit => visit.position(4) == 0)
}

expect Setup { ..story.setup, seed: 9999 }.with_next_crowd().seed == 1

// A plain model, written from README.md. It shares only the crowd and the formula for approval with
// the code, and those have tests of their own.
fn model_is_above(one: Tally, other: Tally, method: Method, trial_length: Int) -> Bool {
  is_new = method == :trial and one.readers < trial_length
  is_other_new = method == :trial and other.readers < trial_length
  if is_new != is_other_new { return is_new }
  lead = if method == :raw {
    (one.up - one.down) - (other.up - other.down)
  } else {
    one.cautious_approval() - other.cautious_approval()
  }

  if lead != 0 and not is_new { return lead > 0 }
  if one.posted != other.posted { one.posted < other.posted } else { one.answer < other.answer }
}

fn model_tallies(setup: Setup, method: Method) -> List<Tally> {
  var tallies =
    List.filled_by(answer_count, answer => Tally { answer, posted: setup.answers[answer].posted })
  for minute, visitor in crowd.gather(setup.seed, setup.patience) {
    page = tallies.filter(tally => tally.posted <= minute)
    for tally in page {
      above = page.count(other => model_is_above(other, tally, method, setup.trial_length))
      if above >= visitor.depth { continue }
      edit counted = tallies[tally.answer]
      counted.readers += 1
      standard = visitor.standards[tally.answer] else continue
      if standard > setup.answers[tally.answer].quality {
        counted.down += 1
      } else {
        counted.up += 1
      }
    }
  }

  tallies
}

// With so few times to choose from, answers often share a minute or queue for a trial.
table Arrival | minute: Minute {
  opening     | 0
  soon        | 10
  afternoon   | 300
  last        | 959
  late        | 960
}

test "a contest agrees with the plain model" (drawn: Setup, arrivals: [Arrival; 5]) {
  var setup = copy drawn
  for id, arrival in arrivals { setup.answers[id].posted = arrival.minute }
  contest = Contest(setup)
  for method in Method.all {
    expect contest.run(method).visits[day_length - 1].tallies == model_tallies(setup, method)
  }
}
