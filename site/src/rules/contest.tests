import ./crowd { Quality }
import ./samples { glance, moderated_story }
import ./judging
import ./story
import ./tally { AnswerId, Minute, Tally, answer_count, day_length }

test "a count is a lone best answer's own readers, or lies between several's most and sum" (
  setup: Setup,
) {
  for run in Contest(setup).runs {
    readers = setup.best_answers().map(id => run.visits[day_length - 1].tallies[id].readers)
    expect readers.all(count => count <= run.shown) and run.shown <= readers.sum()
  }
}

test "a visit is a first sight if it reaches any of the best answers" {
  visits = [glance([0]), glance([0, 1]), glance([0, 1]), glance([1, 0])]
  bao_is_best = story.setup.with_quality(1, 100)
  expect sights_of_best(visits, bao_is_best) == [:missed, :missed, :missed, :first]
  expect sights_of_best(visits[2..], bao_is_best.with_quality(0, 100)) == [:first, :first]
}

test "the moderator's first sight of a best answer is on the next hour, and the rest are repeats" {
  sights = Contest(Setup { ..moderated_story, patience: 0 }).run(:raw).sights
  expect [240, 300, 301, 360, 900].map(minute => sights[minute])
    == [:missed, :first, :missed, :repeat, :repeat]
}

fn counts_and_audience(setup: Setup) -> (List<Int>, Int) {
  (Contest(setup).runs.map(run => run.shown), setup.audience())
}

test "a visitor who reads two best answers is counted once" {
  setup = story.setup.with_quality(3, 72)
  expect setup.best_answers() == [2, 3] and counts_and_audience(setup) == ([331, 624, 673], 840)
  tallies = Contest(setup).run(:trial).visits[day_length - 1].tallies
  expect tallies[2].readers == 649 and tallies[3].readers == 132
  expect counts_and_audience(setup.with_quality(3, 71)) == ([331, 624, 649], 840)
}

test "the audience starts with the earliest best answer, whoever wrote it" {
  var setup = story.setup.with_quality(2, 92)
  expect counts_and_audience(setup) == ([331, 829, 818], 840)
  setup.answers[2].posted = 960
  expect setup.best_answers() == [2, 3] and counts_and_audience(setup) == ([256, 646, 638], 660)
  setup.answers[3].posted = 960
  expect counts_and_audience(setup) == ([0, 0, 0], 0) and judging.winners(Contest(setup)).is_empty()
}

test "a visitor who reaches an answer under two methods treats it alike" {
  contest = Contest(story.setup)
  for minute in 0..day_length {
    for answer in 0..answer_count {
      reactions = contest.runs.map(run => run.visits[minute].reaction(answer, story.setup.answers))
      expect Set.of(reactions.filter(reaction => reaction != :unreached)).size <= 1
    }
  }
}

test "other qualities change no page until a visitor has reacted differently" {
  var other = story.setup
  other.answers[each(0..answer_count)].quality = each(Quality(0), Quality(96), Quality(100))
  for at, run in Contest(other).runs {
    for minute, visit in Contest(story.setup).runs[at].visits {
      expect run.visits[minute].page == visit.page
      if run.visits[minute].tallies != visit.tallies { break }
    }
  }
}

test "a newcomer gets its whole trial, whatever anyone's quality is" (qualities: [Quality; 5]) {
  var setup = story.setup
  for id, quality in qualities { setup.answers[id].quality = quality }
  expect Contest(setup).run(:trial).visits[600..630].all(visit => visit.position(4) == 0)
}

fn all_posted_at(minute: Minute) -> Setup {
  var setup = moderated_story
  for edit answer in setup.answers { answer.posted = minute }
  setup
}

test "the moderator of 23:00 changes a day on which everyone answers then" {
  late = all_posted_at(900)
  expect counts_and_audience(Setup { ..late, has_moderator: false }) == ([20, 5, 7], 60)
  expect counts_and_audience(late) == ([60, 47, 8], 60)
  expect counts_and_audience(late.with_quality(0, 69)) == ([60, 47, 8], 60)
  expect counts_and_audience(late.with_quality(0, 70)) == ([21, 34, 8], 60)
  expect counts_and_audience(Setup { ..late, patience: 0 }) == ([1, 1, 1], 60)
}

test "the moderator changes nothing if nobody has answered by 23:00" {
  setup = Setup { ..all_posted_at(910), has_moderator: each(false, true) }
  expect counts_and_audience(setup) == ([12, 5, 5], 50)
}

test "the moderator is one person, however often she comes" {
  expect counts_and_audience(moderated_story) == ([110, 558, 628], 650)
  expect counts_and_audience(Setup { ..moderated_story, patience: 0 }) == ([1, 1, 621], 650)
  expect counts_and_audience(Setup { ..moderated_story, patience: 100 }) == ([650, 650, 650], 650)
  expect counts_and_audience(Setup { ..moderated_story, trial_length: 200 })
    == ([110, 558, 432], 650)
  expect counts_and_audience(moderated_story.with_quality(0, 95)) == ([945, 945, 872], 945)
}

// A plain model, written from README.md. It shares only the usual crowd and the formula for
// approval with the code, and those have tests of their own.
fn model_is_above(one: Tally, other: Tally, method: Method, trial_length: Int) -> Bool {
  is_new = method == :trial and one.readers < trial_length
  is_other_new = method == :trial and other.readers < trial_length
  if is_new != is_other_new { return is_new }
  lead = if method == :raw {
    (one.up - one.down) - (other.up - other.down)
  } else {
    one.cautious_approval() - other.cautious_approval()
  }

  if lead != 0 and not is_new { return lead > 0 }
  if one.posted != other.posted { one.posted < other.posted } else { one.answer < other.answer }
}

type Person = moderator | passerby(minute: Int)

fn model_person(setup: Setup, minute: Int) -> Person {
  if setup.has_moderator and (8 * 60 + minute) % 60 == 0 { :moderator } else { :passerby(minute) }
}

// Returns the final tallies, and how many people read an answer of the highest quality.
fn model_day(setup: Setup, method: Method) -> (List<Tally>, Int) {
  highest = setup.answers.map(answer => answer.quality).max()
  var lucky = Set<Person>(), readings = Set<(Person, AnswerId)>()
  var tallies =
    List.filled_by(answer_count, answer => Tally { answer, posted: setup.answers[answer].posted })
  for minute, visitor in crowd.gather(setup.seed, setup.patience) {
    page = tallies.filter(tally => tally.posted <= minute)
    person = model_person(setup, minute)
    is_moderator = person == :moderator
    for tally in page {
      above = page.count(other => model_is_above(other, tally, method, setup.trial_length))
      if above >= visitor.depth and not is_moderator { continue }
      if not readings.add((person, tally.answer)) { continue }
      edit counted = tallies[tally.answer]
      counted.readers += 1
      if setup.answers[tally.answer].quality == highest { _ = lucky.add(person) }
      standard = if is_moderator { 70 } else { visitor.standards[tally.answer] else continue }
      if standard > setup.answers[tally.answer].quality {
        counted.down += 1
      } else {
        counted.up += 1
      }
    }
  }

  (tallies, lucky.size)
}

// With so few times to choose from, answers often share a minute or queue for a trial.
table Arrival | minute: Minute {
  opening     | 0
  soon        | 10
  afternoon   | 300
  last        | 959
  late        | 960
}

test "a contest agrees with the plain model" (drawn: Setup, arrivals: [Arrival; 5]) {
  var setup = copy drawn
  for id, arrival in arrivals { setup.answers[id].posted = arrival.minute }
  expect_as_model(setup)
}

// With so few qualities, the highest is often shared.
table Grade | quality: Quality {
  worthless | 0
  good      | 99
  perfect   | 100
}

test "a contest with several best answers agrees with the plain model" (
  drawn: Setup,
  arrivals: [Arrival; 5],
  grades: [Grade; 5],
) {
  var setup = copy drawn
  for id, grade in grades {
    setup.answers[id] = day.Answer { posted: arrivals[id].minute, quality: grade.quality }
  }

  expect_as_model(setup)
}

test "a contest with the moderator agrees with the plain model, on each side of her standard" (
  drawn: Setup,
  arrivals: [Arrival; 5],
  are_good_enough: [Bool; 5],
) {
  var setup = Setup { ..drawn, has_moderator: true }
  for id, arrival in arrivals {
    quality: Quality = if are_good_enough[id] { 70 } else { 69 }
    setup.answers[id] = day.Answer { posted: arrival.minute, quality }
  }

  expect_as_model(setup)
}

fn expect_as_model(setup: Setup) {
  for run in Contest(setup).runs {
    expect (run.visits[day_length - 1].tallies, run.shown) == model_day(setup, run.method)
  }

  highest = setup.answers.map(answer => answer.quality).max()
  best = setup.answers.filter(answer => answer.quality == highest)
  var audience = Set<Person>()
  for minute in 0..day_length {
    if best.any(answer => answer.posted <= minute) { _ = audience.add(model_person(setup, minute)) }
  }

  expect setup.audience() == audience.size
}
