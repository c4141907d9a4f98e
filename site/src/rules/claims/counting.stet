// What it means to count people and not visits, and the steps that one_vote.stet and
// true_verdict.stet share.
import ../contest { Contest }
import ../day
import ../ranking { Method }
import ../setups { Setup }
import ../tally { AnswerId, Minute, day_length }

// The moderator is one person all day, and everyone else comes just once.
pub spec fn is_same_person(setup: Setup, one: Int, other: Int) -> Bool {
  one == other or (setup.is_moderator_at(one) and setup.is_moderator_at(other))
}

// How many different people come in the minutes before `until` that pass the test.
pub spec fn people(setup: Setup, until: Int, test: fn(Int) -> Bool) -> Int {
  range_list(0, until).count(minute => {
    test(minute)
      and not any earlier in 0..minute { test(earlier) and is_same_person(setup, earlier, minute) }
  })
}

// The minute of the moderator's first visit at or after this one, which is the next on the hour.
// It's `day_length` if she has made her last.
pub spec fn first_moderator_visit(from: Int) -> Int { (from + 59) / 60 * 60 }

// Whether this minute's visitor is the moderator, and has been here already since `since`.
pub spec fn is_back(setup: Setup, now: Int, since: Int) -> Bool {
  setup.is_moderator_at(now) and now - 60 >= since
}

pub proof fn only_moderator_returns(contest: Contest, method: Method, now: Int, since: Minute) {
  require 0 <= now < day_length

  claim contest.run(method).visits[now].visitor.was_here_since(since)
    == is_back(contest.setup, now, since)
}

// Nobody reaches an answer before it's posted, and after that anyone who doesn't give up does.
pub proof fn is_read_once_posted(contest: Contest, method: Method, id: AnswerId, now: Int) {
  require 0 <= now < day_length

  spec setup = contest.setup
  spec visits = contest.run(method).visits
  spec is_posted = setup.answers[id].posted <= now
  claim if visits[now].reached(id) { is_posted }
  claim if is_posted and (setup.patience == 100 or setup.is_moderator_at(now)) {
    visits[now].reached(id)
  }

  day.answer_appears_when_posted(
    visits,
    setup.ranking(method),
    setup.answers,
    setup.visitors(),
    id,
    now,
  )
}

// A visit leaves an answer's tally alone, unless it adds a reader who is new to it.
pub proof fn one_more_reader(contest: Contest, method: Method, id: AnswerId, now: Int) {
  require 0 <= now < day_length

  spec setup = contest.setup
  spec visits = contest.run(method).visits
  spec found = day.found_at(now, visits, setup.answers)[id]
  claim if visits[now].reached(id) and not is_back(setup, now, setup.answers[id].posted) {
    visits[now].tallies[id].readers == found.readers + 1
  } else {
    visits[now].tallies[id] == found
  }

  only_moderator_returns(contest, method, now, setup.answers[id].posted)
  day.counts_are_of_visitors(
    visits,
    setup.ranking(method),
    setup.answers,
    setup.visitors(),
    id,
    now,
  )
}

// If the moderator passes the test from `since` on, she's new to it on just one visit.
pub proof fn one_more_person(setup: Setup, now: Int, since: Minute, test: fn(Int) -> Bool) {
  require 0 <= now < day_length
  require every minute in 0..day_length {
    if setup.is_moderator_at(minute) { test(minute) == (minute >= since) }
  }

  claim people(setup, now + 1, test)
    == people(setup, now, test) + Int(test(now) and not is_back(setup, now, since))

  if is_back(setup, now, since) { prove setup.is_moderator_at(now - 60) }
}
