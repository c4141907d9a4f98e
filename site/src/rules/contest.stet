// The same day under every method, and how many people each showed a best answer to.
import ./crowd { Visitor }
import ./day { Visit }
import ./ranking { Method, Ranking }
import ./setups { Setup, differ_only_in_quality }
import ./tally { AnswerId, Reaction, day_length }

// One method's day. `shown` is how many people read as far as a best answer.
pub data Run { key method: Method, visits: List<Visit>, shown: Int }

pub type Contest { pub readonly setup: Setup, pub readonly runs: List<Run> }
  // Every method takes part, and all of them face the same answers and the same visitors.
  // This spells out the ranking and the crowd, since Setup's helpers for them can see qualities.
  claim @runs.size == Method.all.size
  claim every at, run in @runs {
    ranking = Ranking { method: run.method, trial_length: @setup.trial_length }
    run.method == Method.all[at]
      and day.is_day(
        run.visits,
        ranking,
        @setup.answers,
        crowd.roster(@setup.seed, @setup.patience, @setup.has_moderator),
      )
  }
  // counting.stet proves that this is each person who reaches any best answer, once.
  claim every run in @runs {
    run.shown == run.visits.count(visit => first_saw_a_best(visit, @setup))
  }

pub spec fn saw_a_best(visit: Visit, setup: Setup) -> Bool {
  any id: AnswerId { setup.is_best(id) and visit.reached(id) }
}

pub spec fn first_saw_a_best(visit: Visit, setup: Setup) -> Bool {
  saw_a_best(visit, setup) and not visit.visitor.was_here_since(setup.best_posted())
}

pub fn Contest.new(setup: Setup) -> Contest {
  claim result.setup == setup
  claim never panics

  visitors = setup.visitors()
  Contest { setup, runs: Method.all.map(method => run_method(method, setup, visitors)) }
}

fn run_method(method: Method, setup: Setup, visitors: [Visitor]) -> Run {
  claim result.method == method
    and day.is_day(result.visits, setup.ranking(method), setup.answers, visitors)
  claim result.shown == result.visits.count(visit => first_saw_a_best(visit, setup))

  (best, posted) = (setup.best_answers(), setup.best_posted())
  visits = day.play(setup.ranking(method), setup.answers, visitors)
  prove every visit in visits {
    visit.first_reached_any(best, posted) == first_saw_a_best(visit, setup)
  }

  shown = visits.count(visit => visit.first_reached_any(best, posted))
  Run { method, visits, shown }
}

pub fn Contest.run(self, method: Method) -> read Run {
  claim result.method == method and @runs.has(result)

  @runs[Int(method)]
}

// Changing a quality changes no visitor, all day long and however differently the votes fall.
pub proof fn quality_changes_no_visitor(one: Contest, other: Contest, method: Method, now: Int) {
  require differ_only_in_quality(one.setup, other.setup) and 0 <= now < day_length

  claim one.run(method).visits[now].visitor == other.run(method).visits[now].visitor
}

// Without the moderator a day has just the usual crowd, and with her only the visitors on the hour
// are replaced.
pub proof fn usual_visitors_stay(contest: Contest, method: Method, now: Int) {
  require 0 <= now < day_length and not contest.setup.is_moderator_at(now)

  claim contest.run(method).visits[now].visitor
    == crowd.gather(contest.setup.seed, contest.setup.patience)[now]
}

// The switch changes nobody who comes at any other minute, however differently the votes fall.
pub proof fn switch_changes_nobody_else(one: Contest, other: Contest, method: Method, now: Int) {
  require other.setup == Setup { ..one.setup, has_moderator: not one.setup.has_moderator }
  require 0 <= now < day_length and now % 60 != 0

  claim one.run(method).visits[now].visitor == other.run(method).visits[now].visitor
}

// However little patience the others have, the moderator reaches every answer that's been posted,
// and votes on it at her first visit since. By `day.counts_are_of_visitors`, her vote counts once,
// as anyone's does.
pub proof fn moderator_votes_on_everything(
  contest: Contest,
  method: Method,
  now: Int,
  id: AnswerId,
) {
  require 0 <= now < day_length and contest.setup.is_moderator_at(now)

  spec answers = contest.setup.answers
  spec visits = contest.run(method).visits
  spec vote = if answers[id].quality >= 70 { Reaction.upvoted } else { Reaction.downvoted }
  claim visits[now].reaction(id, answers)
    == if answers[id].posted > now {
      :unreached
    } else if answers[id].posted > now - 60 {
      vote
    } else {
      :already_voted
    }

  day.answer_appears_when_posted(
    visits,
    contest.setup.ranking(method),
    answers,
    contest.setup.visitors(),
    id,
    now,
  )
}

// Ranking methods never see hidden quality. Give the answers any other qualities, and a method
// shows each visitor the very same page, until some visitor has reacted differently.
pub proof fn quality_is_hidden(one: Contest, other: Contest, method: Method, now: Int) {
  require differ_only_in_quality(one.setup, other.setup) and 0 <= now < day_length
  require react_alike(one, other, method, now)

  claim one.run(method).visits[now].visitor == other.run(method).visits[now].visitor
  claim one.run(method).visits[now].page == other.run(method).visits[now].page

  tallies_agree(one, other, method, now)
}

// By induction on the minutes, the same reactions leave the same tallies.
proof fn tallies_agree(one: Contest, other: Contest, method: Method, now: Int) {
  require differ_only_in_quality(one.setup, other.setup) and 0 <= now < day_length
  require react_alike(one, other, method, now)

  claim day.found_at(now, one.run(method).visits, one.setup.answers)
    == day.found_at(now, other.run(method).visits, other.setup.answers)

  if now > 0 { tallies_agree(one, other, method, now - 1) }
}

spec fn react_alike(one: Contest, other: Contest, method: Method, until: Int) -> Bool {
  every minute in 0..until {
    every id: AnswerId {
      one.run(method).visits[minute].reaction(id, one.setup.answers)
        == other.run(method).visits[minute].reaction(id, other.setup.answers)
    }
  }
}
