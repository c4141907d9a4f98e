// The same day under every method, and the verdict on them.
import ./crowd { Patience, Visitor }
import ./day { Answers, Visit }
import ./ranking { Method, Ranking, TrialLength }
import ./tally { AnswerId, answer_count, day_length }

const last_seed = 9999

pub type Seed = Int where 1 <= it <= last_seed

pub data Setup { answers: Answers, seed: Seed, patience: Patience, trial_length: TrialLength }

pub fn Setup.visitors(self) -> List<Visitor> { crowd.gather(@seed, @patience) }

pub fn Setup.with_next_crowd(self) -> Setup { Setup { ..self, seed: @seed % last_seed + 1 } }

pub fn Setup.ranking(self, method: Method) -> Ranking {
  Ranking { method, trial_length: @trial_length }
}

pub fn Setup.best(self) -> AnswerId {
  claim every other in @answers { @answers[result].quality >= other.quality }

  var best: AnswerId = 0
  for id in 1..answer_count {
    if @answers[id].quality > @answers[best].quality { best = id }
  }

  best
}

// How many visitors come once the best answer has been posted.
pub fn Setup.audience(self) -> Int { day_length - @answers[@best()].posted }

// One method's day. `shown` is how many of its visitors read as far as the best answer.
pub data Run { key method: Method, visits: List<Visit>, shown: Int }

pub type Contest { pub readonly setup: Setup, pub readonly runs: List<Run> }
  // Every method takes part, and all of them face the same answers and the same visitors.
  claim @runs.size == Method.all.size
  claim every at, run in @runs {
    run.method == Method.all[at]
      and day.is_day(run.visits, @setup.ranking(run.method), @setup.answers, @setup.visitors())
  }
  claim every run in @runs {
    run.shown == run.visits.count(visit => visit.reached(@setup.best()))
  }

pub fn Contest.new(setup: Setup) -> Contest {
  claim result.setup == setup

  visitors = setup.visitors()
  Contest { setup, runs: Method.all.map(method => run_method(method, setup, visitors)) }
}

fn run_method(method: Method, setup: Setup, visitors: [Visitor]) -> Run {
  best = setup.best()
  visits = day.play(setup.ranking(method), setup.answers, visitors)
  shown = visits.count(visit => visit.reached(best))
  Run { method, visits, shown }
}

pub fn Contest.run(self, method: Method) -> read Run { @runs[Int(method)] }

// Returns every method that showed the best answer most often, so there are several in a tie, and
// none if it was shown to nobody.
pub fn Contest.winners(self) -> List<Method> {
  claim every run in @runs {
    result.has(run.method) == (run.shown > 0 and every other in @runs { run.shown >= other.shown })
  }

  // Nobody is crowned for an answer that went unread, and a verdict is never withheld otherwise.
  claim result.is_empty() == every run in @runs {
    every visit in run.visits { not visit.reached(@setup.best()) }
  }

  // No method is named twice, which would make its win look like a tie.
  claim every i in 1..result.size { Int(result[i - 1]) < Int(result[i]) }

  Method.all.filter(method => {
    shown = @run(method).shown
    shown > 0 and @runs.all(other => other.shown <= shown)
  })
}
