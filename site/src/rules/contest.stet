// The same day under every method, and how many people each showed a best answer to.
import ./crowd { Visitor }
import ./day { Visit }
import ./ranking { Method, Ranking }
import ./setups { Setup }
import ./tally { AnswerId }

// Whether a visit reached no best answer, was its visitor's first sight of one, or was made by
// someone who had seen one already. Only a first sight counts, so nobody is counted twice.
pub type Sight = missed | first | repeat

// One method's day, with a visit and a sight for each minute. `shown` is how many people read as
// far as a best answer.
pub data Run { key method: Method, visits: List<Visit>, sights: List<Sight>, shown: Int }

pub type Contest { pub readonly setup: Setup, pub readonly runs: List<Run> }
  // Every method takes part, and all of them face the same answers and the same visitors.
  // This spells out the ranking and the crowd, since Setup's helpers for them can see qualities.
  claim @runs.size == Method.all.size
  claim every at, run in @runs {
    ranking = Ranking { method: run.method, trial_length: @setup.trial_length }
    run.method == Method.all[at]
      and day.is_day(
        run.visits,
        ranking,
        @setup.answers,
        crowd.roster(@setup.seed, @setup.patience, @setup.has_moderator),
      )
  }
  // claims/true_verdict.stet proves that this is each person who reaches any best answer, once.
  claim every run in @runs {
    run.shown == run.visits.count(visit => first_saw_a_best(visit, @setup))
  }

pub spec fn saw_a_best(visit: Visit, setup: Setup) -> Bool {
  any id: AnswerId { setup.is_best(id) and visit.reached(id) }
}

pub spec fn first_saw_a_best(visit: Visit, setup: Setup) -> Bool {
  saw_a_best(visit, setup) and not visit.visitor.was_here_since(setup.best_posted())
}

pub fn Contest.new(setup: Setup) -> Contest {
  claim result.setup == setup
  claim never panics

  visitors = setup.visitors()
  Contest { setup, runs: Method.all.map(method => run_method(method, setup, visitors)) }
}

fn run_method(method: Method, setup: Setup, visitors: [Visitor]) -> Run {
  claim result.method == method
    and day.is_day(result.visits, setup.ranking(method), setup.answers, visitors)
  claim result.shown == result.visits.count(visit => first_saw_a_best(visit, setup))

  visits = day.play(setup.ranking(method), setup.answers, visitors)
  sights = sights_of_best(visits, setup)
  Run { method, visits, sights, shown: sights.count(sight => sight == :first) }
}

fn sights_of_best(visits: [Visit], setup: Setup) -> List<Sight> {
  claim result.size == visits.size
  claim every at, visit in visits { (result[at] == :first) == first_saw_a_best(visit, setup) }

  (best, posted) = (setup.best_answers(), setup.best_posted())
  visits.map(visit => {
    // Only the moderator comes back, and she reads the whole page. So if she has been here since a
    // best answer was posted, she has seen it.
    if visit.visitor.was_here_since(posted) { return :repeat }
    if best.any(answer => visit.reached(answer)) { :first } else { :missed }
  })
}

pub fn Contest.run(self, method: Method) -> read Run {
  claim result.method == method and @runs.has(result)

  @runs[Int(method)]
}
