// The verdict on a contest.
import ./claims/true_verdict
import ./contest { Contest, saw_a_best }
import ./ranking { Method }

// Returns every method that showed a best answer most often, so there are several in a tie, and
// none if nobody was shown one.
pub fn winners(contest: Contest) -> List<Method> {
  claim every run in contest.runs {
    result.has(run.method)
      == (run.shown > 0 and every other in contest.runs { run.shown >= other.shown })
  }

  // Nobody is crowned for an answer that went unread, and a verdict is never withheld otherwise.
  claim result.is_empty() == every run in contest.runs {
    every visit in run.visits { not saw_a_best(visit, contest.setup) }
  }

  // No method is named twice, which would make its win look like a tie.
  claim every i in 1..result.size { Int(result[i - 1]) < Int(result[i]) }

  prove every run in contest.runs {
    (run.shown == 0) == every visit in run.visits { not saw_a_best(visit, contest.setup) }
  } by {
    true_verdict.zero_means_unread(contest, run.method)
  }

  Method.all.filter(method => {
    shown = contest.run(method).shown
    shown > 0 and contest.runs.all(other => other.shown <= shown)
  })
}

// Returns the method that came closest to the winners, or none if all of them did equally well.
pub fn runner_up(contest: Contest) -> Method? {
  claim (result is none) == every run in contest.runs { run.shown == contest.runs[0].shown }
  claim if result is some(second) {
    not winners(contest).has(second) and every run in contest.runs {
      winners(contest).has(run.method) or run.shown <= contest.run(second).shown
    }
  }

  beaten =
    Method.all.filter(method => contest.runs.any(other => other.shown > contest.run(method).shown))
  beaten.max_by(method => contest.run(method).shown)
}
