// Days to try, which between them have different winners.
import messages
import ../rules/setups { Setup }
import ../rules/story
import ../rules/tally { Minute, answer_count }
import ./state

table Experiment | text: Literal? {
  original       | `The day you watched`
  best_first     | `She grabs the sofa`
  nobody_scrolls | `Nobody scrolls`
  long_queue     | `A queue for long trials`
  everyone_reads | `Everyone reads everything`
  close_call     | `A close call`
  first_is_best  | `The first answer is best`
}

Experiment is translated

fn Experiment.setup(self) -> Setup {
  match self {
    :original => story.setup
    :best_first => arriving_at([300, 40, 120, 0, 600])
    :nobody_scrolls => Setup { ..story.setup, patience: 0 }
    :long_queue => Setup { ..arriving_at([0, 10, 20, 40, 30]), trial_length: 200 }
    :everyone_reads => Setup { ..story.setup, patience: 100 }
    :close_call => story.setup.with_quality(3, 75)
    :first_is_best => story.setup.with_quality(0, 95)
  }
}

fn arriving_at(times: [Minute; answer_count]) -> Setup {
  var setup = story.setup
  for answer, time in times { setup.answers[answer].posted = time }
  setup
}

pub view Experiments() {
  <div class="experiments">
    for experiment in Experiment.all {
      <button
        aria-pressed={state.setup == experiment.setup()}
        on.click={state.load(experiment.setup())}
      >
        {say(experiment)}
      </button>
    }
  </div>
}
