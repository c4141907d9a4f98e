// Days to try, which between them have different winners.
import messages
import ../rules/setups { Setup }
import ../rules/story { ah_fei, auntie_ding, ermao, little_bao, teacher_chen }
import ./state

table Experiment | text: Literal? {
  original       | `The day you watched`
  best_first     | `She grabs the sofa`
  nobody_scrolls | `Nobody scrolls`
  long_queue     | `A queue for long trials`
  everyone_reads | `Everyone reads everything`
  close_call     | `A close call`
  first_is_best  | `The first answer is best`
}

Experiment is translated

fn Experiment.setup(self) -> Setup {
  match self {
    :original => story.setup
    :best_first => story.setup.with_arrival(auntie_ding, 0).with_arrival(ah_fei, 300)
    :nobody_scrolls => story.setup.with_patience(0)
    :long_queue => story.setup.with_trial_length(200)
      .with_arrival(little_bao, 10)
      .with_arrival(teacher_chen, 20)
      .with_arrival(ermao, 30)
      .with_arrival(auntie_ding, 40)
    :everyone_reads => story.setup.with_patience(100)
    :close_call => story.setup.with_quality(auntie_ding, 75)
    :first_is_best => story.setup.with_quality(ah_fei, 95)
  }
}

pub view Experiments() {
  <div class="experiments">
    for experiment in Experiment.all {
      <button
        aria-pressed={state.setup == experiment.setup()}
        on.click={state.load(experiment.setup())}
      >
        {say(experiment)}
      </button>
    }
  </div>
}
