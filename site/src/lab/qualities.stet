// A slider for each answer's quality.
import icons { Icon }
import messages
import ../parts/cast
import ../parts/slider { Slider }
import ../rules/story
import ../rules/tally { AnswerId, answer_count }
import ./state

table Say                | text: Literal? {
  as_told                | `Each answer’s hidden quality`
  changed                | `These aren’t the story’s qualities.`
  quality_of(name: Text) | `{name}’s quality`
  lower(name: Text)      | `Lower {name}’s quality`
  raise(name: Text)      | `Raise {name}’s quality`
}

Say is translated

pub view Qualities() {
  live is_changed = not story.has_story_qualities(state.setup)

  <div class="qualities">
    // One line takes the other's place, so that a slider isn't pushed from under a finger.
    <p role="status" class.changed={@is_changed}>
      {say(if @is_changed { :changed } else { :as_told })}
    </p>
    for answer in 0..answer_count { <Dial answer={answer}/> }
  </div>
}

// A finger can't hit one value in a hundred, so there are buttons for the last step or two.
view Dial(answer: AnswerId) {
  live name = cast.name(answer)
  live quality = state.setup.answers[answer].quality

  <div class="dial author-{answer}" class.best={state.setup.is_best(answer)}>
    <b>{@name}</b>
    <button
      class="icon ghost"
      aria-label={say(:lower(@name))}
      disabled={@quality == 0}
      on.click={state.load(state.setup.with_quality(answer, @quality - 1))}
    >
      <Icon name={icons.minus}/>
    </button>
    <span class="percent">"{@quality}%"</span>
    <button
      class="icon ghost"
      aria-label={say(:raise(@name))}
      disabled={@quality == 100}
      on.click={state.load(state.setup.with_quality(answer, @quality + 1))}
    >
      <Icon name={icons.plus}/>
    </button>
    <Slider
      min="0"
      max="100"
      aria-label={say(:quality_of(@name))}
      aria-valuetext="{@quality}%"
      position={@quality}
      on.slide={state.load(state.setup.with_quality(answer, value))}
    />
  </div>
}
