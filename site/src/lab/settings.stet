// The visitors' patience, the trial's length, the moderator's switch and the crowd.
import icons { Icon }
import messages
import ../parts/slider { Slider }
import ./state

table Say             | text: Literal? {
  patience            | `Readers who go on to the next answer`
  trial_length        | `Readers in a newcomer’s trial`
  moderator           | `A moderator looks in every hour`
  another_crowd       | `Bring in another crowd`
  crowd(number: Text) | `Crowd no. {number}`
}

Say is translated

pub view Settings() {
  <div class="settings">
    <label>
      <span>{say(:patience)}<b>"{state.setup.patience}%"</b></span>
      <Slider
        min="0"
        max="100"
        step="5"
        aria-label={say(:patience)}
        position={state.setup.patience}
        on.slide={state.load(state.setup.with_patience(value))}
      />
    </label>
    <label>
      <span>{say(:trial_length)}<b>"{state.setup.trial_length}"</b></span>
      <Slider
        min="0"
        max="200"
        step="5"
        aria-label={say(:trial_length)}
        position={state.setup.trial_length}
        on.slide={state.load(state.setup.with_trial_length(value))}
      />
    </label>
    <label>
      <input
        type="checkbox"
        role="switch"
        checked={state.setup.has_moderator}
        on.change={state.load(state.setup.with_moderator(checked))}
      />
      {say(:moderator)}
    </label>
    <div class="row">
      <button on.click={state.load(state.setup.with_next_crowd())}>
        <Icon name={icons.dices}/>{say(:another_crowd)}
      </button>
      <small class="muted">{say(:crowd("{state.setup.seed}"))}</small>
    </div>
  </div>
}
