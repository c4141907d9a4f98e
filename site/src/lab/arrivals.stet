// A slider for the time at which each answer is posted.
import icons { Icon }
import messages
import ../parts/cast { Badge }
import ../parts/format
import ../parts/slider { Slider }
import ../rules/tally { AnswerId, answer_count, day_length }
import ./state

table Say                | text: Literal? {
  arrival_of(name: Text) | `When {name} answers`
  quality(percent: Int)  | `quality {percent}%`
  too_late               | `too late`
}

Say is translated

pub view Arrivals() {
  <div>
    for answer in 0..answer_count { <Arrival answer={answer}/> }
  </div>
}

// The browser's own slider lies unseen over the badge, so touch and the keys work as they should.
view Arrival(answer: AnswerId) {
  live posted = state.setup.answers[answer].posted
  live time = if @posted == day_length { say(:too_late) } else { format.clock(@posted) }
  live is_best = state.setup.is_best(answer)

  <div class="lane arrival author-{answer}" class.best={@is_best}>
    <span class="who">
      <b>{cast.name(answer)}</b><small>{say(:quality(state.setup.answers[answer].quality))}</small>
    </span>
    <div class="track">
      <Slider
        min="0"
        max={day_length}
        step="10"
        aria-label={say(:arrival_of(cast.name(answer)))}
        aria-valuetext={@time}
        position={@posted}
        on.slide={state.load(state.setup.with_arrival(answer, value))}
      />
      <div class="lifetime" style.left="{format.share_of_day(@posted)}%">
        <span class="knob">
          <Icon name={icons.chevron_left}/>
          <Badge answer={answer}/>
          <Icon name={icons.chevron_right}/>
        </span>
      </div>
    </div>
    <span class="time">{@time}</span>
  </div>
}
