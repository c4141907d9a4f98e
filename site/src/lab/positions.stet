// One method's day: where each answer stood on the page, and which visitors reached a best one.
import messages
import ../parts/cast { Badge }
import ../rules/contest { Run, Sight }
import ../rules/day { Visit }
import ../rules/setups { Setup }
import ../rules/tally { AnswerId, answer_count, day_length }

table Say                | text: Literal? {
  lines                  | `place on the page, top to bottom`
  ticks(is_shared: Bool) | `visitors who reached {is_shared, select, true {a} other {the}} best answer`
  missed                 | `visitors who didn’t`
}

Say is translated

pub view Positions(run: Run, setup: Setup) {
  <div class="positions" aria-hidden="true">
    <svg class="lines" viewBox="0 -0.5 {day_length} {answer_count}" preserveAspectRatio="none">
      for answer in 0..answer_count if not setup.is_best(answer) {
        <path class="author-{answer}" d={line(run.visits, answer)}/>
      }
      // A best answer's line is on top, with a gold band behind it.
      for answer in setup.best_answers() {
        path = line(run.visits, answer)
        <path class="author-{answer} best" d={path}/>
        <path class="author-{answer}" d={path}/>
      }
    </svg>
    <div class="finish">
      for tally in run.visits[day_length - 1].page {
        <span class.best={setup.is_best(tally.answer)}><Badge answer={tally.answer}/></span>
      }
    </div>
    <svg class="ticks" viewBox="0 0 {day_length} 1" preserveAspectRatio="none">
      <rect x={setup.best_posted()} width={day_length} height="1"/>
      <path d={ticks(run.sights, :first)}/>
      // The moderator has one tick, so her later visits are gaps.
      if setup.has_moderator {
        <path class="gaps" d={ticks(run.sights, :repeat)}/>
      }
    </svg>
  </div>
}

pub view Legend(is_shared: Bool) {
  <p class="legend">
    <span><i class="line-sample"></i>{say(:lines)}</span>
    <span><i class="reached-sample"></i>{say(:ticks(is_shared))}</span>
    <span><i class="missed-sample"></i>{say(:missed)}</span>
  </p>
}

// Returns a stepped path, in which x is the minute and y is the answer's position.
fn line(visits: [Visit], answer: AnswerId) -> Text {
  var path = ""
  var previous: Int? = none
  for minute, visit in visits {
    position = visit.position(answer) else continue
    if previous is none {
      path.add("M{minute} {position}")
    } else if previous != position {
      path.add("H{minute}V{position}")
    }

    previous = position
  }

  if previous is none { "" } else { "{path}H{visits.size}" }
}

fn ticks(sights: [Sight], marked: Sight) -> Text {
  var path = ""
  for minute, sight in sights {
    if sight == marked { path.add("M{minute} 0h1v1h-1z") }
  }

  path
}
