// One method's day: where each answer stood on the page, and which visitors reached the best one.
import messages
import ../parts/cast { Badge }
import ../rules/day { Visit }
import ../rules/tally { AnswerId, answer_count, day_length }

table Say | text: Literal? {
  lines   | `place on the page, top to bottom`
  ticks   | `visitors who reached the best answer`
}

Say is translated

pub view Positions(visits: [Visit], best: AnswerId) {
  <div class="positions" aria-hidden="true">
    <svg class="lines" viewBox="0 -0.5 {day_length} {answer_count}" preserveAspectRatio="none">
      for answer in 0..answer_count if answer != best {
        <path class="author-{answer}" d={line(visits, answer)}/>
      }
      <path class="author-{best} best" d={line(visits, best)}/>
    </svg>
    <div class="finish">
      for tally in visits[day_length - 1].page { <Badge answer={tally.answer}/> }
    </div>
    <svg class="ticks" viewBox="0 0 {day_length} 1" preserveAspectRatio="none">
      <rect x={visits[0].tallies[best].posted} width={day_length} height="1"/>
      <path d={ticks(visits, best)}/>
    </svg>
  </div>
}

pub view Legend() {
  <p class="legend">
    <span><i class="line-sample"></i>{say(:lines)}</span>
    <span><i class="tick-sample"></i>{say(:ticks)}</span>
  </p>
}

// Returns a stepped path, in which x is the minute and y is the answer's position.
fn line(visits: [Visit], answer: AnswerId) -> Text {
  var path = ""
  var previous: Int? = none
  for minute, visit in visits {
    position = visit.position(answer) else continue
    if previous is none {
      path.add("M{minute} {position}")
    } else if previous != position {
      path.add("H{minute}V{position}")
    }

    previous = position
  }

  if previous is none { "" } else { "{path}H{visits.size}" }
}

fn ticks(visits: [Visit], answer: AnswerId) -> Text {
  var path = ""
  for minute, visit in visits {
    if visit.reached(answer) { path.add("M{minute} 0h1v1h-1z") }
  }

  path
}
