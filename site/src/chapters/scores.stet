// Each answer's raw score through the day so far.
import messages
import ../parts/axis { Axis }
import ../parts/cast { Badge }
import ../parts/format
import ../rules/day { Visit }
import ../rules/tally { AnswerId, answer_count, day_length }

table Say | text: Literal? {
  caption | `Upvotes minus downvotes`
}

Say is translated

// The scores at the chart's top and bottom edges, which leave room for all of the story's.
const highest = 175
const lowest = -15

pub view Scores(visits: [Visit], minute: Int) {
  // The whole day's lines are drawn once, and the part that's still to come is clipped off.
  live lines = List.filled_by(answer_count, answer => line(visits, answer))
  live elapsed = format.share_of_day(minute)

  <figure>
    <figcaption>{say(:caption)}</figcaption>
    <div class="scores" aria-hidden="true">
      for score in [0, 50, 100, 150] {
        <span class="level" style.top="{percent_from_top(score)}%">{format.signed(score)}</span>
      }
      <svg
        viewBox="0 {-highest} {day_length} {highest - lowest}"
        preserveAspectRatio="none"
        style.clip-path="inset(0 {100.0 - @elapsed}% 0 0)"
      >
        for answer in 0..answer_count {
          <polyline class="author-{answer}" points={@lines[answer]}/>
        }
      </svg>
      for tally in visits[minute].page {
        <span
          class="head"
          style.left="{@elapsed}%"
          style.top="{percent_from_top(visits[minute].tallies[tally.answer].score())}%"
        >
          <Badge answer={tally.answer}/>
        </span>
      }
    </div>
    <Axis/>
  </figure>
}

fn line(visits: [Visit], answer: AnswerId) -> Text {
  var points = List<Text>()
  for minute, visit in visits {
    tally = visit.tallies[answer]
    if minute >= tally.posted { points.push("{minute},{-tally.score()}") }
  }

  points.join(" ")
}

fn percent_from_top(score: Int) -> F64 { F64(highest - score) * 100.0 / F64(highest - lowest) }
