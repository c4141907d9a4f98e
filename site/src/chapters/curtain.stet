// The latest visitors, as a bead curtain. Each one's thread hangs as far down the page as they
// read.
import messages
import ../parts/beads { Bead, Legend }
import ../rules/day { Visit }
import ../rules/story

table Say | text: Literal? {
  caption | `How far each visitor read`
}

Say is translated

const thread_count = 28

// The newest thread is next to the page, and they all drift away from it as `playhead` moves on.
pub view Curtain(visits: [Visit], minute: Int, playhead: F64) {
  <figure>
    <figcaption>{say(:caption)}</figcaption>
    <div class="window" aria-hidden="true">
      <div class="curtain" style.translate="{(playhead - F64(minute)) * 1.25}rem">
        for at in reverse max(minute + 1 - thread_count, 0)..minute + 1 {
          <Thread visit={visits[at]}/>
        }
      </div>
    </div>
    <Legend/>
  </figure>
}

view Thread(visit: Visit) {
  <div class="thread">
    for tally in visit.page if visit.reached(tally.answer) {
      <span class="author-{tally.answer}">
        <Bead reaction={visit.reaction(tally.answer, story.setup.answers)}/>
      </span>
    }
  </div>
}
