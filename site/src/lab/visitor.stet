// One visitor, and the page that each method showed them.
import icons { Icon }
import messages
import ../parts/beads { Bead }
import ../parts/cast { Badge }
import ../parts/format
import ../parts/methods
import ../parts/slider { Slider }
import ../parts/steady { SteadyParagraph }
import ../rules/crowd { moderator_standard }
import ../rules/day { Visit }
import ../rules/ranking { Method }
import ../rules/tally { Tally, day_length }
import ./state

table Say                                       | text: Literal? {
  title                                         | `One visitor, three pages`
  portrait(number: Int, time: Text, depth: Int) | `Visitor {number} comes at {time}, with the patience for {depth, plural, one {# answer} other {# answers}}. They bring the same tastes to every page.`
  moderator(number: Int, time: Text, standard: Int) | `Visitor {number}, at {time}, is the moderator. She reads every answer, and votes on each just once: up for a quality of {standard}% or more, and otherwise down.`
  choose                                        | `Visitor to follow`
  earlier                                       | `Earlier visitor`
  later                                         | `Later visitor`
  on_trial                                      | `on trial`
  no_answers                                    | `Nobody has answered yet.`
}

Say is translated

pub view OneVisitor() {
  // In the story, this visitor comes during the best answer's trial, and votes on all that they
  // read.
  var minute = 309
  live depth = state.outcome.runs[0].visits[@minute].visitor.depth
  live portrait = say(:portrait(@minute + 1, format.clock(@minute), @depth))
  live moderator = say(:moderator(@minute + 1, format.clock(@minute), moderator_standard))

  <div id="visitor" class="panel stack">
    <header>
      <div>
        <h3>{say(:title)}</h3>
        <SteadyParagraph
          class="muted"
          words={if state.setup.is_moderator_at(@minute) { @moderator } else { @portrait }}
          longest={if state.setup.has_moderator { @moderator } else { "" }}
        />
      </div>
      <Chooser minute={edit @minute}/>
    </header>
    <div class="pages">
      for run in state.outcome.runs {
        <ShownPage method={run.method} visit={run.visits[@minute]}/>
      }
    </div>
  </div>
}

view Chooser(edit minute: Int) {
  <div class="chooser">
    <button class="icon" aria-label={say(:earlier)} disabled={@minute == 0} on.click={@minute -= 1}>
      <Icon name={icons.chevron_left}/>
    </button>
    <Slider
      min="0"
      max={day_length - 1}
      aria-label={say(:choose)}
      aria-valuetext={format.clock(@minute)}
      position={@minute}
      on.slide={@minute = value}
    />
    <button
      class="icon"
      aria-label={say(:later)}
      disabled={@minute == day_length - 1}
      on.click={@minute += 1}
    >
      <Icon name={icons.chevron_right}/>
    </button>
  </div>
}

view ShownPage(method: Method, visit: Visit) {
  <figure class="page-{method.name}">
    <figcaption>{methods.name(method)}</figcaption>
    if visit.page.is_empty() { <p class="muted">{say(:no_answers)}</p> }
    <ol>
      for tally in visit.page {
        reaction = visit.reaction(tally.answer, state.setup.answers)
        <li
          class="author-{tally.answer}"
          class.missed={reaction == :unreached}
          class.best={state.setup.is_best(tally.answer)}
        >
          <Badge answer={tally.answer}/>
          <b>{cast.name(tally.answer)}</b>
          <small class="reason">{reason_for_place(method, tally)}</small>
          <small class="reaction">{beads.describe(reaction)}</small>
          <Bead reaction={reaction}/>
        </li>
      }
    </ol>
  </figure>
}

fn reason_for_place(method: Method, tally: Tally) -> Text {
  if state.setup.ranking(method).is_on_trial(tally) { return say(:on_trial) }
  match method {
    :raw => format.signed(tally.score())
    :cautious | :trial => "{(F64(tally.cautious_approval()) / 10_000.0).to_fixed(0)}%"
  }
}
