// Chapter 1: the reader ranks the answers from their votes.
import messages
import extra/sortable { Sortable }
import ../parts/cast { Badge, Question, Votes }
import ../parts/chapter { Heading }
import ../rules/story
import ../rules/tally { Tally }

table Say      | text: Literal? {
  title        | `Which answer is best?`
  lead         | `It’s midnight, and 960 people have visited. Like a ranking method, you can see only their votes. Drag the answers into order, with the best on top.`
  your_ranking | `Your ranking`
}

Say is translated

const most_votes = story.final_tallies.map(tally => tally.votes()).max() else 1

var ranked = story.final_tallies

pub view Guess() {
  <section id="guess" class="stack">
    <Heading number={1} title={say(:title)} lead={say(:lead)}/>
    <div class="panel stack">
      <Question/>
      <Ballot/>
    </div>
  </section>
}

view Ballot() {
  <div class="ballot">
    <Sortable
      items={@ranked}
      id={tally => Int(tally.answer)}
      name={tally => cast.name(tally.answer)}
      label={say(:your_ranking)}
      on.move={value.apply(edit @ranked, tally => Int(tally.answer))}
    >
      view row(tally) { <Covered tally={tally}/> }
    </Sortable>
  </div>
}

view Covered(tally: Tally) {
  <div class="answer">
    <Badge answer={tally.answer}/>
    <div>
      <b class="name">{cast.name(tally.answer)}</b>
      <div class="pile">
        <i style.width="{F64(tally.up) * 100.0 / F64(most_votes)}%"></i>
        <i style.width="{F64(tally.down) * 100.0 / F64(most_votes)}%"></i>
      </div>
    </div>
    <Votes tally={tally}/>
  </div>
}
