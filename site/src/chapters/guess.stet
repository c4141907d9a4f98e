// Chapter 1: the reader ranks the answers from their votes, and then learns their hidden quality.
import icons { Icon }
import messages
import extra/sortable { Sortable }
import ../parts/cast { Badge, Question, Votes }
import ../parts/chapter { Heading }
import ../parts/format
import ../rules/marking
import ../rules/story
import ../rules/tally { Tally, day_length }

table Say                                 | text: Literal? {
  title                                   | `Which answer is best?`
  lead                                    | `It’s midnight, and 960 people have visited. Like a ranking method, you can see only their votes. Drag the answers into order, with the best on top.`
  your_ranking                            | `Your ranking`
  lead_revealed                           | `Each answer has a hidden quality: the share of voters it would please if everyone read it. Here they are, in the order that you chose.`
  lead_skipped                            | `Each answer has a hidden quality: the share of voters it would please if everyone read it. Here they are, in the order that they were posted.`
  answers                                 | `The answers`
  show_quality                            | `Reveal their hidden quality`
  posted(time: Text)                      | `posted {time}`
  true_place(place: Int)                  | `{place, selectordinal, =1 {The best} =5 {The worst} two {#nd best} few {#rd best} other {#th best}}`
  your_place(place: Int)                  | `{place, selectordinal, =1 {You found the best answer.} two {You put the best answer #nd.} few {You put the best answer #rd.} other {You put the best answer #th.}}`
  marks(yours: Int, pairs: Int, raw: Int) | `You got {yours} of {pairs} pairs the right way round. The site, which sorts by upvotes minus downvotes, got {raw}, and kept Ah Fei on top all day.`
  next                                    | `Watch how it happened`
}

Say is translated

const most_votes = story.final_tallies.map(tally => tally.votes()).max() else 1

table Stage | lead: Say {
  ranking   | :lead
  marked    | :lead_revealed
  skipped   | :lead_skipped
}

var ranked = story.final_tallies
var stage = Stage.ranking

pub live is_revealed = @stage != :ranking

// Reveals the qualities with no marks. Any moves that she had made weren't handed in as a ranking.
pub fn skip() {
  @ranked = story.final_tallies
  @stage = :skipped
}

pub view Guess(on.next) {
  <section id="guess" class="stack">
    <Heading number={1} title={say(:title)} lead={say(@stage.lead)}/>
    <div class="panel stack">
      <Question/>
      if @is_revealed {
        <ol aria-label={say(if @stage == :marked { :your_ranking } else { :answers })}>
          for tally in @ranked { <Uncovered tally={tally}/> }
        </ol>
        if @stage == :marked { <Marks/> }
        <button class="primary" on.click={on.next()}>
          {say(:next)}<Icon name={icons.arrow_down}/>
        </button>
      } else {
        <Ballot/>
        <button class="primary" on.click={@stage = :marked}>
          <Icon name={icons.eye}/>{say(:show_quality)}
        </button>
      }
    </div>
  </section>
}

view Ballot() {
  <div class="ballot">
    <Sortable
      items={@ranked}
      id={tally => Int(tally.answer)}
      name={tally => cast.name(tally.answer)}
      label={say(:your_ranking)}
      on.move={value.apply(edit @ranked, tally => Int(tally.answer))}
    >
      view row(tally) { <Covered tally={tally}/> }
    </Sortable>
  </div>
}

view Covered(tally: Tally) {
  <div class="answer">
    <Badge answer={tally.answer}/>
    <div>
      <b class="name">{cast.name(tally.answer)}</b>
      <div class="pile">
        <i style.width="{F64(tally.up) * 100.0 / F64(most_votes)}%"></i>
        <i style.width="{F64(tally.down) * 100.0 / F64(most_votes)}%"></i>
      </div>
    </div>
    <Votes tally={tally}/>
  </div>
}

view Uncovered(tally: Tally) {
  quality = story.setup.answers[tally.answer].quality
  place = 1 + story.setup.answers.count(other => other.quality > quality)

  <li class="answer uncovered author-{tally.answer}" class.best={place == 1}>
    <Badge answer={tally.answer}/>
    <div>
      <div class="byline">
        <b class="name">{cast.name(tally.answer)}</b>
        <small class="posted">{say(:posted(format.clock(tally.posted)))}</small>
        <small><Votes tally={tally}/></small>
      </div>
      <p class="words">{cast.words(tally.answer)}</p>
    </div>
    <div class="quality">
      <b>"{quality}%"</b>
      <small>{say(:true_place(place))}</small>
      <span class="gauge"><i style.width="{quality}%"></i></span>
    </div>
  </li>
}

view Marks() {
  position = @ranked.find_where(tally => story.setup.is_best(tally.answer)) else return
  by_score = story.setup.ranking(:raw).page(story.final_tallies, day_length)
  yours = marking.pairs_right(@ranked, story.setup.answers)
  sites = marking.pairs_right(by_score, story.setup.answers)

  // The button that had the focus has gone, so its result takes the focus.
  <p class="marks" tabindex="-1" autofocus>
    <b>{say(:your_place(position + 1))}</b>
    " {say(:marks(yours, marking.pair_count, sites))}"
  </p>
}
