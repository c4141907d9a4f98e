// Chapter 2: the day that led to those votes, played one visitor at a time.
import icons { Icon }
import messages
import ../parts/cast { Badge, Votes }
import ../parts/chapter { Heading }
import ../parts/format
import ../parts/slider { Slider }
import ../rules/day { Visit }
import ../rules/story
import ../rules/tally { Tally, day_length }
import ./curtain { Curtain }
import ./playback
import ./scores { Scores }

table Say                          | text: Literal? {
  title                            | `Position earns votes, and votes earn position`
  lead                             | `One visitor comes each minute and reads from the top. After each answer, six in ten give up. Half of an answer’s readers vote on it, and every vote is honest.`
  play                             | `Play`
  pause                            | `Pause`
  again                            | `Play again`
  step                             | `Next visitor`
  time_of_day                      | `Time of day`
  visitor(number: Int, total: Int) | `Visitor {number} of {total}`
  the_page                         | `The page, by raw score`
  readers(count: Int)              | `{count, plural, one {# reader} other {# readers}}`
  arrives(name: Text, time: Text)  | `{name} answers at {time}`
  first_beat                       | `Ah Fei grabs the sofa. His answer is so-so, but it’s the only one there is to vote for.`
  second_beat                      | `Little Bao starts in second place, and most visitors leave before they get there.`
  third_beat                       | `Teacher Chen’s answer is better than Ah Fei’s. With so few readers, it still falls behind.`
  fourth_beat                      | `The best answer arrives, with a score of zero. Watch how few people read far enough to find it.`
  fifth_beat                       | `Ermao adds a joke. Nearly all of Auntie Ding’s voters approve, yet she is still stuck in third.`
  last_beat(first: Int, best: Int) | `Midnight. {first} people read the first answer, and only {best} read the best one. Nobody cheated.`
}

Say is translated

// What's said from each answer's arrival until the next.
const beats: List<Say> = [:first_beat, :second_beat, :third_beat, :fourth_beat, :fifth_beat]

live visits = story.visits()

pub view Watch() {
  <section id="watch" class="stack">
    <Heading number={2} title={say(:title)} lead={say(:lead)}/>
    <div class="panel stack">
      <Narration visit={@visits[playback.minute]}/>
      <Controls/>
      <div class="stage">
        <Seats tallies={@visits[playback.minute].tallies} minute={playback.minute}/>
        <Curtain visits={@visits} minute={playback.minute} playhead={playback.playhead}/>
        <div class="chart"><Scores visits={@visits} minute={playback.minute}/></div>
      </div>
    </div>
  </section>
}

view Narration(visit: Visit) {
  ending = Say.last_beat(
    visit.tallies[story.ah_fei].readers,
    visit.tallies[story.setup.earliest_best()].readers,
  )

  <div class="narration">
    <div class="clock">
      <b>{format.clock(playback.minute)}</b>
      <small>{say(:visitor(playback.minute + 1, day_length))}</small>
    </div>
    <p role="status">
      {say(if playback.is_over { ending } else { beats[playback.newest_answer(playback.minute)] })}
    </p>
  </div>
}

view Controls() {
  <div class="controls">
    <button
      class="primary"
      on.click={
        if playback.is_playing { playback.pause_at(playback.minute) } else { playback.play() }
      }
    >
      if playback.is_playing {
        <Icon name={icons.pause}/>{say(:pause)}
      } else {
        <Icon name={icons.play}/>{say(if playback.is_over { :again } else { :play })}
      }
    </button>
    <button disabled={playback.is_over} on.click={playback.pause_at(playback.minute + 1)}>
      <Icon name={icons.step_forward}/>{say(:step)}
    </button>
    <Slider
      min="0"
      max={playback.last_minute}
      aria-label={say(:time_of_day)}
      aria-valuetext={format.clock(playback.minute)}
      position={playback.minute}
      on.slide={playback.pause_at(value)}
    />
  </div>
}

// The answers keep their order in the document and are placed by a transform, so that they slide.
view Seats(tallies: [Tally], minute: Int) {
  // This minute's votes are in the tallies, so the order may not be the one that its visitor found.
  page = story.setup.ranking(:raw).page(tallies, minute)

  <figure>
    <figcaption>{say(:the_page)}</figcaption>
    <div class="seats">
      for tally in tallies {
        <Seat tally={tally} position={page.find(tally)}/>
      }
    </div>
  </figure>
}

// The story's answers are posted in order, so one that's still to come waits at its own index.
view Seat(tally: Tally, position: Int?) {
  <div
    class="seat"
    class.waiting={position is none}
    class.best={story.setup.is_best(tally.answer)}
    style.translate="0 calc({position else tally.answer} * var(--seat-height))"
  >
    if position is some(at) {
      <span class="place">"{at + 1}"</span>
      <Badge answer={tally.answer}/>
      <div><b>{cast.name(tally.answer)}</b><small><Votes tally={tally}/></small></div>
      <div class="figures">
        <b class="score">{format.signed(tally.score())}</b>
        <small class="readers">{say(:readers(tally.readers))}</small>
      </div>
    } else {
      {say(:arrives(cast.name(tally.answer), format.clock(tally.posted)))}
    }
  </div>
}
