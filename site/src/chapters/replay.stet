// Chapter 3: the same visitors under each method, with qualities and arrival times to drag.
import icons { Icon }
import locale
import messages
import ../lab/arrivals { Arrivals }
import ../lab/experiments { Experiments }
import ../lab/positions { Legend, Positions }
import ../lab/qualities { Qualities }
import ../lab/settings { Settings }
import ../lab/state
import ../lab/verdict { Verdict }
import ../lab/visitor { OneVisitor }
import ../parts/axis { Axis }
import ../parts/cast
import ../parts/chapter { Heading }
import ../parts/methods
import ../rules/contest { Run }
import ../rules/judging
import ../rules/tally { AnswerId, answer_ids }

table Say                  | text: Literal? {
  title                    | `Replay the same visitors, three ways`
  lead(name: Text)         | `Set anyone’s quality, or drag their arrival. No method is told that {name} wrote the best answer. Of the visitors who come after it’s posted, how many get to read it?`
  lead_shared(names: Text) | `Set anyone’s quality, or drag their arrival. No method is told that {names} each wrote a best answer. Of the visitors who come after one is posted, how many get to read one?`
  winner                   | `Winner`
  out_of(count: Int)       | `of {count}`
  reached(is_shared: Bool) | `reached {is_shared, select, true {a} other {the}} best answer`
}

Say is translated

pub view Replay() {
  <section id="replay" class="stack" tabindex="-1">
    <Heading
      number={3}
      title={say(:title)}
      lead={lead(state.setup.best_answers())}
      longest_lead={lead(answer_ids)}
    />
    <Experiments/>
    <div class="panel">
      // The verdict can stick to the screen anywhere within this.
      <div class="bench">
        <Qualities/>
        <Arrivals/>
        <div class="lane"><span></span><div><Axis/></div></div>
        for run in state.outcome.runs { <MethodLane run={run}/> }
        <Legend is_shared={state.setup.is_best_shared()}/>
        <Verdict outcome={state.outcome}/>
      </div>
      <Settings/>
    </div>
    <OneVisitor/>
  </section>
}

fn lead(best: [AnswerId]) -> Text {
  names = best.map(cast.name)
  say(if names is [name] { :lead(name) } else { :lead_shared(locale.list(names)) })
}

view MethodLane(run: Run) {
  live has_won = judging.winners(state.outcome).has(run.method)
  live audience = state.setup.audience()

  <div class="lane method {run.method.name}" class.won={@has_won}>
    <div>
      <h3>
        {methods.name(run.method)}
        if @has_won { <Icon name={icons.crown} aria-label={say(:winner)}/> }
      </h3>
      <p>{methods.rule(run.method, state.setup.trial_length)}</p>
    </div>
    <Positions run={run} setup={state.setup}/>
    <div class="count">
      <span><b>"{run.shown}"</b>" {say(:out_of(@audience))}"</span>
      <meter max={max(@audience, 1)} value={run.shown} aria-hidden="true"></meter>
      <small>{say(:reached(state.setup.is_best_shared()))}</small>
    </div>
  </div>
}
