// Chapter 3: the same visitors under each method, with arrival times to drag.
import icons { Icon }
import messages
import ../lab/arrivals { Arrivals }
import ../lab/experiments { Experiments }
import ../lab/positions { Legend, Positions }
import ../lab/settings { Settings }
import ../lab/state
import ../lab/verdict { Verdict }
import ../lab/visitor { OneVisitor }
import ../parts/axis { Axis }
import ../parts/chapter { Heading }
import ../parts/methods
import ../rules/contest { Run }

table Say            | text: Literal? {
  title              | `Replay the same visitors, three ways`
  lead               | `Drag Auntie Ding’s arrival, or anyone’s. No method is told that her answer is the best. Of the visitors who come after she posts it, how many get to read it?`
  winner             | `Winner`
  out_of(count: Int) | `of {count}`
  reached            | `reached the best answer`
}

Say is translated

pub view Replay() {
  <section id="replay" class="stack" tabindex="-1">
    <Heading number={3} title={say(:title)} lead={say(:lead)}/>
    <Experiments/>
    <div class="panel">
      <Arrivals/>
      <div class="lane"><span></span><div><Axis/></div></div>
      <div>
        for run in state.outcome.runs { <MethodLane run={run}/> }
        <Legend/>
        <Verdict outcome={state.outcome}/>
      </div>
      <Settings/>
    </div>
    <OneVisitor/>
  </section>
}

view MethodLane(run: Run) {
  live has_won = state.outcome.winners().has(run.method)
  live audience = state.setup.audience()

  <div class="lane method {run.method.name}" class.won={@has_won}>
    <div>
      <h3>
        {methods.name(run.method)}
        if @has_won { <Icon name={icons.crown} aria-label={say(:winner)}/> }
      </h3>
      <p>{methods.rule(run.method, state.setup.trial_length)}</p>
    </div>
    <Positions visits={run.visits} setup={state.setup}/>
    <div class="count">
      <span><b>"{run.shown}"</b>" {say(:out_of(@audience))}"</span>
      <meter max={max(@audience, 1)} value={run.shown} aria-hidden="true"></meter>
      <small>{say(:reached)}</small>
    </div>
  </div>
}
